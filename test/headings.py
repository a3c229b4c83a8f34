#!/usr/bin/env python3
"""Scrolled tallies pass beneath their headings.

A page test can only read the canvas's colors, so this compares pictures of the whole window.
"""
import re
import subprocess
import sys
import zlib

WINDOWS = [(390, 844), (320, 568), (568, 320), (320, 480), (701, 400)]

# The first few put each part of a row under the headings, and the last is past the end.
SCROLLS = [9, 18, 27, 68, 110, 2000]

# The flight is paused on Paleino, which has eleven tallies.
OPENING = """tab = open_blank_tab(); tab.add_gpu(); tab.set_gpu_drawing(false); tab.set_frame_rate(4)
tab.resize(390, 844); tab.visit("/"); wait(120s); tab.press("p"); tab.press("b"); wait(1s)"""

PICTURE = """tab.scroll_by(css(".tallies"), 0.0, -9999.0); wait(1s)
tab.scroll_by(css(".tallies"), 0.0, SCROLL.0); wait(1s); tab.screenshot("NAME")
trace("NAME {tab.bounding_boxes(css(".tallies, .tallies th, .tallies tbody tr"))}")"""


def name_of(window, scroll):
    return f"headings-{window[0]}x{window[1]}-{scroll}"


def take_pictures():
    """Returns the boxes of the list, its headings and its rows, as (x, y, width, height)."""
    steps = [OPENING]
    for window in WINDOWS:
        steps.append(f"tab.resize{window}")
        for scroll in [0] + SCROLLS:
            steps.append(PICTURE.replace("SCROLL", str(scroll)).replace("NAME", name_of(window, scroll)))

    printed = subprocess.run(
        ["stet", "eval", "site/src/app.stet", "-v", "--for", "8m"],
        input="; ".join("\n".join(steps).splitlines()), stdout=subprocess.PIPE, text=True, check=True,
    ).stdout
    box = r"x: (\S+), y: (\S+), width: (\S+), height: (\S+) "
    return {
        name: [tuple(map(float, numbers)) for numbers in re.findall(box, boxes)]
        for name, boxes in re.findall(r"traced (headings-\S+) (.*)", printed)
    }


def read_picture(name):
    """Returns the rows of an 8-bit RGB or RGBA PNG, each a list of (r, g, b)."""
    with open(f"tmp/screenshots/{name}.png", "rb") as file:
        png = file.read()
    packed, at = b"", 8
    while at < len(png):
        size = int.from_bytes(png[at:at + 4], "big")
        if png[at + 4:at + 8] == b"IDAT":
            packed += png[at + 8:at + 8 + size]
        at += size + 12

    step = {(8, 2): 3, (8, 6): 4}[png[24], png[25]]
    size = int.from_bytes(png[16:20], "big") * step
    data, above, rows = zlib.decompress(packed), bytes(size + step), []
    for at in range(0, len(data), size + 1):
        kind, row = data[at], bytearray(step) + data[at + 1:at + 1 + size]
        for k in range(step, size + step):
            row[k] = (row[k] + predicted(kind, row[k - step], above[k], above[k - step])) % 256
        rows.append(list(zip(row[step::step], row[step + 1::step], row[step + 2::step])))
        above = row
    return rows


def predicted(kind, left, up, corner):
    if kind < 4:
        return (0, left, up, (left + up) // 2)[kind]
    return min(left, up, corner, key=lambda value: abs(left + up - corner - value))


def pixels_in(picture, box):
    x, y, width, height = box
    rows = picture[round(y):round(y + height)]
    return [pixel for row in rows for pixel in row[round(x):round(x + width)]]


def bottom_of(box):
    return box[1] + box[3]


def faults_in(window, boxes):
    tallies, *headings = boxes[name_of(window, 0)][:4]
    unscrolled = read_picture(name_of(window, 0))
    if any(max(map(min, pixels_in(unscrolled, box))) < 120 for box in headings):
        yield f"{name_of(window, 0)}: the three headings don't show"

    # A scroll may change nothing from the top of the window to the line under the headings.
    top = (0, 0, window[0], bottom_of(headings[0]) - 1)
    for scroll in SCROLLS:
        name = name_of(window, scroll)
        picture = read_picture(name)
        if picture == unscrolled:
            yield f"{name}: the tallies didn't scroll"
        if pixels_in(picture, top) != pixels_in(unscrolled, top):
            yield f"{name}: the headings don't look as they did before the scroll"

    name = name_of(window, SCROLLS[-1])
    last = boxes[name][-1]
    if last[1] < bottom_of(headings[0]) or bottom_of(last) > bottom_of(tallies) + 1:
        yield f"{name}: the last tally isn't whole"


boxes = take_pictures()
faults = [fault for window in WINDOWS for fault in faults_in(window, boxes)]
sys.exit("\n".join(faults) or 0)
