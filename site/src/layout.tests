// What fits in windows of each size, from 320 px up.
import test_tabs { BoundingBox, css, wait }
import ./openings { open_amends, open_grudge, open_paused, open_rest }
import ./viewing { Viewer, holds, open_sky }

with test_tabs

fn overlap(a: BoundingBox, b: BoundingBox) -> Bool {
  a.x < b.x + b.width and b.x < a.x + a.width and a.y < b.y + b.height and b.y < a.y + a.height
}

// The flight must be paused. `figures` selects what the card should show, besides its usual parts.
fn expect_all_in_view(take viewer: Viewer, figures: [Str]) {
  for (width, height) in [
    (320, 568), (568, 320), (320, 480), (480, 320), (330, 480), (344, 882), (360, 640),
    (390, 844), (667, 375), (700, 500), (700, 501), (701, 400), (701, 501), (1280, 800),
  ] {
    viewer.resize(width, height)
    viewer.look_away(2s)

    // The bird's box takes in its ring.
    (tab, point) = (viewer.tab, viewer.point_of(viewer.followed()))
    reach = F64(viewer.twin.camera.pixels_per_meter()) * 1.4
    ring = BoundingBox {
      x: F64(point.x) - reach,
      y: F64(point.y) - reach,
      width: reach * 2.0,
      height: reach * 2.0,
    }

    window = BoundingBox { x: 0.0, y: 0.0, width: F64(width), height: F64(height) }
    boxes = tab.bounding_boxes(css(".panel")) + [ring]
    for k, box in boxes {
      expect holds(window, box) and not boxes[..k].any(other => overlap(box, other))
    }

    buttons = tab.bounding_boxes(css(".toolbar button, footer button, header button"))
    expect buttons.all(button => holds(window, button))
    for (panel, parts, count) in [
      (".readout", ".census div, .key li", 10),
      (".portrait", ".tallies, .portrait :is(header, footer) button", 4),
      (".portrait", figures.join(", "), figures.size),
    ] {
      outer = tab.bounding_box(css(panel))
      expect tab.bounding_boxes(css(parts)).count(part => holds(outer, part)) == count
    }

    // The census only wraps when it's squeezed beside the card, in under 568 px.
    tops = tab.bounding_boxes(css(".census dd")).map(figure => figure.y)
    expect width == 480 or tops == List.filled(5, tops[0])

    // There's room for the headings and at least one whole tally.
    first_row = tab.bounding_boxes(css(".tallies tbody td"))[..3]
    expect first_row.all(cell => holds(tab.bounding_box(css(".tallies")), cell))
    expect not tab.overflows_horizontally(
      css(".panel, .tallies, .tallies :is(th, td), footer button")
    )
  }
}

test "from 320 px up, a refused shirker, the census, its bad name and a tally all show at once" {
  set_time_limit(8m)
  expect_all_in_view(open_grudge(), [".heard"])
}

test "from 320 px up, the bird, the census, the key, its name and a tally all show at once" {
  set_time_limit(8m)
  expect_all_in_view(open_amends(), [".heard", ".counted"])
}

test "from 320 px up, a resting bird, the census, its time, a tally and both buttons all show" {
  set_time_limit(8m)
  expect_all_in_view(open_rest(320, 568), [".resting"])
}

test "a window of 320 by 568 shows all seven buttons, and the whole of a grudge's tally" {
  set_time_limit(8m)
  tab = open_grudge().tab
  window = BoundingBox { x: 0.0, y: 0.0, width: 320.0, height: 568.0 }
  expect tab.bounding_boxes(css(".toolbar button")).count(button => holds(window, button)) == 7

  for mark in ["won’t lead it", "refused"] {
    expect tab.texts(css(".grudge"))[0] == mark
    cells = tab.bounding_boxes(css(".tallies tbody td"))[..3]
    expect cells.all(cell => holds(tab.bounding_box(css(".tallies")), cell))
    expect not tab.overflows_horizontally(css(".tallies, .tallies td"))
    tab.click(tab.texts(css(".tallies tbody button"))[0])
    wait(250ms)
  }
}

test "on a phone the controls fit, the hints lead on, and the guide opens and closes" {
  set_time_limit(8m)
  tab = open_sky(width: 360, height: 640).tab
  bar = tab.bounding_box(css(".toolbar"))
  expect bar.x >= 0.0 and bar.x + bar.width <= 360.0
  expect tab.texts(css(".hint")) == ["Drag across the sky to draw a headwind."]
  tab.click("Raise a headwind")
  expect tab.texts(css(".hint")) == ["Tap a bird to see its tallies."]

  tab.click("About this world")
  expect tab.is_visible("Somebody has to go first")
  expect tab.has_text(css(".guide"), "Follow a shirker")
  tab.click("Back to the sky")
  expect not tab.is_visible("Somebody has to go first")
}

test "at 320 px the guide fits, and explains grudges, bad names and rests" {
  set_time_limit(8m)
  tab = open_paused(320, 568).tab
  tab.click("About this world")
  expect tab.has_text(css(".guide"), "until the whole debt is repaid")
  expect tab.has_text(css(".guide"), "a bad name") and tab.has_text(css(".guide"), "owes a turn")
  for words in ["“Let it rest” spares", "R does nothing", "Let the followed bird rest"] {
    expect tab.has_text(css(".guide"), words)
  }

  expect not tab.overflows_horizontally(css(".guide"))
}
