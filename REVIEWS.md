# Reviews

## 2027-01-09, of 7f7535e
One bug, and one question for the owner.

### Bug: headwinds push birds to where no headwind can be drawn
**Input.** Open the page at 1280 by 800, and press `O` twice. Every 5 s for 150 s, drag from x = 640 to x = 10, at y = 400, 300 and 500. Pause, and press the left arrow ten times. Drag from y = 60 to y = 700, at x = 380, 480, 580, 680, 780 and 880.

**Right answer.** Each of the six drags draws a headwind, which drains the birds under it and tears their lines. SPEC.md says that the viewer draws headwinds, and README.md says that a drag does so, and that any bird can be panned to. Neither gives the wind an edge.

**What it did.** The three drags on the left drew nothing, though several whole chevrons were there. The wind of the others stopped at a straight edge, at about x = 658. I then pressed the left arrow, `B` and `P`, which followed Nefeiko, and dragged across it once a second, five times. No wind showed, its line held, and it lost only what it would in still air. Nothing tells the viewer why.

Outside the browser, the same drags left 32 birds beyond that edge after 90 s, and 338 after 180 s. Five minutes of gales over the whole sky left 2,089 of the 2,400 there, and the last were back about 3.5 minutes later. With no wind drawn, I saw none there in nearly two hours.

### For the owner: should a rest be able to tire its bird?
The ticket has a resting bird ride the wake for all of its rest. README.md says instead that it hangs back within 2 s of its leader's limit, so this is deliberate. But the button stays enabled, and the card says "Resting" while the bird weakens.
- In the ticket's pair, any press after Gave 8.15 s loses some of the wake. One at 12.00 s takes F from 82% to 74%.
- A press at 10.00 s takes F from 82% to 79%. Riding on would have ended at 20.00 s, within E's limit of 20.15 s, so SPEC.md's rule doesn't call for that.
- On the page, I pressed `B`, and then `R` every 5 s. In 65 s Orino went from 80% to 35%, resting throughout. In the pair, the same presses take F down to 25%.
- It's uncommon after just one press. Of 736 single rests given to birds under 60% in the full sky, 37 hung back, and 16 left the bird weaker than before.

### What I tried, and found nothing wrong with
- Twenty minutes of the full sky, with gales, shirkers added and turned, and two presses of `R` on random birds in each moment. No bird gained without a wake, the help was in both tallies, no fair bird passed a limit, no resting bird swapped or left, and no bird lost the front during its turn.
- Nearly two hours that began with 30 shirkers. All 30 names were cleared, and the chevrons held.
- The cards of 30 shirkers, at two times and in three small windows. A whole tally and both buttons always showed.
- Double clicks on both of the card's buttons, `R` after following a companion, the keys while the guide is open, and a drag that ends on the card.

All of the page's runs were on Chromium's software GPU. One stalled while other work was running, and the same steps took 16 s when I ran them again.

## 2027-01-09, a second look, of be8d706
Two small bugs, both seen on the page, and two questions for the owner. The code hasn't changed since the review above, so its bug and its question are still open.

### Bug: up close, a tap on a bird's wing follows nobody
**Input.** Open the page at 1920 by 1080. After 1 s press `P` and `B`, which follows Orino, and then `I` twice. Wait 4 s, and click at (1099, 395). That's on the upper wing of Marysa, the bird just ahead, about three fifths of the way to its tip.

**Right answer.** Marysa is followed, as it is after a click on its body at (1100, 438). README.md and the guide say that tapping a bird follows it, and the pixel that was clicked is the bird's own.

**What it did.** It took the click for one on empty sky. The card closed, Orino was let go, and the view zoomed out to its starting scale, where neither bird is marked. A click on Marysa's other wing, at (1101, 482), or on Orino's own head, at (1004, 539), also closed the card. At 1280 by 800, the same keys and a click on Marysa's wing at (737, 287) did too.

### Bug: scrolled tallies are printed over their headings
**Input.** Open the page at 390 by 844. After 120 s press `P` and `B`, which follows Paleino, and scroll its tallies to the end.

**Right answer.** The headings and every tally that shows can be read. A row that passes the headings goes under them, or they scroll away with it.

**What it did.** "Companion", "Gave" and "Got" stayed where they were, and "Dalen", "12.30 s" and "11.75 s" were drawn in the same place. None of the three pairs could be read. Each row can still be scrolled into the clear, but another then crosses the headings, until the list is back at its top. It also happened at 568 by 320 and at 320 by 568 after 60 s, with just five and seven tallies.

### For the owner
- **Should another bird's card start at the top of its tallies?** It keeps the last bird's scroll, though grudges are listed first. At 320 by 568, press `S` ten times, and `P` and `F` 59 s later. Scroll Galyth's tallies to the end, and press `F`. Belaisa's card opens with its one grudge nearly out of sight.
- **May a fair bird stay alone for minutes?** It's rare. In half an hour of the page's sky, run outside the browser and left untouched, birds were alone 3,355 times, half of them for under 5 s. But Coriana was alone for 232 s, from about 4 min 20 s in. It sank to 15% strength at the front edge of the migration, and for its last minute or so there were birds within 25 m of it.

### What I tried, and found nothing wrong with
- 153 window sizes, from 320 by 480 and 480 by 320 up, each with no card, and with that of a refused shirker, a bird that owes a turn and a resting bird that holds a grudge. Nothing overlapped, and a whole tally and both buttons showed.
- Three full skies for ten minutes each, with gales, and with a bird that has a bad name turned every 2 s. A plain model agreed on all 473 names cleared, and on who heard at every tenth telling. No shirker joined a line that barred it, and no help was forgotten in the moment that it was given.
- Three half hours with shirkers, one of them with gales. No bird owed a turn for over 62 s on end, or hung back for over 19 s.
- Fingers that meet and cross, huge and sideways turns of the wheel, a window of 1 by 1, the keys with the focus in the tallies or on a disabled button, and a hidden tab or a lost GPU during a rest.
- Scrolling to the last tally of 14 shirkers after 20 minutes, at 320 by 480. The longest list had 15.
- The night, by eye, and the land after a day's flight, which I saw by moving the picture's clock in a scratch copy.

Again, all of the page's runs were on Chromium's software GPU.
