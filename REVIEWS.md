# Reviews

## 2027-01-09, of 7f7535e
One bug, and one question for the owner.

### Bug: headwinds push birds to where no headwind can be drawn
**Input.** Open the page at 1280 by 800, and press `O` twice. Every 5 s for 150 s, drag from x = 640 to x = 10, at y = 400, 300 and 500. Pause, and press the left arrow ten times. Drag from y = 60 to y = 700, at x = 380, 480, 580, 680, 780 and 880.

**Right answer.** Each of the six drags draws a headwind, which drains the birds under it and tears their lines. SPEC.md says that the viewer draws headwinds, and README.md says that a drag does so, and that any bird can be panned to. Neither gives the wind an edge.

**What it did.** The three drags on the left drew nothing, though several whole chevrons were there. The wind of the others stopped at a straight edge, at about x = 658. I then pressed the left arrow, `B` and `P`, which followed Nefeiko, and dragged across it once a second, five times. No wind showed, its line held, and it lost only what it would in still air. Nothing tells the viewer why.

Outside the browser, the same drags left 32 birds beyond that edge after 90 s, and 338 after 180 s. Five minutes of gales over the whole sky left 2,089 of the 2,400 there, and the last were back about 3.5 minutes later. With no wind drawn, I saw none there in nearly two hours.

### For the owner: should a rest be able to tire its bird?
The ticket has a resting bird ride the wake for all of its rest. README.md says instead that it hangs back within 2 s of its leader's limit, so this is deliberate. But the button stays enabled, and the card says "Resting" while the bird weakens.
- In the ticket's pair, any press after Gave 8.15 s loses some of the wake. One at 12.00 s takes F from 82% to 74%.
- A press at 10.00 s takes F from 82% to 79%. Riding on would have ended at 20.00 s, within E's limit of 20.15 s, so SPEC.md's rule doesn't call for that.
- On the page, I pressed `B`, and then `R` every 5 s. In 65 s Orino went from 80% to 35%, resting throughout. In the pair, the same presses take F down to 25%.
- It's uncommon after just one press. Of 736 single rests given to birds under 60% in the full sky, 37 hung back, and 16 left the bird weaker than before.

### What I tried, and found nothing wrong with
- Twenty minutes of the full sky, with gales, shirkers added and turned, and two presses of `R` on random birds in each moment. No bird gained without a wake, the help was in both tallies, no fair bird passed a limit, no resting bird swapped or left, and no bird lost the front during its turn.
- Nearly two hours that began with 30 shirkers. All 30 names were cleared, and the chevrons held.
- The cards of 30 shirkers, at two times and in three small windows. A whole tally and both buttons always showed.
- Double clicks on both of the card's buttons, `R` after following a companion, the keys while the guide is open, and a drag that ends on the card.

All of the page's runs were on Chromium's software GPU. One stalled while other work was running, and the same steps took 16 s when I ran them again.
