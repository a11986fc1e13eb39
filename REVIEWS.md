# Reviews

## 2027-01-08, at 00b521a

I read the rules, their claims and the page's code, and played in Chromium with emulated touch, both in page tests and in real time. No real phone was tried.

These were fine:
- 24 climbs on the bare rules, with stray moves, steps of 1 to 25 ms and sparing changed at random. In their 361 meals of the crab's own, the energy matched the portions, nothing spared was eaten, and no meal came early or late. No two crabs held one ledge.
- Negative, huge, repeated and non-numeric chimneys in the address, and Back during a pause.
- Junk as the saved best, and full storage at the summit, which says that it couldn't save.
- A double tap on Pause, and a mouse on the stick or a finger on the canvas as a climb ends.

### Bugs

**1. Lifting a finger from the stick as a climb ends throws away its result.**
- Input: open `?chimney=1` on a touch screen of 390 by 800, and play the careful climb that scores 194 until just below the summit. Finish it with a finger on the stick's up arrow, 60 px across and 30 px down the stick, and lift the finger once the card shows, 0.25 s later.
- Right answer: the card stays, with the score and Save a portrait. SPEC.md has the crab show off its arms at the summit, and the player never pressed New chimney.
- What it did: the lift pressed New chimney, which had opened under the finger. The address became `?chimney=600`, and a new climb began. The best was saved, but the tally and the arms were gone, with no way back to their portrait.
- A quicker way to see it: start climbing, hold the stick 100 px across and 30 px down until Out of steam shows, about 18 s later, and lift. In real time, both that long hold and a fresh press of 0.3 s began a new chimney.

**2. A tap on Pause does nothing while another finger is on Eat or on a color.**
- Input: during a climb on a touch screen of 390 by 800, put a finger on Eat, or on Blush in the Arms panel, and leave it there. Tap Pause with another.
- Right answer: the climb pauses, as it does when the first finger is on Grip.
- What it did: the climb went on.

**3. A finger that's on Mute or Pause before a pause spares a color when it lifts.**
- Input: during a climb on a touch screen of 568 by 250, put a finger on the middle of Mute or Pause, press P, and lift the finger.
- Right answer: nothing is spared. README.md says "A finger that was down before a pause presses nothing when it lifts."
- What it did: Rust went from none to six.

### For the owner to decide

The first two begin as the ticket's cases do, with 15 Seafoam and 7 Brimstone and with Shift and Space down. Then press 1, 1, 2 and 2, and wait 25 s. Energy is 0, with 48 Seafoam and 13 Brimstone, all spared.

- **Going from all to six at 0 energy can cost the color's bonus.** Press 2 twice, 0.25 s apart. The crab eats between the presses, so Brimstone ends up set to six with only 5 left, which loses 20 points. README.md says to make that change in a pause, but the page doesn't, and it's just when the page advises sparing less.
- **"Spare less, and eat!" asks for a meal too many.** Press 2, and E 0.25 s later. The crab has already eaten 8 Brimstone by itself, so E takes the other 5.
- **A crab with a little food is warned very late.** From the first ledge, wave for 3.75 s, and hold Up and Right. With 5 portions, the advice says nothing of hunger all the way down to 1 energy. "You're running low" first shows about 1.5 s before Out of steam. The ticket asked for this, and the gauge still turns red at 20.
