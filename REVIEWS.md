# Reviews

The bugs in both reviews below have been fixed, and the owner has settled their questions, as README.md now says.

## 2027-01-08, at 00b521a

I read the rules, their claims and the page's code, and played in Chromium with emulated touch, both in page tests and in real time. No real phone was tried.

These were fine:
- 24 climbs on the bare rules, with stray moves, steps of 1 to 25 ms and sparing changed at random. In their 361 meals of the crab's own, the energy matched the portions, nothing spared was eaten, and no meal came early or late. No two crabs held one ledge.
- Negative, huge, repeated and non-numeric chimneys in the address, and Back during a pause.
- Junk as the saved best, and full storage at the summit, which says that it couldn't save.
- A double tap on Pause, and a mouse on the stick or a finger on the canvas as a climb ends.

### Bugs

**1. Lifting a finger from the stick as a climb ends throws away its result.**
- Input: open `?chimney=1` on a touch screen of 390 by 800, and play the careful climb that scores 194 until just below the summit. Finish it with a finger on the stick's up arrow, 60 px across and 30 px down the stick, and lift the finger once the card shows, 0.25 s later.
- Right answer: the card stays, with the score and Save a portrait. SPEC.md has the crab show off its arms at the summit, and the player never pressed New chimney.
- What it did: the lift pressed New chimney, which had opened under the finger. The address became `?chimney=600`, and a new climb began. The best was saved, but the tally and the arms were gone, with no way back to their portrait.
- A quicker way to see it: start climbing, hold the stick 100 px across and 30 px down until Out of steam shows, about 18 s later, and lift. In real time, both that long hold and a fresh press of 0.3 s began a new chimney.

**2. A tap on Pause does nothing while another finger is on Eat or on a color.**
- Input: during a climb on a touch screen of 390 by 800, put a finger on Eat, or on Blush in the Arms panel, and leave it there. Tap Pause with another.
- Right answer: the climb pauses, as it does when the first finger is on Grip.
- What it did: the climb went on.

**3. A finger that's on Mute or Pause before a pause spares a color when it lifts.**
- Input: during a climb on a touch screen of 568 by 250, put a finger on the middle of Mute or Pause, press P, and lift the finger.
- Right answer: nothing is spared. README.md says "A finger that was down before a pause presses nothing when it lifts."
- What it did: Rust went from none to six.

### For the owner to decide

The first two begin as the ticket's cases do, with 15 Seafoam and 7 Brimstone and with Shift and Space down. Then press 1, 1, 2 and 2, and wait 25 s. Energy is 0, with 48 Seafoam and 13 Brimstone, all spared.

- **Going from all to six at 0 energy can cost the color's bonus.** Press 2 twice, 0.25 s apart. The crab eats between the presses, so Brimstone ends up set to six with only 5 left, which loses 20 points. README.md says to make that change in a pause, but the page doesn't, and it's just when the page advises sparing less.
- **"Spare less, and eat!" asks for a meal too many.** Press 2, and E 0.25 s later. The crab has already eaten 8 Brimstone by itself, so E takes the other 5.
- **A crab with a little food is warned very late.** From the first ledge, wave for 3.75 s, and hold Up and Right. With 5 portions, the advice says nothing of hunger all the way down to 1 energy. "You're running low" first shows about 1.5 s before Out of steam. The ticket asked for this, and the gauge still turns red at 20.

## 2027-01-08, a second look, at a75a1f6

The code hasn't changed since the review above, so I didn't repeat its cases. I looked at the drawing, the browser's own settings and the rules that are only tested. I drove the built page in Chromium through its DevTools protocol, with emulated touch. No real phone was tried.

These were fine:
- The careful player, who never pressed Eat, got to the summit of all 30 chimneys that it tried.
- In 30 more climbs, with 357 falls, no fall was over 1.02 m, and the player was always at the ledge that it held.
- In ten minutes at the title on each of four chimneys, the neighbors stayed on the rock and spread out, and none was stuck shuffling to and fro.
- The careful climb scores 194 on the built page. Its portrait saves four times in a row, at pixel ratios from 0.5 to 3.
- Leaving the site and coming Back keeps a result, and keeps a climb, paused.
- Quick presses of P and Escape, and a double click or tap on Pause in seven window sizes.

### Bugs

**1. After a pinch to read the instructions, a phone's player can be left with no controls and no way to zoom out.**
- Input: open `?chimney=1` on a touch screen of 390 by 800. Put two fingers on the instructions, 70 px apart around (195, 660), and spread them to 180 px, which zooms in about 2.9 times. Tap Start climbing, and then try to pinch back out.
- Right answer: the player can get to the controls, as the climb either starts zoomed out or can be zoomed out.
- What it did: the climb began zoomed in on part of the crab. The stick, Wave, Grip, Eat, Pause and the gauges were all off the screen. Pinches at five heights, a drag and a double tap changed nothing. A pinch worked again only on the card, once the climb was lost. Even a zoom of 1.09 put the Energy gauge off the screen.

**2. The chimney vanishes when the browser resets its graphics, and stays gone until a reload.**
- Input: run Chromium with a GPU canvas (here `--enable-gpu --ignore-gpu-blocklist --use-gl=angle --use-angle=swiftshader --enable-unsafe-swiftshader`). Start climbing and pause. Send the protocol's `Browser.crashGpuProcess`, which stands in for a driver's reset, wait 8 s, and go on.
- Right answer: the whole scene is drawn again once the browser has restored the canvas, since SPEC.md has the crab climb a chimney.
- What it did: everything came back but the rock that had already been on the screen, so the ledges and the crabs hung in open water. Rock that hadn't been seen yet began at a straight edge above them. Start over and New chimney didn't bring it back. A reload did, and that discards the climb.

**3. The summit's card cuts off the score in a window of 640 by 600,** which is about half of a small laptop's screen.
- Input: play the careful climb that scores 194 in a window of that size.
- Right answer: the whole tally shows, as it does at 800 by 600.
- What it did: the column of points was out of sight, and the card read "194 poin" and "Save a portra". It has to be scrolled sideways. The total also runs past the card's edge at 600 by 560 and 620 by 600.

**4. A tap on Start over does nothing while another finger is down.** It's a close relative of bug 2 in the review above.
- Input: on a touch screen of 390 by 800, climb to the first ledge and keep a finger on Grip. With another, tap Pause and then Start over.
- Right answer: the climb starts over. README.md lets a finger be held through a pause, and Keep climbing, beside it, takes the same tap.
- What it did: the pause stayed open, with the crab still 1.0 m up.

### For the owner to decide

- **The notice that nothing could be saved covers a phone's controls.** Block site data, start climbing at 390 by 800, and tap Mute. The notice lies over Wave, Grip, Eat and most of the stick, and takes their presses while the climb goes on. It was still there 40 s later, until Dismiss was tapped. At the summit it covers Retry, and half of New chimney and Save a portrait.
- **A short window under 568 px wide loses the pad.** At 533 by 280 most of Wave, Grip and Eat is below the window's edge, and the height's label covers the colors' counts. At 455 by 217, which is a small laptop zoomed to 300%, the stick is gone too. These are smaller than the windows that README.md says are tested.
- **With forced colors, as in Windows' contrast themes, the Arms chart is blank.** With 22 portions it shows none of them, and no marks for the next meal. The Energy bar doesn't show its level either. The numbers and the canvas are still right.
