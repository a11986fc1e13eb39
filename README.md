# Dancing at the Vent

A game on a 2D canvas. You're a yeti crab, whose food is the bacteria on its own hairy arms. Sidestep up a chimney on the seabed, wave your arms in the fringe of a hot plume, and keep your body cool. At the summit you show off whatever grew, with each hair banded in the order that it came.

It's written in Stet, whose pages are experimental, and has been tried only in Chromium.

    stet run --watch       # serves the page, and prints its address
    stet test --scripts    # needs Node 22.15 or later, and Chromium
    stet prove

| To | Keys | Pointer or fingers |
|-|-|-|
| Scuttle | Arrows or WASD | The stick |
| Wave | Hold Space, which aims for the fringe | Press and hold where you want to reach, or hold Wave |
| Grip, to keep your balance | Hold Shift | Hold Grip |
| Eat | E | Eat |
| Spare a color | 1 to 6 | Press it in the Arms panel, or in the pause's list |
| Pause, or mute | P or Escape, and M | The round buttons |

On any keyboard, WASD are the keys in their QWERTY places, and they only steer. E, P and M work both by their letters and in their QWERTY places. One press of Escape pauses, whatever tooltip shows.

A pause changes nothing about the climb. A key or a finger that's held through it still counts, and so does Shift or a steering key that goes down during it. A new climb starts with nothing held. The page can't tell what's let go while you're in another window or tab, in the browser's right-click menu, or holding Command on a Mac. So it counts those keys and fingers as let go, and you press them again.

A finger presses only what it went down on, and at most once. One that was down before a card or the pause opened presses nothing when it lifts, so a climb's result stays until you choose to leave it. A tap on any button counts once, wherever other fingers rest. A finger that lifts more than 20 pixels from where it went down, or that scrolls or pinches, hasn't tapped. The second half of a double tap, within half a second and 40 pixels of the first, presses nothing that has taken the first one's place, though it can still steer, wave or grip. Quick taps on a button that stays all count.

You can zoom the cards and the pause. Whenever the page is zoomed in, a pinch works anywhere on it, even during a climb, which goes on meanwhile. A pinching finger that lands on Eat, or on a color in the Arms panel, presses it. Once it's zoomed out, fingers on the game only play it.

The plume carries sulfur, then iron, then methane. Each feeds one color in mild water (8 to 21°C) and another in hot water (22 to 39°C), and the black smoke scorches. At the summit a portion scores 2, or 3 if it's a hot one, and each color with six portions or more adds 20.

You can spare none, six or all of each color, during a climb or a pause. Each press goes to the next of these. The keys in the places of QWERTY's 1 to 6 are for Seafoam, Brimstone, Blush, Rust, Lagoon and Orchid, and with Ctrl, Alt or Command they're the browser's. The page opens with none spared, and your choices last from one climb to the next. Sparing changes neither growth, scorching nor scoring, and neighbors spare nothing.

A portion is edible if its color is set to none, or is set to six and the arms have more than six of it. A meal is eight portions, unless the edible ones run out or the energy gets to 100. It takes them one at a time, each the outermost edible portion of the fullest patch that has one, and the rest close up. Spared portions count toward fullness. Ties go to the left arm, and then to the patch nearer the shoulder. The chart puts a dot on each portion that a meal would take now, and a color's count gets a tick at six. A crab with no energy and only spared food hasn't lost, and is advised to pause and spare less.

When its energy gets to 0 and it has edible food, the crab has a meal by itself. It eats right then, however slow the frames are, so it goes on climbing, waving and gripping. That meal takes the same portions as Eat would, and looks and sounds the same. The crab never eats by itself while it has energy, during a pause, or once the climb has ended, even if its energy runs out just as it gets to the summit or overheats. No advice asks you to eat while there's edible food.

The crab's own meals leave what's spared too. So with only spared food it stays too weak, and eats as soon as a portion grows that it may eat, or you spare less. The way from all to six leads through none, so at 0 energy make that change in a pause.

No card is cut off at its sides or scrolls sideways, in any window of at least 320 by 450 or 568 by 250. The game's name and Start climbing always show on the title's card, and what's between them scrolls if it must.

If the browser resets its graphics, the whole scene comes back once it has recovered, and the climb is as it was.

An address that ends in `?chimney=7` opens on the same chimney for everyone, and one with no chimney picks one at random. New chimney and Retry put their chimney in the address, and add no step to Back. If the address names a chimney, it's the one on the screen.

## Limits

- A window that's smaller than 320 by 450 or 568 by 250 can lose the pad.
- Forced colors, as in Windows' contrast themes, blank the Arms chart and the bars.
- The notice that nothing could be saved covers a phone's pad until it's dismissed.
- If a finger scrolls or pinches the page and stays down, the browser keeps new fingers from the pad, the sea and the Arms panel until all have lifted. The other buttons still take taps.

## The rules that it keeps

A climb moves on in steps of at most 25 milliseconds. Each proof is about one step or one meal.

**Each patch of hair grows or scorches according to the water at that very spot.**
- Proved: at each step of a climb, each of the player's 16 patches changes only by the water at its own spot, apart from what the crab then eats. So does each patch of all 14 neighbors, in the same sea. Water at 40°C or more burns a patch, the hotter the worse, and no other water harms it. From 8 to 39°C, a patch that isn't full or scorched grows by the water's richness, and what grows is that water's strain.
- Only tested: the plume's temperatures and minerals, the stirring, where each patch is on the arms, and how long hair takes to scorch and to heal.

**Other crabs move toward the best free ledge they can sense.**
- Proved: at each step, every neighbor in turn picks a free ledge within its range, and no other such ledge is better, or as good and nearer. It walks there at its full pace, and holds the ledge once it arrives. With no such ledge it stays put. No two crabs ever hold one ledge, the player included.
- Proved: a ledge's worth is the thickness of its mat, in three grades. Each mat follows, about two seconds behind, the water that a crab on that ledge would stand in. That's best from 6 to 12°C, and worthless up to 2°C or from 30°C.
- Only tested: how the ledges are laid out, where their places fall in the sea, and that the player is really at any ledge that it holds.

**Eating removes exactly the portions it adds to the crab's energy.**
- Proved, for the player and the neighbors: the number of portions on the arms falls by just what the energy gains. That's eight, unless the edible food runs out or the energy gets to 100. Each portion is the one that the rule above gives, ties included. The others keep their order and their colors, and each patch keeps its scorch and its growth toward the next portion. No energy comes any other way. A neighbor eats when it has over 70 portions and room for more energy, and only then, and it spares nothing.
- Only tested: that one press of Eat is one meal.

**The crab eats by itself when its energy runs out, and only then.**
- Proved: when a step leaves the player's crab with no energy and some edible food, it eats in that same step, unless the climb has ended. It eats by itself at no other time. It takes the meal that Eat would, so that meal too removes exactly the portions that it adds to the energy.
- Only tested: that nothing eaten shows as burned. Three careful climbs also check that, until the energy first runs out, the hair grows as it did before the crab could eat by itself.

**A meal takes just what was marked, and nothing that's spared.**
- Proved: no meal takes any of a color that's set to all, or the last six of one that's set to six. A meal takes exactly the portions that were picked out for the chart to mark. With nothing spared, those are the tips of the fullest patches. A color's setting goes from none to six to all and back, and leaves the other colors alone.
- A meal goes by the settings at that moment. So on its way from all to six a color isn't protected, and the crab's own meal can take its last six.
- Only tested: that the chart, the Eat button and the crumbs show those portions, that each key or press moves the right color's setting once, that the page's meals use those settings, and that they last. A whole climb with nothing spared, whose player eats in time, also checks that the score is what it was before there was sparing.

**A climb ends when it should, and a lower score never replaces the best.**
- Proved: a climb ends as soon as the crab is at the summit, at full heat, or out of both energy and food, and no sooner. After that no step or meal changes its result or its hair, though starting another climb discards both. The score is as given above, and the new best is the greater of that and the old one.
- Only tested: that the page saves that best, and only at the summit.

The proofs say nothing of a step or a meal that stops with an error. Indexes and overflows that the compiler can't rule out are checked at run time.

These are only tested, for all of the rules: how fast any crab uses up its energy, and so when it runs out; what a crab with no energy can do; the player's walking, falling, balance and body heat; that nothing grows or is eaten in a pause; cutting frames into steps; and the controls, what a finger presses, zooming, the address, the advice, the sounds and what the page shows.

Five page tests play to the summit. One of them ends with a finger on the stick, and one looks inside the saved portrait. Others compare the canvas's pixels with the water, the mats, the crumbs and the player's hair, and look for the crab under the advice in each frame of a short climb, in six phone windows. The keys are tested on eight keyboard layouts, and the panels in phone windows down to 320 by 450 and 568 by 250. Each card is tried in some fifty windows, and fingers at drawn places, but only with Chromium's emulated touch and on no real phone. Two scripts in test/ drive the built page in Chromium: one pinches it, and one crashes the GPU process and compares the pictures. A test hears which tones are asked for, but none listens to the browser's own sound, or looks at the other sparks or the neighbors' hair on the canvas. What a screen reader gets is read back, but no real one was tried. The keys that Windows and a Mac fail to report are tested only with made-up events.

## What the brief left open

- A climb is lost when the body's heat gets to 100%, or when there's no energy and no food, spared or not. With no energy and only spared food, a crab can't climb, wave or grip until it eats.
- A crab can cross bare rock, which is tiring and makes it tip sooner. One that tips falls to a free ledge, or catches the rock about a meter down.
- A patch holds six portions. A scorched one grows nothing until it has healed, which takes up to 15 seconds.
- A ledge is free until a crab stands on it, so several may race for one. A good ledge is one that has lately been at the plume's edge, and it shows a pale mat.
- Neighbors judge a ledge by its mat alone, and don't fear the smoke.
- Space and Wave aim by themselves, and a billow can catch the claws. Their player sidesteps, or aims with a pointer.
- A color in the Arms panel counts as soon as it's pressed, as Eat does, and the rest of that panel still lets presses through to the sea. A row in the pause's list counts when it's let go, so that scrolling the list spares nothing.
- Starting again never asks first, since a climb is short.
- The advice never covers the player's crab, even as it falls or reaches down. The camera holds the crab above it, and in a very short window draws the crab smaller and in the middle. There the gauges or the round buttons can still hide part of an arm.
- Crabs pass in front of each other. The neighbors never tip, overheat or starve.
- Real yeti crabs are nearly eyeless. This one has been given a face.

## The code

site/src/rules/ has the rules and their claims, with no vars or views. site/src/draw/ paints the canvas. In site/src/, game.stet and controls.stet hold the state, keyboard.stet says what each key does, fingers.stet decides what a tap presses, app.stet hears the keys at the window, and the rest are the views, the sound and the portrait. proofs/found/ has the proofs that took a long search, which `stet prove` saves by itself.

The page uses Stet's look, icons, dialog, tooltips, toasts and shortcuts. The keys that are held don't go through shortcuts, which hears only presses, and nor do 1 to 6, which go by their places alone. The score and the pause's colors are short lists in a fixed order, with nothing to sort, search or select, so they leave out extra/data_table.
