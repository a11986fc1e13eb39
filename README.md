# Dancing at the Vent

This is a game for a web browser. You're a yeti crab, whose food is the bacteria on its own hairy arms. You sidestep up a chimney on the seabed, beside a hot plume, and try to reach the summit with the most colorful arms that you can grow.

Food grows, a portion at a time, when you wave your arms in the plume's colored fringe. The black smoke in its middle scorches them. As you climb, the plume's mineral changes, and each mineral feeds two colors.

| Mineral | Mild water (8 to 21°C) grows | Hot water (22 to 39°C) grows |
|-|-|-|
| Sulfur, at the bottom | Seafoam | Brimstone |
| Iron, in the middle | Blush | Rust |
| Methane, at the top | Lagoon | Orchid |

At the summit, a mild portion scores 2 and a hot one scores 3. Each color with six portions or more adds 20. But climbing takes energy, and you get energy only by eating those same portions. You lose if your body's heat gets to 100%, or if you have no energy and no food at all.

## Run it, and play a first climb

The game is written in Stet, whose pages are experimental, and it has been tried only in Chromium. You need `stet`, and Node 22.15 or later. In this folder, run:

    stet run --watch

Open the address that it prints, with `/?chimney=1` at the end. These are the controls.

| To | Keys | Pointer or fingers |
|-|-|-|
| Scuttle | Arrows or WASD | The stick |
| Wave | Hold Space, which aims for the fringe | Press and hold where you want to reach, or hold Wave |
| Grip, to keep your balance | Hold Shift | Hold Grip |
| Eat | E | Eat |
| Spare a color from meals | 1 to 6 | Press it in the Arms panel, or in the pause's list |
| Pause, or mute | P or Escape, and M | The round buttons |

1. Press Start climbing.
2. Hold Up for two and a half seconds, to reach the first ledge. Then tap Left, to step toward the plume.
3. Hold Shift and Space for ten seconds. The Arms panel fills with about 20 portions.
4. Press E. Eight of them leave your arms, and your energy rises by eight.
5. Go on from ledge to ledge, and dance wherever the fringe is in reach. The summit is 15 meters up.

Your figures will vary, since the plume and the other crabs keep moving. This command plays the first four steps with exact timing, and needs Chromium on the PATH, or CHROME_PATH:

```sh
stet eval site/src/playing.tests --for 3m <<'END'
tab = start_climbing()
  hold(tab, ["up"], 2500ms); hold(tab, ["left"], 250ms)
    hold(tab, ["shift", "space"], 10s); (energy(tab), portions(tab))
      tab.press("e"); (energy(tab), portions(tab))
END
```

It describes the page after each line. The energy and the portions are `(30, 22)` after the dance, and `(38, 14)` after the meal.

## What is proved, and what is only tested

`stet prove` checks the proofs. `stet test --scripts` runs the tests, which need Chromium and take about a quarter of an hour.

A climb moves on in steps of at most 25 milliseconds, and each proof is about one step or one meal. The proofs say nothing of one that stops with an error. Indexes and overflows that the compiler can't rule out are checked at run time.

**Hair grows or scorches according to the water at that very spot.**
- It's proved that each of a crab's 16 patches of hair changes only by the water at its own spot, apart from meals. That goes for the player and all 14 neighbors, in the same sea. Water at 40°C or more burns a patch, the hotter the worse, and no other water harms it. In mild or hot water, a patch that isn't full or scorched grows that water's color, by the water's richness.
- The plume's temperatures and minerals, the stirring, where each patch is on the arms, and how long hair takes to scorch and to heal are only tested.

**Other crabs move toward the best free ledge they can sense.**
- It's proved that every neighbor in turn picks a free ledge within its range, and no other such ledge is better, or as good and nearer. It walks there at its full pace, and holds the ledge once it arrives. With no such ledge it stays put. No two crabs ever hold one ledge, the player included.
- It's proved that a ledge's worth is just the thickness of its mat of bacteria, in three grades. Each mat follows, about two seconds behind, the water that a crab there would stand in. That's best from 6 to 12°C, and worthless up to 2°C or from 30°C.
- How the ledges are laid out, where they fall in the sea, and that the player is really at any ledge that it holds are only tested.

**Eating removes exactly the portions it adds to the crab's energy.**
- It's proved that any crab's arms lose just what its energy gains, and that no energy comes any other way. A meal is eight portions, unless the edible ones run out or the energy gets to 100.
- It's proved that a meal takes them one at a time, each the outermost edible portion of the fullest patch that has one. With nothing spared, those are the tips. Spared portions count toward fullness. Ties go to the left arm, and then to the patch nearer the shoulder. The rest close up in their order, and each patch keeps its scorch and its growth toward the next portion. A meal takes just the portions that were picked out for the Arms chart to mark with a dot.
- It's proved that a neighbor eats when it has over 70 portions and room for more energy, and only then. It spares nothing.
- That one press of Eat is one meal, and that the chart, the button and the crumbs show its portions, are only tested.

**A meal takes nothing that's spared.**
- It's proved that a press moves one color's setting from none to six, to all, and back to none. A portion is edible if its color is set to none, or is set to six and the arms have more than six of it. So no meal takes a color that's set to all, or the last six of one that's set to six.
- A meal goes by the settings at that moment, and the way from all to six leads through none. So at 0 energy, make that change in a pause, or the last six can be eaten between the presses.
- That each key or press moves the right setting once, and that the page's meals use those settings, are only tested.

**The crab eats by itself when its energy runs out, and only then.**
- It's proved that when a step leaves your crab with no energy and some edible food, it has the meal that Eat would give it, in that same step. So a crab with only spared food eats as soon as a portion grows that it may eat, or you spare less. It doesn't eat once the climb has ended, even if its energy runs out just as it gets to the summit or overheats.
- It's only tested that this meal looks and sounds like any other, that it waits out a pause, and that the crab goes on climbing, waving and gripping, however slow the frames are.

**A climb ends when it should, and a lower score never replaces the best.**
- It's proved that a climb ends as soon as it's won or lost, and no sooner. After that no step or meal changes its result or its hair, though starting another climb discards both. The score is as given above, and the new best is the greater of that and the old one.
- That the page saves that best, and only at the summit, is only tested.

Everything else is only tested. That includes how fast energy is used up, the player's walking, falling, balance and heat, cutting frames into steps, the controls, the advice, the sounds and what the page shows.

The tests have gaps too. Fingers are tried only with Chromium's emulated touch, and on no real phone. What a screen reader gets is read back, but no real one was tried. The keys that Windows and a Mac fail to report are made-up events. Tests hear which tones are asked for, but none listens to the browser's own sound, or looks at the neighbors' hair or at any sparks but the crumbs.

## The finer rules

### The climb

- A crab can cross bare rock, which is tiring and makes it tip sooner. One that tips falls to a free ledge, or catches the rock about a meter down.
- A patch holds six portions. A scorched one grows nothing until it has healed, which takes up to 15 seconds.
- Space and Wave aim by themselves, and a billow can catch the claws. You can sidestep, or aim with a pointer.
- A crab with no energy and only spared food hasn't lost. It can't climb, wave or grip until it eats, and is advised to pause and spare less. No advice asks you to eat while there's edible food.
- A ledge is free until a crab stands on it, so several may race for one. A good ledge's mat is pale.
- The neighbors don't fear the smoke, and never tip, overheat or starve. Crabs pass in front of each other.
- A pause changes nothing about the climb. Starting again never asks first, since a climb is short.

### Sparing

- You can spare a color during a climb or a pause. The page opens with none spared, and your choices last from one climb to the next.
- Sparing changes neither growth, scorching nor scoring. A color's count gets a tick at six.

### Keys

- WASD are the keys in their QWERTY places on any keyboard, and they only steer. E, P and M work both by their letters and in their QWERTY places.
- The keys in the places of 1 to 6 are for Seafoam, Brimstone, Blush, Rust, Lagoon and Orchid. With Ctrl, Alt or Command they're the browser's.
- One press of Escape pauses, whatever tooltip shows.
- A key or a finger that's held through a pause still counts, and so does Shift or a steering key that goes down during it. A new climb starts with nothing held.
- The page can't tell what's let go while you're in another window or tab, in the browser's right-click menu, or holding Command on a Mac. So it counts those keys and fingers as let go, and you press them again.

### Fingers

- A finger presses only what it went down on, and at most once, wherever other fingers rest. One that was down before a card or the pause opened presses nothing when it lifts, so a climb's result stays until you choose to leave it.
- A finger that lifts more than 20 pixels from where it went down, or that scrolls or pinches, hasn't tapped. So scrolling the pause's list spares nothing.
- Eat and the colors in the Arms panel don't wait for a tap, and count as soon as they're pressed. So a pinching finger that lands on Eat or on one of those colors presses it. The rest of that panel lets presses through to the sea.
- The second half of a double tap, within half a second and 40 pixels of the first, presses nothing that has taken the first one's place. It can still steer, wave or grip. Quick taps on a button that stays all count.
- You can zoom the cards and the pause. Whenever the page is zoomed in, a pinch works anywhere on it, even during a climb, which goes on meanwhile. Once it's zoomed out, fingers on the game only play it.

### The page

- An address that ends in `?chimney=7` opens on the same chimney for everyone, and one with no chimney picks one at random. New chimney and Retry put their chimney in the address, and add no step to Back. If the address names a chimney, it's the one on the screen.
- No card is cut off at its sides or scrolls sideways, in any window of at least 320 by 450 or 568 by 250. The game's name and Start climbing always show on the title's card, and what's between them scrolls if it must.
- The advice never covers your crab, even as it falls or reaches down. The camera holds the crab above it, and in a very short window draws the crab smaller and in the middle. There the gauges or the round buttons can still hide part of an arm.
- If the browser resets its graphics, the whole scene comes back once it has recovered, and the climb isn't disturbed.
- Real yeti crabs are nearly eyeless, but this one has been given a face.

## Limits

- A window that's smaller than 320 by 450 or 568 by 250 can lose the pad.
- Forced colors, as in Windows' contrast themes, blank the Arms chart and the bars.
- The notice that nothing could be saved covers a phone's pad until it's dismissed.
- If a finger scrolls or pinches the page and stays down, the browser keeps new fingers from the pad, the sea and the Arms panel until all have lifted. The other buttons still take taps.

## The code

AGENTS.md says where each part of the code and its tests are.

The page uses Stet's look, icons, dialog, tooltips, toasts and shortcuts. The keys that are held don't go through shortcuts, which hears only presses, and nor do 1 to 6, which go by their places alone. The score and the pause's colors are short lists in a fixed order, with nothing to sort, search or select, so they leave out extra/data_table.
