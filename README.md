# Dancing at the Vent

A game on a 2D canvas. You're a yeti crab, whose food is the bacteria on its own hairy arms. Sidestep up a chimney on the seabed, wave your arms in the fringe of a hot plume, and keep your body cool. At the summit you show off whatever grew, with each hair banded in the order that it came.

It's written in Stet, whose pages are experimental, and has been tried only in Chromium.

    stet run --watch    # serves the page, and prints its address
    stet test           # needs Node 22.15 or later, and Chromium
    stet prove

| To | Keys | Pointer or fingers |
|-|-|-|
| Scuttle | Arrows or WASD | The stick |
| Wave | Hold Space, which aims for the fringe | Press and hold where you want to reach, or hold Wave |
| Grip, to keep your balance | Hold Shift | Hold Grip |
| Eat | E | Eat |
| Pause, or mute | P or Escape, and M | The round buttons |

The plume carries sulfur, then iron, then methane. Each feeds one color in mild water (8 to 21°C) and another in hot water (22 to 39°C), and the black smoke scorches. At the summit a portion scores 2, or 3 if it's a hot one, and each color with six portions or more adds 20. An address that ends in `?chimney=7` opens on the same chimney for everyone.

## The rules that it keeps

**Each patch of hair grows or scorches according to the water at that very spot.**
- Proved: at each step of a climb, each of the player's 16 patches changes only by the water at its own spot. Water at 40°C or more burns it, and no other water harms it. A patch that isn't full or scorched grows by the richness of any water that can feed it, and what grows is that water's strain.
- Only tested: the plume's temperatures, the stirring and where the arms are. The neighbors' hair goes through the same proved function, but no claim says that it's called for them.

**Other crabs move toward the best free ledge they can sense.**
- Proved: given each ledge's worth, a neighbor's move picks a free ledge within its range, and no other such ledge is better, or as good and nearer. It gets closer, and holds the ledge once it's there. With no such ledge it stays put. No two crabs ever hold one ledge, the player included.
- Only tested: working out the worths from the water, and that the neighbors get their moves.

**Eating removes exactly the portions it adds to the crab's energy.**
- Proved: the number of portions on the arms falls by just what the energy gains. That's eight, unless the food runs out or the energy gets to 100. No step of a climb adds to the player's energy.
- Only tested: that a meal comes from the fullest patches.

Balance, body heat, the cost of each effort, the score, the controls and what the page shows are only tested. One page test plays to the summit with the keys, and others compare the canvas's pixels with the water and the hair. No test listens to the sound, or looks at the sparks or inside the saved portrait.

## What the brief left open

- A climb is lost when the body's heat gets to 100%, or when there's no energy and nothing to eat. With no energy but some food, a crab can't climb, wave or grip until it eats.
- A crab can cross bare rock, which is tiring and makes it tip sooner. One that tips falls to a free ledge, or catches the rock about a meter down.
- A patch holds six portions. A scorched one grows nothing until it has healed, which takes up to 15 seconds.
- A ledge is free until a crab stands on it, so several may race for one. A good ledge is one that has lately been at the plume's edge, and it shows a pale mat.
- Crabs pass in front of each other. The neighbors never tip, overheat or starve.
- Real yeti crabs are nearly eyeless. This one has been given a face.

## The code

site/src/rules/ has the rules and their claims, with no vars or views. site/src/draw/ paints the canvas. In site/src/, game.stet and controls.stet hold the state, and the rest are the views, the sound and the portrait.

The page uses Stet's look, icons, dialog, tooltips, toasts and shortcuts. The keys that are held don't go through shortcuts, which hears only presses. The score is a short list in a fixed order, with nothing to sort, search or select, so it leaves out extra/data_table.
