@import "stet/look";
@import "./layouts.css";

/* The build works out the look's colors from this one, so it has to be Seafoam written out. */
@palette { color: #54f0b8; gray: cool }

:root {
  --ivory: #fff6e4;  /* Headings, and whatever stands out */
  --mist: #bccbd8;  /* Quieter text */
  --abyss: #06122a;  /* The deep water, and text on a bright ground */
  --divider: #2a3c52;  /* Lines between rows */
  --track: #22344a;  /* The empty part of a gauge */
  --scald: #ff5c42;  /* Heat and danger */

  /* These match `color_of` in src/draw/paint.stet. */
  --seafoam: #54f0b8;
  --brimstone: #ffde3c;
  --blush: #ff8ac4;
  --rust: #ff9236;
  --lagoon: #42beff;
  --orchid: #b676ff;

  --font-heading: "Iowan Old Style", "Palatino Linotype", Palatino, Georgia, serif;
}

body { background: var(--abyss) }

/* Fingers on the game are the game's, except that a page that's zoomed in can be pinched out. */
main { position: fixed; inset: 0; overflow: hidden; --game-touch: none }
main.zoomed { --game-touch: pinch-zoom }

canvas { width: 100%; height: 100%; display: block; touch-action: var(--game-touch) }

.panel, dialog {
  background: rgb(5 14 28 / 86%);
  border: 1px solid rgb(160 210 235 / 16%);
  border-radius: 16px;
}

dialog { background: #08152a }

@media (pointer: coarse) {
  .for-keys { display: none }
}

/* The gauges lie over the canvas, and let presses through to it. */
.overlay {
  position: absolute;
  inset: 0;
  display: flex;
  flex-direction: column;
  gap: 0.6rem;
  padding: min(1rem, 2vmin);
  pointer-events: none;
  user-select: none;
  -webkit-user-select: none;
}

.overlay > header { display: flex; align-items: start; gap: 0.4rem }

.tools { display: flex; gap: 0.4rem; margin-bottom: auto }
.tools button { width: 2.5rem; height: 2.5rem; border-radius: 50%; pointer-events: auto; touch-action: var(--game-touch) }

.strain-seafoam { --strain: var(--seafoam) }
.strain-brimstone { --strain: var(--brimstone) }
.strain-blush { --strain: var(--blush) }
.strain-rust { --strain: var(--rust) }
.strain-lagoon { --strain: var(--lagoon) }
.strain-orchid { --strain: var(--orchid) }
