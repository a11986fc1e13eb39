@import "stet/look";

@palette { color: #54f0b8; gray: cool }

body { background: #06122a }

/* Fingers on the game are the game's, except that a page that's zoomed in can be pinched out. */
main { position: fixed; inset: 0; overflow: hidden; --game-touch: none }
main.zoomed { --game-touch: pinch-zoom }

canvas { width: 100%; height: 100%; display: block; touch-action: var(--game-touch) }

:root { --font-heading: "Iowan Old Style", "Palatino Linotype", Palatino, Georgia, serif }

.panel, dialog {
  background: rgb(5 14 28 / 86%);
  border: 1px solid rgb(160 210 235 / 16%);
  border-radius: 16px;
}

dialog { background: #08152a }

@media (pointer: coarse) {
  .for-keys { display: none }
}

/* The gauges lie over the canvas, and let presses through to it. */
.overlay {
  position: absolute;
  inset: 0;
  display: flex;
  flex-direction: column;
  gap: 0.6rem;
  padding: min(1rem, 2vmin);
  pointer-events: none;
  user-select: none;
  -webkit-user-select: none;
}

.overlay > header { display: flex; align-items: start; gap: 0.4rem }

.tools { display: flex; gap: 0.4rem; margin-bottom: auto }
.tools button { width: 2.5rem; height: 2.5rem; border-radius: 50%; pointer-events: auto; touch-action: var(--game-touch) }

/* On a phone that's on its side, the tools go beside the gauges, to leave the pad its room. */
@media (min-width: 568px) and (max-height: 520px) {
  .overlay { justify-content: space-between }
  .tools { position: absolute; left: 12.5rem }
}

/* These match `color_of` in src/draw/paint.stet. */
.strain-seafoam { --strain: #54f0b8 }
.strain-brimstone { --strain: #ffde3c }
.strain-blush { --strain: #ff8ac4 }
.strain-rust { --strain: #ff9236 }
.strain-lagoon { --strain: #42beff }
.strain-orchid { --strain: #b676ff }
