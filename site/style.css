@import "stet/look";

@palette { color: #54f0b8; gray: cool }

body { background: #06122a }

main { position: fixed; inset: 0; overflow: hidden }

canvas { width: 100%; height: 100%; display: block; touch-action: none }

:root { --font-heading: "Iowan Old Style", "Palatino Linotype", Palatino, Georgia, serif }

.panel {
  background: rgb(5 14 28 / 86%);
  border: 1px solid rgb(160 210 235 / 16%);
  border-radius: 16px;
}

@media (pointer: coarse) {
  .for-keys { display: none }
}
