@import "stet/look";

@palette { color: #54f0b8; gray: cool }

body { background: #06122a }

main { position: fixed; inset: 0; overflow: hidden }

canvas { width: 100%; height: 100%; display: block; touch-action: none }
