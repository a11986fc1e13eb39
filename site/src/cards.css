.story {
  position: absolute;
  top: 50%;
  left: 4vw;
  translate: 0 -50%;
  display: grid;
  gap: 1rem;
  width: min(26rem, 46vw);
  max-height: calc(100% - 1.5rem);
  padding: 1.75rem;
  overflow-y: auto;
  outline: none;
}

h1, h2 { color: #fff6e4; font-weight: 600; line-height: 1.05 }
h1 { font-size: 3.9rem }
h1 small { color: #54f0b8; font-size: 0.55em; font-style: italic; font-weight: 400; white-space: nowrap }
h2 { font-size: 2rem }

button { min-height: 2.75rem; font-size: 1rem }

.instructions { display: grid; gap: 0.55rem; margin: 0; padding: 0; list-style: none; color: #bccbd8 }
.instructions li { margin: 0 }
.instructions b { color: #ffde3c }

@media (orientation: portrait) {
  .story { inset: auto 0.75rem 0.75rem; translate: none; width: auto; max-width: 30rem; max-height: 58%; margin-inline: auto }
}

@media (max-width: 600px), (max-height: 520px) {
  .story { gap: 0.65rem; padding: 1.1rem; font-size: 0.875rem }
  .instructions { gap: 0.25rem }
  h1 { font-size: 2.1rem }
  h2 { font-size: 1.5rem }
}
