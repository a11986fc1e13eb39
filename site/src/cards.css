.story {
  position: absolute;
  top: 50%;
  left: 4vw;
  translate: 0 -50%;
  display: grid;
  grid-template-columns: minmax(0, 1fr);
  gap: 1.1rem;
  width: min(27rem, 44vw);
  font-size: 1rem;
  max-height: calc(100% - 1.5rem);
  padding: 1.75rem;
  overflow-y: auto;
  outline: none;
}

.story > *, .about p { margin: 0 }

/* The name and the button stay in sight, and what's between them scrolls. */
.title { grid-template-rows: auto minmax(0, 1fr) auto }
.about { display: grid; gap: inherit; overflow-y: auto }

h1, h2 { color: var(--ivory); font-family: var(--font-heading); font-weight: 600; line-height: 1.05 }
h1 { font-size: 3.9rem }
h1 small { color: var(--seafoam); font-size: 0.55em; font-style: italic; font-weight: 400; white-space: nowrap }
h2 { font-size: 2rem }

button { min-height: 2.75rem; font-size: 1rem }

.instructions { display: grid; gap: 0.55rem; margin: 0; padding: 0; list-style: none; color: var(--mist) }
.instructions li { margin: 0 }
.instructions b { color: var(--brimstone) }

.tally { display: grid; gap: 0.3rem; margin: 0; padding: 0; list-style: none; font-variant-numeric: tabular-nums }
.tally li { display: grid; grid-template-columns: auto 1fr auto 2.2rem; align-items: baseline; gap: 0.6rem; margin: 0 }
.tally li::before { content: ""; width: 0.75em; height: 0.75em; border-radius: 50%; background: var(--strain, conic-gradient(var(--seafoam), var(--brimstone), var(--blush), var(--lagoon), var(--seafoam))) }
.tally b { text-align: right }
.tally small { color: var(--mist) }
.absent { opacity: 0.55 }
.total { padding-top: 0.4rem; border-top: 1px solid var(--divider); color: var(--brimstone); font: 600 2em / 1.1 var(--font-heading); text-align: right }

footer { display: flex; flex-wrap: wrap; gap: 0.5rem }
footer button { flex: 1 }
