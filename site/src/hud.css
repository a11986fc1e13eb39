.gauges, .arms { width: 15.5rem; min-width: 0; margin: 0; padding: 0.7rem 0.9rem 0.9rem; font-size: 0.875rem }
.gauges { display: grid; grid-template-columns: 1fr; gap: 0.5rem }
.gauges > div { display: grid; grid-template-columns: 1fr auto; gap: 0.15rem }
dt { color: inherit; font-size: inherit; white-space: nowrap }
dd, b { margin: 0; font-weight: 600; font-variant-numeric: tabular-nums }
small { font-size: 0.93em; opacity: 0.75 }
.alarming { color: #ff9582 }

.bar { position: relative; grid-column: 1 / -1; height: 0.45rem; border-radius: 1rem; background: var(--track) }
.bar span { position: absolute; height: 100%; border-radius: inherit; background: var(--ivory) }
.heat .bar span, .alarming .bar span { background: var(--scald) }
.balance .bar { background: linear-gradient(90deg, #a8382a, var(--track) 25% 75%, #a8382a) }
.balance .bar span { top: 50%; width: 0.8rem; height: 0.8rem; translate: -50% -50% }

/* Where this is taller than the gauges, it mustn't push down the round buttons under them. */
.arms { margin: 0 0 -3rem auto }
.arms p { display: flex; justify-content: space-between }
.patches { display: flex; gap: 2px; margin-top: 0.45rem }
.patch {
  display: flex;
  flex: 1;
  flex-direction: column-reverse;
  gap: 1px;
  height: 3.75rem;
  border-bottom: 4px solid #53657a;
  border-radius: 3px;
  background: #16263a;
}
.patch:nth-child(8) { margin-right: 0.5rem }
.patch i { height: calc(100% / 6 - 1px); border-radius: 2px; background: var(--strain) }
.patch .marked { background-image: radial-gradient(circle closest-side, var(--abyss) 55%, transparent 70%) }
.growing { border-color: var(--ivory); background: #263d56 }
.scorched { border-color: #7a4a36; background: #3d261f }
.scalded { border-color: var(--scald); background: #6b221a }

.height {
  position: absolute;
  inset: max(30%, 13.5rem) 1rem max(38%, 14.5rem) auto;
  width: 0.4rem;
  border-radius: 1rem;
  background: linear-gradient(0deg, var(--seafoam), var(--brimstone) 33.3%, var(--blush) 33.3%, var(--rust) 66.7%, var(--lagoon) 66.7%, var(--orchid));
}
.height p { position: absolute; right: 1rem; translate: 0 50%; padding: 0.25rem 0.6rem; border-radius: 10px; font-size: 0.75rem; line-height: 1.25; text-align: right; white-space: nowrap }
.height b { display: block; font-size: 0.9rem }
.height p::after { content: ""; position: absolute; top: 50%; right: -1.3rem; width: 0.9rem; height: 0.9rem; translate: 0 -50%; border: 2px solid var(--abyss); border-radius: 50%; background: var(--ivory) }

.advice-slot { display: grid; place-items: end center }
.advice, .unseen { grid-area: 1 / 1; margin: 0; padding: 0.4rem 1rem; text-align: center }
.unseen { border: 1px solid; visibility: hidden }
.urgent { border-color: var(--scald); background: rgb(84 18 14 / 92%) }
