.count {
  display: flex;
  align-items: center;
  justify-content: center;
  border: 1px solid var(--strain);
  border-radius: 0.3em;
  font-weight: 600;
  font-variant-numeric: tabular-nums;
}
.reached { background: var(--strain); color: var(--abyss) }
.count :global(svg) { flex: none; width: 0.75em; height: 0.75em; stroke-width: 4 }

.setting { border-radius: 0.3em; color: var(--mist); text-align: center }
.spares-six, .spares-everything { color: var(--ivory); font-weight: 700; box-shadow: inset 0 0 0 1px var(--ivory) }
.spares-everything { background: var(--ivory); color: var(--abyss) }

/* The buttons touch, so that no press falls between them and starts a wave. */
.chips { display: flex; margin: 0 -0.5rem -0.5rem; pointer-events: auto; touch-action: var(--game-touch) }
.chips button { display: grid; flex: 1; grid-template-columns: 100%; gap: 2px; min-width: 0; padding: 0.4rem 2px 0.3rem; font-size: 0.8rem; line-height: 1.25; text-align: center }
.initials, .name { color: var(--strain) }

.rows { margin: 0; padding: 0; list-style: none }
.rows li { margin: 0; border-top: 1px solid var(--divider) }
.rows button {
  display: grid;
  grid-template-columns: auto 1fr 2.3rem 5rem;
  align-items: center;
  gap: 0 0.4rem;
  width: 100%;
  min-height: 3rem;
  padding: 0.25rem 0;
  font-size: 0.875rem;
  line-height: 1.4;
  text-align: start;
  touch-action: manipulation;
}
.rows kbd { grid-row: span 2 }
.rows small { grid-column: 2 / -1; color: var(--mist); font-size: 0.75rem }
.name { font-weight: 600 }
