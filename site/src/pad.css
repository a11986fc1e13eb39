.pad { display: flex; align-items: end; gap: 0.4rem }
.pad > * { pointer-events: auto; touch-action: var(--game-touch); cursor: pointer }

.stick {
  display: grid;
  flex: none;
  grid-template: ". up ." 1fr "left . right" 1fr ". down ." 1fr / 1fr 1fr 1fr;
  width: min(7.5rem, 31vw);
  aspect-ratio: 1;
  margin-right: auto;
  padding: 0.3rem;
  border-radius: 50%;
}
.stick span { display: grid; place-items: center; border-radius: 50%; pointer-events: none }
.up { grid-area: up }
.left { grid-area: left }
.right { grid-area: right }
.down { grid-area: down }

button { flex-direction: column; gap: 0.25rem; width: min(5rem, 19vw); height: min(4.5rem, 19vw); padding: 0; font-size: 1rem }
.pad .held { background: var(--seafoam); color: var(--abyss) }
.held kbd { color: inherit }
