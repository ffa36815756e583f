header { display: flex; align-items: center; justify-content: space-between; gap: 1rem; margin-bottom: 0.7rem }
h2 { margin: 0; color: var(--brass); font: 700 1.2rem/1.2 var(--font-heading) }

.cards { display: grid; grid-template-columns: repeat(auto-fill, minmax(14.5rem, 1fr)); gap: 0.7rem }

.passenger { position: relative; padding: 0.6rem 0.75rem 0.7rem; transition: box-shadow 0.15s, background-color 0.15s }
.passenger:hover { background: color-mix(in srgb, var(--color) 12%, var(--paper)) }

.passenger.selected {
  background: color-mix(in srgb, var(--color) 30%, #fffbe8);
  box-shadow: 0 0 0 2px var(--night), 0 0 0 5px var(--color);
}

.top { display: flex; align-items: center; gap: 0.3rem }
.pick { position: static; display: grid; flex: 1; grid-template-columns: 2.5rem 1fr; gap: 0 0.6rem; text-align: left }
.pick:hover { background: none }
.pick :global(.portrait) { grid-row: span 2 }
.pick strong { align-self: end; font: 700 1.05rem/1.2 var(--font-heading) }
.pick small { align-self: start }

/* A press anywhere on the card is a press on its button. */
.pick::after { content: ""; position: absolute; inset: 0 }

/* This one lies over that. It's on two lines, so that the card needn't grow when it's picked. */
.show {
  position: relative;
  flex: none;
  width: min-content;
  min-height: 32px;
  padding: 0 0.45rem;
  border-radius: 6px;
  box-shadow: inset 0 0 0 1px var(--claret);
  color: var(--claret);
  font: 600 0.75rem/1.1 var(--font-sans);
  white-space: normal;
  text-align: center;
}

small { color: var(--faded-ink); font: 0.76rem/1.3 var(--font-sans) }
.noted { margin: 0.4rem 0 0; color: var(--claret); font-size: 0.8rem; font-weight: 600; line-height: 1.3 }
ul { display: grid; gap: 0.3rem; margin: 0.5rem 0 0; padding: 0; list-style: none }
