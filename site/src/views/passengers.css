header { display: flex; align-items: center; justify-content: space-between; gap: 1rem; margin-bottom: 0.7rem }
h2 { margin: 0; color: var(--brass); font: 700 1.2rem/1.2 var(--font-heading) }
label { font-size: 0.85rem }

.cards { display: grid; grid-template-columns: repeat(auto-fill, minmax(14.5rem, 1fr)); gap: 0.7rem }

.passenger { position: relative; padding: 0.6rem 0.75rem 0.7rem; transition: box-shadow 0.15s, background-color 0.15s }
.passenger:hover { background: color-mix(in srgb, var(--color) 12%, var(--paper)) }

.passenger.selected {
  background: color-mix(in srgb, var(--color) 30%, #fffbe8);
  box-shadow: 0 0 0 2px var(--night), 0 0 0 5px var(--color);
}

button { position: static; display: grid; grid-template-columns: 2.5rem 1fr; gap: 0 0.6rem; width: 100%; text-align: left }
button:hover { background: none }
button :global(.portrait) { grid-row: span 2 }
button strong { align-self: end; font: 700 1.05rem/1.2 var(--font-heading) }
button small { align-self: start }

/* A press anywhere on the card is a press on its button. */
button::after { content: ""; position: absolute; inset: 0 }

small { color: var(--faded-ink); font: 0.76rem/1.3 var(--font-sans) }
.noted { margin: 0.4rem 0 0; color: var(--claret); font-size: 0.8rem; font-weight: 600; line-height: 1.3 }
ul { display: grid; gap: 0.3rem; margin: 0.5rem 0 0; padding: 0; list-style: none }
.remark { display: grid; grid-template-columns: 1.2rem 1fr; margin: 0; font: 0.95rem/1.22 var(--font-heading) }
.remark small { grid-column: 2 }
.kept { color: var(--faded-ink) }
.broken { color: var(--broken) }
.hinted { border-radius: 3px; background: #fdeab4; box-shadow: 0 0 0 2px #fdeab4 }
