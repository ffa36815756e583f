.notes { display: flex; flex-wrap: wrap; gap: 0.4rem 0.7rem; padding: 0.55rem 0.7rem 0.7rem; outline: none }
header { display: flex; align-items: center; gap: 0.55rem; width: 100% }
header :global(.portrait) { flex: none; width: 1.7rem }
header div { display: flex; flex: 1 0 min-content; flex-wrap: wrap; align-items: baseline; gap: 0 0.55rem }
h2 { margin: 0; font: 700 1.05rem/1.1 var(--font-heading); white-space: nowrap }
small { color: var(--faded-ink); font: italic 0.85rem/1.2 var(--font-heading) }
small b { color: var(--broken) }
h3 { margin: 0 0 2px; color: var(--claret); font: 700 0.9rem/1.2 var(--font-heading) }

.lists { display: grid; flex: 1 1 18rem; align-content: start; gap: 0.4rem }
fieldset { display: block; min-width: 0; margin: 0; padding: 0; border: 0 }
fieldset:disabled { opacity: 0.3 }
.bunks { display: grid; grid-template-columns: auto repeat(var(--compartments), 1fr); align-items: center; gap: 2px }
.stops { display: grid; grid-auto-flow: column; grid-auto-columns: 1fr; gap: 2px }

button {
  display: grid;
  place-content: center;
  min-width: 32px;
  min-height: 32px;
  padding: 0 1px;
  border-radius: 6px;
  font: 0.75rem/1 var(--font-heading);
  white-space: normal;
  text-align: center;
  touch-action: manipulation;
}

fieldset button:disabled { opacity: 1 }
button:focus-visible { z-index: 1; outline: 3px solid var(--claret); outline-offset: -2px }

.draw { flex: 0 1 auto; padding: 0 0.5rem; font: 600 0.8rem/1.1 var(--font-sans) }
.draw:focus-visible { outline-offset: 1px }

.heading { padding: 0 3px; box-shadow: inset 0 0 0 1px var(--rule); color: var(--faded-ink) }
.heading b { width: 1.6em; border-radius: 50%; background: var(--brass); color: var(--ink); font: 700 0.9rem/1.6 var(--font-heading); text-align: center }

.tile { display: grid; border-radius: 6px; background: #fffaee; box-shadow: inset 0 0 0 1px var(--rule) }
.bunks .tile { grid-template-columns: 1fr auto }
.choice, .choice:hover { background: color-mix(in srgb, var(--color) 60%, #fffaee); font-weight: 700 }
.struck .choice { background: none; color: var(--faded-ink); font-weight: 400; text-decoration: line-through 1px var(--claret) }
.only { color: var(--faded-ink); font-style: italic }

ul { display: grid; flex: 3 1 9.5rem; align-content: start; gap: 0.35rem; margin: 0; padding: 0; list-style: none }
