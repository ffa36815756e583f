.timetable {
  --row-height: clamp(1.9rem, calc(28vh / var(--rows)), 3.4rem);
  display: grid;
  grid-template-columns: auto minmax(0, 1fr);
  padding-right: 1.1rem;
  user-select: none;
}

ol { display: flex; margin: 0; padding: 0; list-style: none }
li { display: flex; flex-direction: column; align-items: center; margin: 0 }

.route { grid-column: 2 }
.sights li { flex: 1; min-width: 0; color: var(--faded-ink); font: italic 0.8rem/1.1 var(--font-heading); container-type: inline-size }
.sights svg { height: 1.5rem }

/* Where a leg is too narrow for “lighthouse”, every other name goes above the row of pictures. */
@container (max-width: 5em) {
  .sights li:nth-child(even) span { order: -1 }
  .sights li:nth-child(odd) svg { margin-top: 1.1em }
}

/* A station has no width, so that it's centered on the line between two legs. */
.stations { position: relative; justify-content: space-between; margin-bottom: 3px }
.stations li { width: 0; font: 700 0.9rem/1.2 var(--font-heading) }
.stations::before { content: ""; position: absolute; inset: auto 0 4px; border-top: 3px solid var(--claret) }

.stations li::after {
  content: "";
  position: relative;
  box-sizing: border-box;
  width: 11px;
  height: 11px;
  border: 2.5px solid var(--claret);
  border-radius: 50%;
  background: var(--paper);
}

.compartment {
  display: grid;
  grid-template: repeat(var(--tiers), var(--row-height)) / auto 1fr;
  align-items: center;
  gap: 0 0.5rem;
  padding-right: 0.6rem;
  color: var(--faded-ink);
  font-size: 0.8rem;
  text-align: right;
}

.compartment + .compartment { box-shadow: 0 -1px var(--rule) }

.compartment b {
  grid-row: 1 / -1;
  width: 1.6em;
  border-radius: 50%;
  background: var(--brass);
  color: var(--ink);
  font: 700 1rem/1.6 var(--font-heading);
  text-align: center;
}

@media (max-width: 40rem) {
  .timetable { --row-height: clamp(1.7rem, calc(22vh / var(--rows)), 2.8rem); padding-right: 0.9rem }
  .sights li { font-size: 0.62rem }
  .sights svg { height: 1.2rem }
  .stations li { font-size: 0.7rem }
  .compartment { gap: 0 0.2rem; padding-right: 0.3rem; font-size: 0.65rem }
  .compartment b { font-size: 0.7rem }
}

.timetable.compact { --row-height: clamp(1.3rem, calc(9rem / var(--rows)), 2.2rem) }
.compact .sights { display: none }
