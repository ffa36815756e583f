.grid {
  position: relative;
  display: grid;
  grid-template: repeat(var(--rows), var(--row-height)) / repeat(var(--legs), minmax(0, 1fr));
  outline: 2px solid var(--ink);
  background: #fffaee;
  touch-action: none;
}

.cell { min-width: 0; min-height: 0; border: solid var(--rule); border-width: 0 1px 1px 0; border-radius: 0; cursor: crosshair }
.cell.floor { border-bottom-color: var(--ink) }
.cell:hover { background: none }
.cell:focus-visible { z-index: 1; outline: 3px solid var(--claret); outline-offset: -2px }

@media (hover: hover) {
  .cell:hover { background: color-mix(in srgb, var(--selected-color) 35%, transparent) }
}

.bar {
  position: absolute;
  top: calc(var(--row) * var(--row-height) + 2px);
  left: calc(var(--from) / var(--legs) * 100% + 2px);
  display: flex;
  align-items: center;
  gap: 0.3rem;
  width: calc(var(--length) / var(--legs) * 100% - 5px);
  height: calc(var(--row-height) - 5px);
  border-radius: 8px;
  background: var(--color);
  box-shadow: inset 0 0 0 1px #0003;
  font: 700 0.95rem/1 var(--font-heading);
  container-type: inline-size;
  cursor: grab;
}

.bar.selected { box-shadow: inset 0 0 0 2px var(--ink) }
.bar :global(.portrait) { flex: none; width: auto; height: calc(100% - 4px) }

/* These are the handles at the bar's ends. */
.bar::before, .bar::after {
  content: "";
  align-self: stretch;
  flex: 0 1 1.1rem;
  background: repeating-linear-gradient(90deg, #0006 0 1px, transparent 1px 3px) center / 4px 35% no-repeat;
  cursor: ew-resize;
}

.bar::before { margin-right: auto }
.bar::after { margin-left: auto }

@container (max-width: 8rem) {
  .bar span { display: none }
}

.cell { display: flex; flex-wrap: wrap; place-content: center; gap: 0; overflow: hidden; container-type: size }

/* In a crowded cell the marks shrink, just enough to fit in one, two or three rows. */
.mark {
  --letter: clamp(0.5rem, 1vw, 0.75rem);
  --room: max(
    min(100cqw / var(--marks), 100cqh),
    min(200cqw / (var(--marks) + 1), 50cqh),
    min(300cqw / (var(--marks) + 2), 33cqh)
  );
  --size: min(var(--letter) * 1.35, var(--room) - 0.1px);
  width: var(--size);
  border-radius: 50%;
  background: var(--color);
  font: 700 min(var(--letter), var(--size) * 0.9) / var(--size) var(--font-sans);
  text-align: center;
}

.solution { touch-action: auto; pointer-events: none }
.solution .bar { justify-content: center; font-size: 0.8rem }
.solution .bar::before, .solution .bar::after { content: none }
.playhead { position: absolute; inset-block: -10px 0; width: 3px; border-radius: 2px; background: var(--claret); translate: -50% }

@container (min-width: 6rem) {
  .solution .bar span { display: inline }
}

/* A high-contrast theme drops backgrounds and shadows, and keeps outlines and its own colors. */
@media (forced-colors: active) {
  .bar { outline: 2px solid CanvasText; outline-offset: -2px }
  .bar.selected { outline: 5px solid Highlight; outline-offset: -4px }
  .playhead { background: Highlight }
}
