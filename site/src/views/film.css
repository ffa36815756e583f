.film { --motion: paused }
.film.rolling { --motion: running }

.picture { display: block; width: 100%; border-radius: 8px; font-family: var(--font-heading) }

.caption {
  display: flex;
  align-items: center;
  justify-content: center;
  gap: 0.6rem;
  height: 3.4rem;
  margin: 0 0 0.3rem;
  border-bottom: 1px solid var(--rule);
  font: clamp(0.85rem, 2vw, 1.15rem) / 1.15 var(--font-heading);
}

.caption :global(.portrait) { flex: none; width: 2.3rem }

.controls { display: flex; align-items: center; gap: 0.8rem; margin-top: 0.7rem }
.controls button { flex: none; width: 6.2rem; background: var(--rule) }
.controls input { flex: 1; min-width: 0; accent-color: var(--claret) }
