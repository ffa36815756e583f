.film { --motion: paused }
.film.rolling { --motion: running }

/* In a low window it shrinks, to leave room for the dialog's header, the caption and the controls. */
.picture {
  display: block;
  width: min(100%, (100dvh - 13.75rem) * 900 / 350);
  margin-inline: auto;
  border-radius: 8px;
  font-family: var(--font-heading);
}

.caption {
  display: flex;
  align-items: center;
  justify-content: center;
  gap: 0.6rem;
  height: 3.4rem;
  margin: 0 0 0.3rem;
  border-bottom: 1px solid var(--rule);
  font: clamp(0.85rem, 2vw, 1.15rem) / 1.15 var(--font-heading);
}

.caption :global(.portrait) { flex: none; width: 2.3rem }

/* The grid scrolls under these, so the dialog needn't scroll to give Pause the focus. */
.controls { position: sticky; bottom: 0; display: flex; align-items: center; gap: 0.8rem; margin-top: 0.2rem; padding: 0.5rem 0 0.8rem; background: var(--paper) }
.controls button { flex: none; width: 6.2rem; background: var(--rule) }
.controls input { flex: 1; min-width: 0; accent-color: var(--claret) }
