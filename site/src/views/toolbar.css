.toolbar { display: flex; flex-wrap: wrap; align-items: center; justify-content: space-between; gap: 0.3rem 0.8rem; margin-top: 0.7rem }
.tools { display: flex; align-items: center; gap: 0.1rem; max-width: 100%; margin-left: auto }
.tools .icon { flex: 0 1 auto; min-width: 32px }
.tools [aria-pressed="true"] { background: var(--ink); color: var(--paper) }
.nudge, .primary { gap: 0.3rem; padding-inline: 0.5rem }
.nudge { margin-inline: 0.15rem; background: none; box-shadow: inset 0 0 0 1px var(--claret); color: var(--claret) }

/* The portraits shrink a little before the tools are pushed onto a line of their own. */
.roster { display: flex; flex: 1 1 calc(var(--passengers) * 2rem); gap: 0.3rem; min-width: 0 }
.roster button { flex: 0 1 auto; width: 2.2rem; min-width: 0; min-height: 0; border-radius: 50%; transition: scale 0.15s }
.roster .drawn { opacity: 0.45 }
.roster [aria-pressed="true"] { opacity: 1; scale: 1.08; box-shadow: 0 0 0 2.5px var(--ink) }

@media (max-width: 40rem) {
  .roster button { width: 2rem }
}

/* A phone has room for all the tools on one line only without these two pictures. */
@media (max-width: 27rem) {
  .nudge :global(svg), .primary :global(svg) { display: none }
}
