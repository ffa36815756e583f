.toolbar { display: flex; flex-wrap: wrap; align-items: center; justify-content: space-between; gap: 0.3rem 0.8rem; margin-top: 0.7rem }
.tools { display: flex; align-items: center; gap: 0.1rem; margin-left: auto }
.tools [aria-pressed="true"] { background: var(--ink); color: var(--paper) }

.roster { display: flex; gap: 0.3rem; max-width: 100% }
.roster button { flex: 0 1 auto; width: 2.2rem; min-width: 0; min-height: 0; border-radius: 50%; transition: scale 0.15s }
.roster .drawn { opacity: 0.45 }
.roster [aria-pressed="true"] { opacity: 1; scale: 1.08; box-shadow: 0 0 0 2.5px var(--ink) }

@media (max-width: 40rem) {
  .roster button { width: 2rem }
}
