label { font-size: 0.85rem }

.remark { display: grid; grid-template-columns: 1.2rem 1fr; margin: 0 }
.quote { font: 0.95rem/1.22 var(--font-heading) }
p { margin: 0; font: 0.88rem/1.2 var(--font-heading) }
small { grid-column: 2; color: var(--faded-ink); font: 0.76rem/1.3 var(--font-sans) }
.kept { color: var(--faded-ink) }
.broken { color: var(--broken) }
.quoted { border-radius: 3px; background: var(--guidance); box-shadow: 0 0 0 2px var(--guidance) }

.verdict :global(svg) { display: block; width: 1rem; height: 1.15rem; stroke-width: 3 }
.verdict[data-verdict="kept"] { color: var(--kept) }
