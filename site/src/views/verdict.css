.verdict :global(svg) { display: block; width: 1rem; height: 1.15rem; stroke-width: 3 }
.verdict[data-verdict="kept"] { color: var(--kept) }
