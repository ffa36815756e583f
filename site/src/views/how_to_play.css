h3 { margin: 0.9rem 0 0.2rem; color: var(--claret); font: 700 1.1rem/1.2 var(--font-heading) }
p, ul { margin: 0 0 0.4rem }
ul { padding-left: 1.2rem; list-style: disc }
