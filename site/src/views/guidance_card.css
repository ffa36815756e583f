.guidance { padding: 0.7rem 0.9rem 0.9rem; outline: none; background: var(--guidance) }
header { display: flex; align-items: center; justify-content: space-between }
h2 { margin: 0; font: 700 1.2rem/1.2 var(--font-heading) }
ol, ul { display: grid; gap: 0.45rem; margin: 0.4rem 0 0.8rem; padding: 0; list-style: none }
li { display: grid; grid-template-columns: 1.7rem 1fr; place-items: center; gap: 0 0.55rem; margin: 0 }
p { justify-self: start; margin: 0 }
.given { margin-bottom: 0.55rem; padding-bottom: 0.55rem; border-bottom: 1px solid var(--brass) }
.upshot { margin: 0.4rem 0 0.8rem }
.given p, .cited, .upshot:not(.conclusion) { font: 0.97rem/1.25 var(--font-heading) }
.conclusion { grid-column: 2; color: var(--claret); font-size: 0.85rem; font-weight: 600; line-height: 1.35 }
