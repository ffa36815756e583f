section { padding: 0.7rem 0 0.8rem; margin: 0; border-top: 1px solid var(--rule) }
h3 { margin: 0; font: 700 1.15rem/1.3 var(--font-heading) }
h3 em { float: right; color: var(--claret); font-size: 1rem; font-weight: 400 }
p { margin: 0; color: var(--faded-ink); font-size: 0.8rem }

.tickets { display: grid; grid-template-columns: repeat(8, minmax(0, 1fr)); gap: 0.3rem; margin-top: 0.5rem }

.ticket {
  border: 1px solid #b9a87f;
  border-radius: 5px;
  background: #fffaee;
  color: var(--ink);
  font: 700 1rem/2.3 var(--font-heading);
  text-align: center;
  text-decoration: none;
}

.ticket.long { grid-column: span 2 }
.ticket:hover { border-color: var(--ink) }
.ticket.started { background: linear-gradient(135deg, var(--rule) 50%, #fffaee 50%) }
.ticket.solved { background: #bfe0c8 }
.ticket.unaided { background: var(--brass) }
.ticket[aria-current] { border-color: var(--claret); box-shadow: 0 0 0 2px var(--claret) }
