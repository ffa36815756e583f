/* It always has room for two lines, so that the cards below don't jump as it changes. */
.standing {
  display: flex;
  align-items: center;
  gap: 0.8rem;
  min-height: 3.7rem;
  padding: 0.4rem 0.9rem;
  border: 1px solid #ffffff28;
  border-radius: 10px;
  background: #ffffff0c;
}

.solved { border-color: var(--brass); background: #e6bf6c20 }
.standing :global(.button) { background: var(--brass); color: var(--ink) }
p { flex: 1; margin: 0; color: var(--paper); font: 1.05rem/1.25 var(--font-heading) }
