.page { max-width: 92rem; margin: 0 auto; padding: 0 1.5rem 1.5rem; background: none }

header { display: flex; flex-wrap: wrap; align-items: center; justify-content: space-between; gap: 0.5rem 1rem; padding: 0.8rem 0 }
h1 { margin: 0; color: var(--paper); font-size: 1.75rem; line-height: 1.1 }
hgroup p { margin: 0; color: var(--moonlight); font: italic 1rem/1.3 var(--font-heading) }

nav { display: flex; flex-wrap: wrap; gap: 0.4rem }
nav > :global(button) { border-color: #ffffff38; background: #ffffff10; color: var(--paper) }
nav > :global(button:hover) { background: #ffffff24 }

@media (max-width: 56rem) {
  .page { padding: 0 0.6rem 1.5rem }
  h1 { font-size: 1.45rem }
  nav > :global(button) { padding-inline: 0.45rem; font-size: 0.85rem }
}

/* A small window has no room for a message beside the film. */
@media (max-width: 32rem), (max-height: 36rem) {
  .page:has(:global(.cinema)) .messages { visibility: hidden }
}
