.page { max-width: 92rem; margin: 0 auto; padding: 0 1.5rem 1.5rem; background: none }

header { display: flex; flex-wrap: wrap; align-items: center; justify-content: space-between; gap: 0.5rem 1rem; padding: 0.8rem 0 }
h1 { margin: 0; color: var(--paper); font-size: 1.75rem; line-height: 1.1 }
hgroup p { margin: 0; color: var(--moonlight); font: italic 1rem/1.3 var(--font-heading) }

nav { display: flex; flex-wrap: wrap; gap: 0.4rem }
nav > :global(button) { border-color: #ffffff38; background: #ffffff10; color: var(--paper) }
nav > :global(button:hover) { background: #ffffff24 }

/* In a low window the first column narrows, so that the picture leaves room for the grid. */
main { display: grid; grid-template-columns: min(58%, max(38rem, (100vh - 28rem) * 2.5)) minmax(0, 1fr); gap: 1.4rem }
.desk { display: flex; flex-direction: column; gap: 0.7rem }
.evidence { display: grid; grid-template: auto auto 1fr / minmax(0, 1fr) 0; row-gap: 0.7rem }

/* A changing min-height would stop the browser from keeping the cards in place, and this doesn't. */
.prop { grid-area: 1 / 2 / -1 }

.berth-list { padding: 0.7rem 0.9rem }

/* The grid stays in sight while the remarks scroll, wherever there's height enough for that. */
@media (min-height: 36rem) {
  .berth-list { position: sticky; top: 0.4rem; z-index: 2; box-shadow: 0 0 0 0.45rem var(--night) }
}

@media (max-width: 56rem) {
  .page { padding: 0 0.6rem 1.5rem }
  h1 { font-size: 1.45rem }
  nav > :global(button) { padding-inline: 0.45rem; font-size: 0.85rem }
  main { grid-template-columns: minmax(0, 1fr); gap: 0.7rem }
  .desk { display: contents }
  .berth-list { padding: 0.5rem }
}

/* The grid stays at the top of a narrow screen, so the focus and a hint have to stop below it. */
@media (max-width: 56rem) and (min-height: 36rem) {
  .evidence :global(:is(a, button, input, .hint)) { scroll-margin-top: calc(var(--grid-height) + 1.5rem) }
}

/* A small window has no room for a message beside the film. */
@media (max-width: 32rem), (max-height: 36rem) {
  .page:has(:global(.cinema)) .messages { visibility: hidden }
}
