/* Otherwise a scrollbar that came with longer notes would push the grid sideways. */
:global(html) { overflow-y: scroll }

/* This leaves room for the ring round a control that Tab has scrolled to. */
:global(html) { scroll-padding-bottom: 0.5rem }

/* In a low window the first column narrows, so that the picture leaves room for the grid. */
main { display: grid; grid-template-columns: min(58%, max(38rem, (100vh - 28rem) * 2.5)) minmax(0, 1fr); gap: 1.4rem }
.desk { display: flex; flex-direction: column; gap: 0.7rem }
.berth-list { padding: 0.7rem 0.9rem }
.sidebar { display: grid; grid-template: auto auto 1fr / minmax(0, 1fr) 0; row-gap: 0.7rem }

/* It stands in a column with no width. A changing min-height on the sidebar would stop the browser
   from keeping the cards in place, and this doesn't. */
.height-keeper { grid-area: 1 / 2 / -1 }

/* The grid stays in sight while the remarks scroll, wherever there's height enough for that. */
@media (min-height: 36rem) {
  .berth-list { position: sticky; top: 0.4rem; z-index: 2; box-shadow: 0 0 0 0.45rem var(--night) }
}

/* Where the grid can't cover the guidance card, this much shows above it. In a wide window that's
   more than the masthead, so the page goes back to its top. In a low one it's the grid's foot. */
.sidebar :global(.guidance) { scroll-margin-top: 10rem }

/* A narrow window has one column. layout.stet tells that from the desk's display. */
@media (max-width: 56rem) {
  main { grid-template-columns: minmax(0, 1fr); gap: 0.7rem }
  .desk { display: contents }
  .berth-list { padding: 0.5rem }

  /* The berth list now sticks over the sidebar, so the focus and the card have to stop below it. */
  @media (min-height: 36rem) {
    .sidebar :global(:is(a, button, input, .guidance)) { scroll-margin-top: calc(var(--berth-list-height) + 1.5rem) }
  }
}
