@import "stet/look";

@palette { color: #8c2f39; gray: warm }

/* Each view has its own sheet beside it. This one has what they share. */
:root {
  --night: #121833;
  --moonlight: #b4bcdc;
  --paper: #f8f0dd;
  --rule: #dccfb0;
  --ink: #2b2233;
  --faded-ink: #665948;
  --claret: #8c2f39;
  --brass: #e6bf6c;
  --kept: #1f6f4a;
  --broken: #b3261e;
  --guidance: #fdeab4;
  --font-heading: "Iowan Old Style", "Palatino Linotype", Palatino, Georgia, "Liberation Serif", serif;
}

html, body { background: var(--night) }

.paper { border-radius: 10px; background: var(--paper); color: var(--ink) }
.portrait { display: block; width: 100%; height: auto; border-radius: 50% }

dialog.paper { width: min(34rem, 100vw - 1rem); max-width: none }
dialog.paper > header { display: flex; align-items: center; gap: 0.4rem; margin-bottom: 0.5rem }
dialog.paper h2 { flex: 1; margin: 0; font: 700 clamp(1.1rem, 3vw, 1.5rem) / 1.15 var(--font-heading) }

/* The film is as wide as it can be with its grid and its controls still in sight. */
dialog.cinema { width: min(100vw - 1rem, max(36rem, (100vh - 26rem) * 2.5), 70rem); max-height: calc(100dvh - 1rem); padding: 0.8rem 1rem 0 }
