/* It rocks only a little here, since the player is trying to think. */
.preview { --motion: running; --sway: 0.3; position: relative; margin: 0 }

svg { display: block; width: 100%; border-radius: 10px; box-shadow: 0 0 0 1px #ffffff20 }
svg :global(.glides) { transition: transform 0.9s ease-out, opacity 0.9s }

figcaption {
  position: absolute;
  bottom: 0;
  left: 50%;
  translate: -50%;
  margin: 0;
  padding: 0 0.8rem;
  border-radius: 7px 7px 0 0;
  background: #303a70;
  white-space: nowrap;
  color: var(--paper);
  font: italic clamp(0.7rem, 1.2vw, 0.9rem) / 1.25 var(--font-heading);
}

@media (prefers-reduced-motion: reduce) {
  svg :global(.glides) { transition: none }
}
