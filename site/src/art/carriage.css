text { fill: #2b2233; font-family: var(--font-heading); font-weight: 700; text-anchor: middle }

.rocks { transform-origin: 400px 300px }
.puffs { opacity: 0; transform-origin: 848px 168px }

/* The scene sets --motion to running while the train is under way, and otherwise to paused. */
@media (prefers-reduced-motion: no-preference) {
  .rocks { animation: rock 1.1s ease-in-out infinite alternate var(--motion) }
  .swings { animation: swing 1.1s ease-in-out infinite alternate var(--motion) }
  .bobs { animation: bob 0.45s ease-in-out infinite alternate var(--motion) }
  .puffs { animation: puff 2.8s linear infinite var(--motion) }
  .snores { animation: snore 2.4s ease-out infinite var(--motion) }
}

@keyframes rock {
  from { rotate: calc(var(--sway) * -0.6deg) }
  to { rotate: calc(var(--sway) * 0.6deg) }
}

@keyframes swing {
  from { rotate: calc(var(--sway) * 5deg) }
  to { rotate: calc(var(--sway) * -1deg) }
}

@keyframes bob {
  to { translate: 0 calc(var(--sway) * 1.5px) }
}

@keyframes puff {
  from { opacity: 0.6; scale: 0.7 }
  to { opacity: 0; scale: 2.6; translate: -130px -80px }
}

@keyframes snore {
  to { opacity: 0; translate: 12px -8px }
}
