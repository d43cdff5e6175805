section { display: grid; gap: 0.9rem }
.strip { justify-self: center; padding: 0.8rem clamp(0.8rem, 4vw, 2.5rem); background: var(--paper); color: var(--ink); text-align: center }
.eyebrow { color: var(--faded-ink) }
.sample { font: clamp(1.2rem, 2.6vw, 1.65rem) / 1.9 var(--serif) }
button { padding: 0 0.3em }
.audience { display: grid; grid-template-columns: repeat(4, minmax(0, 1fr)); gap: min(0.6rem, 1vw) }
