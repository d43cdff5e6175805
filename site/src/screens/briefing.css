.briefing {
  display: grid;
  grid-template-columns: minmax(0, 1fr) 21rem;
  align-content: center;
  gap: 1.4rem 4rem;
  max-width: 66rem;
  min-height: 100dvh;
  margin: auto;
  padding: 2rem 1.3rem;
}

.story { display: grid; align-content: start; gap: 0.8rem }
.eyebrow { color: var(--amber) }
h1 { font-size: clamp(2.2rem, 6vw, 3.6rem); line-height: 1 }
.setting { font: clamp(1.1rem, 2.5vw, 1.35rem) / 1.45 var(--serif) }
.guest { grid-row: span 2; align-self: center; font-size: 1.2rem }
.guest .eyebrow { margin: 0.8rem 0 1.8rem; text-align: center }
.cameo { width: clamp(7rem, 20vw, 12rem); margin: auto }
ol { display: grid; gap: 0.4rem; padding: 1rem 1.2rem 1rem 2.4rem; border-radius: 0.8rem; background: var(--panel); color: var(--dim) }
b { color: var(--cream) }
.start { display: flex; flex-wrap: wrap; align-items: center; gap: 1rem 1.5rem }
.board { grid-column: 1 / -1 }

@media (max-width: 52rem) {
  .briefing { grid-template-columns: minmax(0, 1fr) }
  .guest { grid-row: auto; font-size: 1.05rem }
}

@media (max-width: 30rem) {
  .board { margin-inline: -0.9rem }
}
