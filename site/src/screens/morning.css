.morning {
  display: grid;
  grid-template-columns: minmax(0, 1fr) 19rem;
  align-items: start;
  gap: 1.2rem 2.2rem;
  max-width: 72rem;
  margin: auto;
  padding: 1.5rem clamp(0.6rem, 2vw, 1.5rem) 3rem;
}

h1 { grid-column: 1 / -1; font-size: 1.8rem }
aside { position: sticky; top: 1rem; display: grid; gap: 0.8rem; padding: 1.4rem; border-radius: 1rem; background: var(--panel); text-align: center }
h2 { font: 700 1.6rem/1.1 var(--serif) }
p, small { color: var(--dim) }
.cameo { width: 8rem; margin: auto }
.fates { margin-bottom: 0.4rem; padding: 0; font: 1.15rem var(--serif); text-align: left }
li { display: flex; align-items: baseline; justify-content: space-between; margin: 0; padding: 0.5rem 0; border-bottom: 1px solid var(--edge) }
b { flex: none; color: #ff9c8e }
.kept { color: #a9dd82 }

@media (max-width: 52rem) {
  .morning { grid-template-columns: minmax(0, 1fr) }
}
