.studio { grid-area: studio; display: flex; flex-direction: column; gap: 1.1rem }

.glass {
  display: grid;
  grid-template-columns: 1fr 1fr;
  padding-top: 1.2rem;
  overflow: hidden;
  border: 4px solid var(--edge);
  border-radius: 0.8rem;
  background: radial-gradient(#0003 1px, transparent 1.6px) 0 0 / 9px 9px, radial-gradient(circle at top, #7fa39b, #3a5d5e);
}

figcaption { padding: 0.25rem; background: #4a2f1e; color: var(--cream); text-align: center }
.allowance { display: grid; gap: 0.4rem; margin-top: auto; padding: 0.8rem; border-radius: 0.8rem; background: var(--panel) }
.bulbs { display: flex; flex: 1; gap: 3px }
i { flex: 1; height: 0.9rem; border-radius: 2px; background: #081115 }
.used { background: var(--amber) }
small { color: var(--dim) }
.over .used { background: var(--red) }
.over, .over small { color: #ff9c8e }

/* The column can't make the page taller, so the portraits shrink to the room that's left. */
@media (width > 62rem) {
  .studio { contain: size }
  .glass { grid-template-rows: minmax(0, 1fr) }
  figure { display: flex; flex-direction: column }
}

@media (width > 62rem) and (max-height: 47.5rem) {
  .studio { gap: 0.8rem }
  .glass { padding-top: 0.3rem }
  .allowance { gap: 0.25rem; padding: 0.5rem 0.8rem }
  small { font-size: 0.8rem; line-height: 1.2 }
}

@media (max-width: 62rem) {
  .studio { gap: 0.3rem }
  .glass, small { display: none }
  .allowance { display: flex; align-items: center; padding: 0.15rem 0.6rem }
  i { height: 0.5rem }
}
