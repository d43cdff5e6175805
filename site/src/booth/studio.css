.studio { grid-area: studio; display: flex; flex-direction: column; gap: 1.1rem }

.glass {
  display: grid;
  grid-template-columns: 1fr 1fr;
  padding-top: 1.2rem;
  overflow: hidden;
  border: 4px solid var(--edge);
  border-radius: 0.8rem;
  background: radial-gradient(#0003 1px, transparent 1.6px) 0 0 / 9px 9px, radial-gradient(circle at top, #7fa39b, #3a5d5e);
}

figcaption { padding: 0.25rem; background: #4a2f1e; color: var(--cream); text-align: center }
.allowance { display: grid; gap: 0.4rem; margin-top: auto; padding: 0.8rem; border-radius: 0.8rem; background: var(--panel) }
.bulbs { display: flex; flex: 1; gap: 3px }
i { flex: 1; height: 0.9rem; border-radius: 2px; background: #081115 }
.used { background: var(--amber) }
small { color: var(--dim) }
.over .used { background: var(--red) }
.over, .over small { color: #ff9c8e }
