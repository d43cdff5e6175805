.desk { display: flex; align-items: center; gap: 1.2rem; padding: 0 0.5rem 0.5rem 0 }

.monitor {
  flex: 1;
  align-self: stretch;
  padding: 0.7rem 1rem;
  border: 2px solid var(--tint, var(--edge));
  border-radius: 0.8rem;
  background: #081115;
  color: var(--tint, var(--amber));
}

h2 { margin-bottom: 0.2rem; color: var(--dim) }
p { font: 1.25rem/1.3 var(--serif) }

.bleep {
  display: grid;
  flex: none;
  place-content: center;
  gap: 0;
  width: 7.2rem;
  height: 7.2rem;
  border-radius: 50%;
  background: radial-gradient(circle at 38% 28%, #f96a55, var(--red) 50%, #98190f);
  box-shadow: inset 0 -7px 0 #0004, 0 0 0 4px #081115, 0 0 0 8px #8b9a9b;
  color: white;
  text-align: center;
  cursor: pointer;
  touch-action: none;
  user-select: none;
  -webkit-user-select: none;
}

.bleep.held { box-shadow: inset 0 5px 8px #0007, 0 0 0 4px #081115, 0 0 0 8px #ffd9a0, 0 0 2.5rem 8px #ff4b35 }
.bleep:focus-visible { outline-offset: 10px }
b { font-size: 1.35rem; letter-spacing: 0.08em; text-transform: uppercase }
small { color: white; font-size: 0.8rem }
