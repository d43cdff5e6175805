.desk { display: flex; align-items: center; gap: 1.2rem; padding: 0 0.5rem 0.5rem 0 }

.monitor {
  flex: 1;
  align-self: stretch;
  padding: 0.7rem 1rem;
  border: 2px solid var(--tint, var(--edge));
  border-radius: 0.8rem;
  background: #081115;
  color: var(--tint, var(--amber));
}

h2 { margin-bottom: 0.2rem; color: var(--dim) }
p { font: 1.25rem/1.3 var(--serif) }

.bleep {
  display: grid;
  flex: none;
  place-content: center;
  gap: 0;
  width: 7.2rem;
  height: 7.2rem;
  border-radius: 50%;
  background: radial-gradient(circle at 38% 28%, #f96a55, var(--red) 50%, #98190f);
  box-shadow: inset 0 -7px 0 #0004, 0 0 0 4px #081115, 0 0 0 8px #8b9a9b;
  color: white;
  text-align: center;
  cursor: pointer;
  touch-action: none;
  user-select: none;
  -webkit-user-select: none;
}

.bleep.held { box-shadow: inset 0 5px 8px #0007, 0 0 0 4px #081115, 0 0 0 8px #ffd9a0, 0 0 2.5rem 8px #ff4b35 }
.bleep:focus-visible { outline-offset: 10px }
b { font-size: 1.35rem; letter-spacing: 0.08em; text-transform: uppercase }
small { color: white; font-size: 0.8rem }

@media (width > 62rem) and (max-height: 47.5rem) {
  .monitor { padding: 0.3rem 0.8rem }
  p { font-size: 1.1rem; line-height: 1.2 }
  .bleep { width: 5.6rem; height: 5.6rem }
  b { font-size: 1.1rem }
  small { font-size: 0.72rem }
}

@media (max-width: 62rem) {
  .desk { gap: 0.9rem; padding: 0.5rem 0.5rem 0.6rem 0 }
  .monitor { padding: 0.3rem 0.6rem }
  h2, small { font-size: 0.62rem }
  p { font-size: 0.92rem; line-height: 1.15 }
  .bleep { width: 4.8rem; height: 4.8rem }
  b { font-size: 0.95rem }
}

@media (max-width: 62rem) and (max-height: 30rem) {
  .monitor { display: none }
}

/* With larger type in a laptop's window, the monitor is over the button. */
@media (1024px <= width <= 62rem) and (540px <= height <= 44rem) {
  .desk { flex: 0 0 14rem; flex-direction: column; padding: 0 0 0.8rem }
  .monitor { display: block }
}
