.street { grid-area: street; display: grid; grid-auto-rows: 1fr; gap: 0.6rem }

.listener {
  display: grid;
  grid-template-columns: 5.4rem minmax(0, 1fr);
  align-items: center;
  gap: 0.9rem;
  padding: 0.6rem 0.7rem;
  border: 2px solid transparent;
  border-radius: 0.8rem;
  background: var(--panel);
}

.calling { border-color: var(--tint); box-shadow: 0 0 1.2rem -0.3rem var(--tint) }

.window {
  padding-top: 0.7rem;
  overflow: hidden;
  border: 3px solid #081115;
  border-bottom: 6px solid var(--tint);
  border-radius: 3rem 3rem 0.2rem 0.2rem;
  background: radial-gradient(circle at 50% 35%, #ffeab0, #dfa040);
}

.about { display: flex; flex-direction: column; gap: 0.3rem; height: 100% }
h2 { color: var(--tint); font-size: 1.1rem; line-height: 1.2 }
small { display: block; color: var(--dim); font: 0.75rem/1.3 var(--font-sans); letter-spacing: 0 }
.mind { display: grid; flex: 1; place-items: center start; min-height: 3.2rem }

.thought {
  position: relative;
  padding: 0.35rem 0.65rem;
  border-radius: 1rem;
  background: var(--tint);
  color: var(--ink);
  font: italic 700 1.08rem/1.15 var(--serif);
  animation: pop 0.3s cubic-bezier(0.3, 1.8, 0.6, 1);
}

.thought::before {
  content: "";
  position: absolute;
  top: 0.3rem;
  left: -0.55rem;
  width: 0.5rem;
  height: 0.5rem;
  border-radius: 50%;
  background: var(--tint);
  box-shadow: -0.45rem -0.3rem 0 -0.1rem var(--tint);
}

.urge { display: flex; align-items: center; gap: 0.4rem; color: var(--dim); font-size: 0.75rem }
[role="meter"] { flex: 1; overflow: hidden; border-radius: 1rem; background: #081115 }
[role="meter"] div { height: 0.4rem; background: var(--tint); transition: width 0.4s }

@keyframes pop { from { transform: scale(0.4) } }
