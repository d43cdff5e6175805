.caller {
  position: absolute;
  inset: auto 5% 6%;
  display: grid;
  grid-template-columns: 5em 1fr;
  align-items: center;
  gap: 0.9em;
  padding: 0.7em 0.9em;
  border: 3px solid var(--ink-tint);
  border-radius: 1em;
  background: #fffdf6;
  box-shadow: 0 0.5rem 1.4rem #0005;
  color: var(--ink);
  font: clamp(0.95rem, min(2.2vw, 3vh), 1.45rem) / 1.3 var(--serif);
  animation: ring 0.1s 6 alternate;
}

.cameo { border-color: var(--ink-tint); background: var(--tint) }
.opener { color: var(--ink-tint); font-style: italic; font-weight: 700 }

@keyframes ring { from { rotate: -1deg } to { rotate: 1deg } }
