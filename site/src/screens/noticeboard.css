.noticeboard {
  --frame: clamp(0.35rem, 1.4vw, 0.9rem);
  padding: 0 var(--frame) var(--frame);
  border-radius: 50% 50% 0.4rem 0.4rem / 1.6rem 1.6rem 0.4rem 0.4rem;
  background: repeating-linear-gradient(1deg, #4a2f1b 0 5px, #52351f 5px 9px, #462c19 9px 16px);
  box-shadow: inset 0 2px 0 #ffffff1f, 0 0.6rem 1.4rem #0009;
}

h2 { padding: 0.85rem 0 0.6rem; color: var(--amber); font: italic 700 1.6rem/1.1 var(--serif); text-align: center; text-shadow: 0 2px 0 #0008 }

.baize {
  display: grid;
  grid-template-columns: minmax(0, 1fr);
  align-items: start;
  gap: 1.3rem 1.5rem;
  padding: 1.3rem clamp(0.45rem, 2vw, 1.4rem);
  background: radial-gradient(#0002 1px, transparent 1.5px) 0 0 / 7px 7px, radial-gradient(#fff1 1px, transparent 1.5px) 3px 2px / 11px 9px, #24503f;
  box-shadow: inset 0 0 1.2rem #000a;
  color: var(--ink);
}

.sheet { position: relative; padding: 0.9rem 1rem 0.75rem; background: var(--paper); box-shadow: 0 0.2rem 0.45rem #0008; font: 1rem/1.35 var(--serif) }

/* Its drawing pin. */
.sheet::before {
  content: "";
  position: absolute;
  top: -0.3rem;
  left: calc(50% - 0.4rem);
  width: 0.8rem;
  height: 0.8rem;
  border-radius: 50%;
  background: radial-gradient(circle at 35% 30%, #ffe9b3, #b57d14);
  box-shadow: 1px 2px 2px #0008;
}

.rules { grid-column: 1 / -1; display: flex; flex-wrap: wrap; gap: 0.4rem 2rem; rotate: -0.25deg }
.rules p { flex: 1 1 16rem }
.rules b { color: var(--red-ink) }
.quiet { padding: 2rem 1.5rem; font-size: 1.25rem; font-style: italic; text-align: center; rotate: -1.2deg }

fieldset { min-width: 0; margin: 0; padding: 0; border: 0 }
legend { margin-bottom: 0.8rem; padding: 0; color: var(--cream) }
.cards { display: grid; grid-template-columns: repeat(auto-fill, minmax(8.3rem, 1fr)); gap: 0.9rem 0.6rem }

.choice { display: grid; grid-template-columns: minmax(0, 1fr) auto; align-content: start; gap: 0 0.2rem; padding: 0.75rem 0.55rem 0.55rem; color: var(--ink); cursor: pointer; rotate: -0.8deg }
.choice:nth-child(even) { rotate: 0.9deg }
.choice > * { grid-column: 1 / -1 }
.choice input { grid-area: 1 / 2; align-self: center; margin: 0 }
.choice b { grid-area: 1 / 1; font-size: 1.12rem; line-height: 1.2 }
.choice small { margin: 0; padding: 0; color: var(--faded-ink); font: italic 0.88rem/1.25 var(--serif) }
.choice:hover:not(.fallen) { background: #fffdf6 }
.cards .choice:has(:checked) { background: #fbe596; rotate: none }
.choice:has(:focus-visible) { outline: 3px solid white; outline-offset: 2px }

.marks { display: flex; gap: 3px; margin: 0.45rem 0 0.3rem }
i { flex: 1; height: 0.55rem; border: 1px solid #241d1670 }
.made { border-color: var(--red-ink); background: var(--red-ink) }
.standing { font-size: 0.84rem }

.fallen { background: #ddd2b9; cursor: not-allowed; opacity: 1 }
.fallen .made { border-color: var(--ink); background: var(--ink) }
strong { display: inline-block; padding: 0 0.25em; border: 2px solid; color: var(--red-ink); font-size: 0.58rem; rotate: -5deg }

@media (width > 60rem) {
  .baize { grid-template-columns: minmax(0, 1fr) 29rem }
}

@media (max-width: 30rem) {
  .sheet { padding-inline: 0.5rem }
}
