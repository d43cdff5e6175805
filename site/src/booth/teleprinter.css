.paper {
  --holes: radial-gradient(circle, var(--night) 0.2rem, transparent 0.24rem);
  flex: 1;
  padding: 0.9rem 1.9rem;
  background: var(--holes) left top / 1.4rem 1.4rem repeat-y, var(--holes) right top / 1.4rem 1.4rem repeat-y, var(--paper);
  color: var(--ink);
  font: clamp(1.05em, min(3vh, 1.6vw), 1.45em) / 1.65 var(--serif);
  user-select: none;
  -webkit-user-select: none;
}

.line { display: grid; grid-template-columns: 5.4rem 1fr; align-items: baseline; padding: 0.2em 0 }
.line:not(:has(.delayed, .aired)), .unspoken { visibility: hidden }
.speaker { color: var(--faded-ink); font-size: 0.66rem }
.word { white-space: nowrap }
.aired { color: #80745f }

/* Yellow is for the word that the button would cover. So no other has it as a ring, or as it fades. */
button {
  --ring: var(--blue-ink);
  position: relative;
  display: inline-block;
  min-height: 0;
  margin: 0 0.1em;
  padding: 0 0.28em;
  border-radius: 0.2em;
  color: inherit;
  font: inherit;
  font-weight: 700;
  line-height: 1.4;
  opacity: 1;
  touch-action: manipulation;
  transition: none;
}

.aired button { background: #241d160f; cursor: default }
.delayed button { background: #fffdf6; box-shadow: 0 0 0 1px #b3a485, 0 2px 0 1px #b3a485; cursor: pointer }
.delayed button:hover { background: var(--pale-blue); text-decoration: underline }
.delayed button.next { background: #ffd777; box-shadow: 0 0 0 2px var(--ink) }
.delayed button[aria-pressed="true"] { background: var(--red-ink); color: white }
.aired button[aria-pressed="true"] { background: var(--ink); color: #998c76 }

.delayed .circled[aria-pressed="false"]::before {
  content: "";
  position: absolute;
  inset: -0.2em -0.28em;
  border: solid var(--red);
  border-width: 2px 3px 3px 2px;
  border-radius: 50% 42% 55% 45%;
  rotate: -3deg;
}

/* The fuse under a word burns down for as long as it's in the delay. */
.delayed button::after {
  content: "";
  position: absolute;
  inset: auto 0 -3px;
  height: 3px;
  background: #c77b00;
  transform-origin: left;
  animation: burn 7s linear forwards;
}

.paused .delayed button::after { animation-play-state: paused }

@keyframes burn { to { transform: scaleX(0) } }
