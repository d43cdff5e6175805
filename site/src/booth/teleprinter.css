.paper {
  --holes: radial-gradient(circle, var(--night) 0.2rem, transparent 0.24rem);
  flex: 1;
  padding: 0.9rem 1.9rem;
  background: var(--holes) left top / 1.4rem 1.4rem repeat-y, var(--holes) right top / 1.4rem 1.4rem repeat-y, var(--paper);
  color: var(--ink);
  font: clamp(1.05em, min(3vh, 1.6vw), 1.45em) / 1.65 var(--serif);
  user-select: none;
  -webkit-user-select: none;
}

.line { display: grid; grid-template-columns: 5.4rem 1fr; align-items: baseline; padding: 0.2em 0 }
.line:not(:has(.delayed, .aired)), .unspoken { visibility: hidden }
.speaker { color: var(--faded-ink); font-size: 0.66rem }
.word { white-space: nowrap }
.aired { color: #80745f }

/* The rest of a word's look is `.boxed` in style.css. With a transition, one that has gone out would
   still be yellow beside the next. */
button {
  position: relative;
  min-height: 0;
  margin: 0 0.1em;
  padding: 0 0.28em;
  opacity: 1;
  touch-action: manipulation;
  transition: none;
}

.delayed .next { box-shadow: 0 0 0 2px var(--ink) }
.delayed .next[aria-pressed="false"] { background: #ffd777 }
.aired button { background: #241d160f; cursor: default }
.aired button[aria-pressed="true"] { background: var(--ink); color: #998c76 }

.delayed .circled[aria-pressed="false"]::before {
  content: "";
  position: absolute;
  inset: -0.2em -0.28em;
  border: solid var(--red);
  border-width: 2px 3px 3px 2px;
  border-radius: 50% 42% 55% 45%;
  rotate: -3deg;
}

/* The fuse under a word burns down for as long as it's in the delay. */
.delayed button::after {
  content: "";
  position: absolute;
  inset: auto 0 -3px;
  height: 3px;
  background: #c77b00;
  transform-origin: left;
  animation: burn 7s linear forwards;
}

.paused .delayed button::after { animation-play-state: paused }

@keyframes burn { to { transform: scaleX(0) } }
