.shadow { min-width: 0; filter: drop-shadow(0 0.5rem 0.7rem #0009) }

.clipping {
  --inset: clamp(0.9rem, 3vw, 2rem);
  padding: 1.4rem var(--inset) 1.8rem;
  background: radial-gradient(ellipse at center, var(--paper) 55%, #e7d9b8);
  color: var(--ink);
  font: clamp(0.92rem, 2.6vw, 1.05rem) / 1.4 var(--serif);

  /* The top and the bottom were cut with pinking shears. */
  mask:
    conic-gradient(from 135deg at top, black 90deg, transparent 0) top / 12px 6px repeat-x,
    linear-gradient(black, black) center / 100% calc(100% - 10px) no-repeat,
    conic-gradient(from -45deg at bottom, black 90deg, transparent 0) bottom / 12px 6px repeat-x;
}

.masthead { padding-bottom: 0.3rem; border-bottom: 4px double; font-size: 1.45rem; font-style: italic; font-weight: 700; text-align: center }

.headline {
  margin: 0.9rem 0 0.5rem;
  font: 700 clamp(2rem, 5vw, 3rem) / 1 "Avenir Next Condensed", "Arial Narrow", "Liberation Sans Narrow", sans-serif-condensed, sans-serif;
  text-align: center;
  text-transform: uppercase;
  text-wrap: balance;
}

.standfirst { font-size: 1.1em; font-style: italic; text-align: center; text-wrap: balance }
.pair { display: grid; grid-template-columns: 1fr 1fr; gap: var(--inset) }
.pair, .slip, .call { padding: 0.55rem 0; border-bottom: 1px solid #241d1630 }
.headings { margin-top: 1rem; padding: 0.3rem 0; border-bottom: 2px solid }
h3 { font: inherit; letter-spacing: inherit }
.notice { margin-top: 0.9rem; padding: 0.6rem 0.9rem; border: 1px solid; text-align: center; text-wrap: balance }
.notice h3 { margin-bottom: 0.15rem; font: 700 0.72rem/1.4 var(--font-sans); letter-spacing: 0.14em }
.ruin { border-width: 4px }
.ruin h3 { color: var(--red-ink) }
mark { padding: 0 0.25em; border-radius: 0; background: var(--ink); color: var(--paper) }
u { color: var(--red-ink); font-weight: 700 }
cite { color: var(--faded-ink); font-size: 0.85em; white-space: nowrap }
details { margin-top: 0.8rem; padding: 0; border: 0 }
summary { color: var(--faded-ink); font-size: 0.9em; cursor: pointer }
.as-aired { margin-top: 0.3rem }
