@import "stet/look";
@import "./booth_layouts.css";

@palette { color: #f2b441; gray: warm }

:root {
  --night: #0e1b21;
  --panel: #172b32;
  --edge: #2c4750;
  --cream: #f4ead2;
  --dim: #a3b7b6;
  --amber: #f2b441;
  --red: #d6392b;
  --paper: #f6eeda;
  --ink: #241d16;
  --faded-ink: #736753;
  --red-ink: #b0261a;
  --green-ink: #23683f;
  --blue-ink: #1c569c;
  --pale-blue: #d9e8f8;
  --serif: "Iowan Old Style", "Palatino Linotype", Georgia, "Liberation Serif", serif;
  --font-sans: "Avenir Next", Futura, "Segoe UI", "Liberation Sans", sans-serif;
  --font-heading: var(--serif);
  --font-size: 16px;
}

html { background: var(--night) }
body, main { background: none; color: var(--cream) }
h1, h2, h3, p, ul, ol, dl, dd, figure { margin: 0 }
[tabindex="-1"] { outline: none }

/* Each kind of scandal has a color for the dark booth, and another for paper. */
.theme-romance { --tint: #ff9db8; --ink-tint: #b32155 }
.theme-crime { --tint: #8ec5ff; --ink-tint: #1c569c }
.theme-money { --tint: #a9dd82; --ink-tint: #35691a }
.theme-occult { --tint: #cfaaff; --ink-tint: #6b35b5 }

.eyebrow {
  font: 700 0.72rem/1.4 var(--font-sans);
  letter-spacing: 0.14em;
  text-transform: uppercase;
}

.cameo {
  aspect-ratio: 1;
  padding-top: 0.3rem;
  overflow: hidden;
  border: 4px solid var(--amber);
  border-radius: 50%;
  background: radial-gradient(circle at top, #7fa39b, #3a5d5e);
}

button.primary {
  height: auto;
  padding: 0.8rem 1.7rem;
  border-radius: 2rem;
  background: var(--amber);
  color: var(--ink);
  font-size: 1.05rem;
  font-weight: 700;
}

button.primary:hover { background: #ffcb69 }

/* A word that can be bleeped, on the teleprinter or in the sound check. Yellow is kept for the word
   that the button would cover, so the focus ring and the word under the mouse are blue. */
.boxed { --ring: var(--blue-ink); display: inline-block; border-radius: 0.2em; color: inherit; font: inherit; font-weight: 700; line-height: 1.4 }
.coverable { background: #fffdf6; box-shadow: 0 0 0 1px #b3a485, 0 2px 0 1px #b3a485; cursor: pointer }
.coverable:hover { background: var(--pale-blue); text-decoration: underline }
.coverable[aria-pressed="true"] { background: var(--red-ink); color: white }

/* The newspaper's table and the noticeboard's are printed straight on the paper. */
:is(.clipping, .forecast) :is(div:has(table), table, thead, tr, th, td) { background: none }
:is(.clipping, .forecast) tr { --row-background: transparent }
:is(.clipping, .forecast) :is(th, td) { height: auto; padding-block: 0.35rem; border-color: #241d1630 }
:is(.clipping, .forecast) thead th { color: var(--ink); font-weight: 700 }

/* Their columns go by their words, so that a name wraps before anything is cut off. */
:is(.clipping, .forecast) table { width: 100%; min-width: 0; table-layout: auto }
:is(.clipping, .forecast) :is(th, td) { width: auto; min-width: 0; overflow-wrap: normal }

/* The forecast's cells keep their size, so that nothing moves when a name changes. */
.forecast table { table-layout: fixed; font: clamp(0.8rem, 3.8vw, 1rem) var(--serif) }
.forecast :is(th, td) { padding: 0.2rem }
.forecast tbody :is(th, td) { height: 2.8rem }
.forecast .data-table { margin-inline: 0; padding-inline: 0 }

@media (width > 30rem) {
  .forecast thead th:first-child { width: 33% }
}

@media (prefers-reduced-motion: reduce) {
  *, ::before, ::after { animation: none !important; transition: none !important }
}
