.booth {
  display: grid;
  grid-template: "top top top" auto "studio machine street" 1fr / 14rem minmax(0, 1fr) 16.5rem;
  gap: 0.8rem 1.2rem;
  max-width: 88rem;
  min-height: min(100dvh, 54rem);
  margin: auto;
  padding: 0.8rem 1.2rem;
}

header { grid-area: top; display: flex; align-items: center; gap: 0.3rem }
h1 { flex: 1; margin-left: 0.7rem; font-size: 1.4rem }

.lamp {
  flex: none;
  width: 6rem;
  padding: 0.45rem 0;
  border: 2px solid var(--edge);
  border-radius: 0.4rem;
  color: var(--dim);
  font-size: 0.85rem;
  text-align: center;
}

.lamp.lit { border-color: #ff8d7a; background: var(--red); box-shadow: 0 0 1.6rem #ff4b3599; color: white }

.machine { grid-area: machine; display: flex; flex-direction: column; gap: 0.7rem }

/* The paper's words go by the browser's default font size, even where the rest can't keep up. */
.platen { position: relative; display: flex; flex: 1; font-size: medium }

/* A short laptop window keeps the three columns, and each of them tightens up at this same size. */
@media (width > 62rem) and (max-height: 47.5rem) {
  .booth { row-gap: 0.4rem; padding-block: 0.4rem }
  .lamp { padding: 0.25rem 0 }
  .machine { gap: 0.6rem }
}

@media (max-width: 62rem) {
  .booth {
    grid-template: "top" auto "studio" auto "street" auto "machine" minmax(0, 1fr) / minmax(0, 1fr);
    height: 100dvh;
    gap: 0.45rem;
    padding: 0.4rem 0.5rem 0;
  }

  h1 { margin-left: 0.2rem; font-size: 0.95rem; line-height: 1.1 }
  .lamp { width: 4.6rem; padding: 0.25rem 0; font-size: 0.7rem }
  .machine { gap: 0.45rem }
  .platen { min-height: 10rem; overflow: clip }
}

/* A phone on its side has the button beside the paper. */
@media (max-width: 62rem) and (max-height: 30rem) {
  .machine { flex-direction: row; gap: 1rem }
}

/* Larger type leaves a laptop's window fewer rem, yet from 1024 by 540 pixels everything has to stay
   in sight. So the booth grows only as far as the height allows. A wide one keeps its columns. */
@media (width > 62rem) and (540px <= height < 33.75rem) {
  :global(html):has(.booth) { font-size: calc(100dvh / 33.75) }
  .booth { grid-template-rows: auto minmax(0, 1fr); height: 100dvh }
  .platen { min-height: 0; overflow: clip }
}

/* A narrow one has the desk beside the paper. */
@media (1024px <= width <= 62rem) and (540px <= height <= 44rem) {
  :global(html):has(.booth) { font-size: min(100%, 100dvh / 27) }
  .machine { flex-direction: row; gap: 0.6rem }
}
