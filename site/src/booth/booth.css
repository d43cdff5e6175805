/* The sheets in this folder are for a large window. site/booth_layouts.css has every other. */
.booth {
  display: grid;
  grid-template: "top top top" auto "studio machine street" 1fr / 14rem minmax(0, 1fr) 16.5rem;
  gap: 0.8rem 1.2rem;
  max-width: 88rem;
  min-height: min(100dvh, 54rem);
  margin: auto;
  padding: 0.8rem 1.2rem;
}

header { grid-area: top; display: flex; align-items: center; gap: 0.3rem }
h1 { flex: 1; margin-left: 0.7rem; font-size: 1.4rem }

.lamp {
  flex: none;
  width: 6rem;
  padding: 0.45rem 0;
  border: 2px solid var(--edge);
  border-radius: 0.4rem;
  color: var(--dim);
  font-size: 0.85rem;
  text-align: center;
}

.lamp.lit { border-color: #ff8d7a; background: var(--red); box-shadow: 0 0 1.6rem #ff4b3599; color: white }

.machine { grid-area: machine; display: flex; flex-direction: column; gap: 0.7rem }

/* The paper's words go by the browser's default font size, even where the rest can't keep up. */
.platen { position: relative; display: flex; flex: 1; font-size: medium }
