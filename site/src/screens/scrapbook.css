h1 { padding-top: 1.2rem; font-size: 1.8rem; text-align: center }

.scrapbook {
  display: grid;
  grid-template-columns: minmax(0, 52rem);
  justify-content: center;
  gap: 2.2rem;
  padding: 1.5rem 0.8rem 4rem;
  background: #081115;
}

.divider { display: flex; flex-wrap: wrap; align-items: center; justify-content: center; gap: 0.8rem }
h2 { flex: 1 0 auto; font: 700 1.8rem var(--serif) }
.pasted { rotate: 0.4deg }
.pasted:nth-child(odd) { rotate: -0.4deg }
.tally { display: flex; margin: 1rem 0; padding: 0.7rem 0; border-block: 2px solid; list-style: none; text-align: center }
li { flex: 1; margin: 0 }
b { display: block; font-size: 1.7em; line-height: 1.1 }
