/* Every arrangement of the booth. The sheets in src/booth/ draw it for a large window, with the
   studio, the machine and the street in three columns. Each block here changes that for some other
   windows, and where two apply, the later one wins. test/support/sight.mjs reads the sizes from here.

   In a media query, a rem is the browser's default font size. That's usually 16 pixels, and the
   sizes in brackets assume so. But a player may have set up to 24, which leaves a window fewer rem.

   Those sheets come after this one in the page. So each selector here also names something round its
   element, in order to outrank them. The title's sound check has the listeners' cards too, so it
   follows the rules for `.listener`, but not those for `.street`. */

/* Columns: wide enough for all three (over 992 pixels). The studio's column mustn't make the page
   taller, so its portraits shrink to the room that's left. */
@media (width > 62rem) {
  .booth .studio { contain: size }
  .studio .glass { grid-template-rows: minmax(0, 1fr) }
  .studio figure { display: flex; flex-direction: column }
}

/* Tight columns: a laptop's window that's too short for the columns at full size (760 pixels or
   less). Each of them tightens up, so that all three fit in a height of 540. */
@media (width > 62rem) and (height <= 47.5rem) {
  main .booth { row-gap: 0.4rem; padding-block: 0.4rem }
  .booth .lamp { padding: 0.25rem 0 }

  .booth .studio { gap: 0.8rem }
  .studio .glass { padding-top: 0.3rem }
  .studio .allowance { gap: 0.25rem; padding: 0.5rem 0.8rem }
  .allowance small { font-size: 0.8rem; line-height: 1.2 }

  .booth .machine { gap: 0.6rem }
  .booth .paper { padding: 0.4rem 1.6rem; line-height: 1.55 }
  .paper .line { grid-template-columns: 4.8rem 1fr; padding: 0.1em 0 }

  .desk .monitor { padding: 0.3rem 0.8rem }
  .monitor p { font-size: 1.1rem; line-height: 1.2 }
  .desk .bleep { width: 5.6rem; height: 5.6rem }
  .bleep b { font-size: 1.1rem }
  .bleep small { font-size: 0.72rem }

  .booth .street { gap: 0.35rem }
  main .listener { grid-template-columns: 4.2rem minmax(0, 1fr); padding: 0.2rem 0.5rem }
  .listener .about { gap: 0.1rem }
  .listener h2 { font-size: 1rem; line-height: 1.1 }
  .listener small { line-height: 1.15 }
  .listener .mind { min-height: 0 }
  .listener .thought { padding: 0.1rem 0.5rem; border-radius: 0.7rem; font-size: 0.92rem; line-height: 1.1 }
}

/* Small note: the guest's note shrinks a little later than the columns tighten (at 736 pixels).
   Until then the portraits above it give up enough room, so its secrets can stay at full size. */
@media (height <= 46rem) {
  .booth .pinned { font-size: 0.85rem }
  .pinned .stamp { border-width: 1px; font-size: 0.58rem }
}

/* Stack: too narrow for columns (992 pixels or less). The note and the listeners become strips above
   the machine, and the booth is just as tall as the window, so that the button stays in reach. */
@media (width <= 62rem) {
  main .booth {
    grid-template: "top" auto "studio" auto "street" auto "machine" minmax(0, 1fr) / minmax(0, 1fr);
    height: 100dvh;
    gap: 0.45rem;
    padding: 0.4rem 0.5rem 0;
  }

  .booth h1 { margin-left: 0.2rem; font-size: 0.95rem; line-height: 1.1 }
  .booth .lamp { width: 4.6rem; padding: 0.25rem 0; font-size: 0.7rem }

  .booth .studio { gap: 0.3rem }
  .studio .glass, .allowance small { display: none }
  .studio .allowance { display: flex; align-items: center; padding: 0.15rem 0.6rem }
  .bulbs i { height: 0.5rem }

  .booth .pinned { padding: 0.3em 0.6em; font-size: 0.8rem; rotate: none }
  .booth .pinned::before, .pinned p { display: none }
  .pinned ul { display: flex; flex-wrap: wrap; gap: 0 1.8em }
  .pinned .stamp { border-width: 1px; font-size: 0.58rem }

  .booth .machine { gap: 0.45rem }
  .booth .platen { min-height: 10rem; overflow: clip }
  .booth .caller { inset: auto 2% 0.4rem; grid-template-columns: 3.6em 1fr; padding: 0.3em 0.6em }

  .booth .desk { gap: 0.9rem; padding: 0.5rem 0.5rem 0.6rem 0 }
  .desk .monitor { padding: 0.3rem 0.6rem }
  .monitor p { font-size: 0.92rem; line-height: 1.15 }
  .desk .bleep { width: 4.8rem; height: 4.8rem }
  .bleep b { font-size: 0.95rem }
  .bleep small { font-size: 0.62rem }

  .booth .street { grid-template-columns: repeat(4, minmax(0, 1fr)); gap: 0.3rem }
  main .listener { grid-template: auto 1fr / minmax(0, 1fr); gap: 0.1rem; padding: 0.2rem; text-align: center }
  .listener .window { width: 2.7rem; margin: auto; padding-top: 0.1rem; border-width: 1px 1px 3px }
  .listener .about { gap: 0 }
  .listener h2 { font-size: 0.78rem }
  .listener small, .listener .thought::before { display: none }
  .listener .mind { place-items: center; height: 2.2rem; min-height: 0; flex: none }
  .listener .thought { padding: 0.15rem 0.3rem; border-radius: 0.5rem; font-size: 0.76rem }
}

/* Upright phone: a stack with no width to spare (640 pixels or less). The paper loses its margins,
   and each speaker's name runs into their line. */
@media (width <= 40rem) {
  .tape p { top: 4% }
  .booth .paper { padding: 0.4rem 0.7rem; background: var(--paper); font-size: 1.05rem }
  .paper .line { display: block; padding: 0.1em 0 }
  .paper .speaker { margin-right: 0.5em; font-size: 0.58rem }
}

/* Sideways phone: a stack with no height to spare (480 pixels or less). The button moves beside the
   paper, and the monitor and the listeners' faces are left out. */
@media (width <= 62rem) and (height <= 30rem) {
  .booth .machine { flex-direction: row; gap: 1rem }
  .desk .monitor, .listener .window { display: none }
  .listener .mind { height: 1.3rem }
}

/* No tape: both short and narrow (up to 1264 by 608 pixels). The lines wrap, and need its room. */
@media (width <= 79rem) and (height <= 38rem) {
  .booth .tape { display: none }
}

/* The next two keep README.md's promise that everything is in sight from 1024 by 540 pixels, even
   with larger type. They mix pixels and rem, so that no window has either at a font size of 16. */

/* Large-type columns: wide enough for columns, but shorter than the tight ones were made for. That's
   33.75rem, or 540 pixels at 16 to the rem. So the booth's rem shrinks until that many fit. */
@media (width > 62rem) and (540px <= height < 33.75rem) {
  html:has(.booth) { font-size: calc(100dvh / 33.75) }
  main .booth { grid-template-rows: auto minmax(0, 1fr); height: 100dvh }
  .booth .platen { min-height: 0; overflow: clip }
  .booth .tape { display: none }
}

/* Large-type stack: a laptop's window that's too narrow for columns, as 1024 pixels is from a font
   size of 17. A short one has no room for the desk under the paper, so the desk moves beside it. This
   lasts up to 44rem, where the plain stack has room to spare. It's made for a height of 27rem, or 540
   pixels at 20 to the rem, so the booth's rem shrinks until that many fit.

   Such a window may count as a sideways phone too, so the monitor and a thought's second line are
   put back. `.street .mind` gives that line to the booth's listeners, and not the sound check's. */
@media (1024px <= width <= 62rem) and (540px <= height <= 44rem) {
  html:has(.booth) { font-size: min(100%, 100dvh / 27) }
  .booth .machine { flex-direction: row; gap: 0.6rem }
  .booth .tape { display: none }
  .booth .desk { flex: 0 0 14rem; flex-direction: column; padding: 0 0 0.8rem }
  .desk .monitor { display: block }
  .street .mind { height: 2.2rem }
}

/* Rolling paper: a whole part of the interview may not fit, in a stack (up to 864 pixels high) or in
   large-type columns. So each line rolls away once it has gone out. */
@media (width <= 62rem) and (height <= 54rem), (width > 62rem) and (540px <= height < 33.75rem) {
  .paper .line { max-height: 7em; transition: max-height 0.9s linear, padding 0.9s, opacity 0.6s }
  .paper .line:not(:has(.delayed, .unspoken)) { max-height: 0; padding: 0; opacity: 0; pointer-events: none }
}
