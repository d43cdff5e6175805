.title { display: grid; grid-template: 1fr auto / minmax(0, 1fr); min-height: 100dvh }
.corner { position: absolute; top: 0.7rem; right: 0.7rem }
.middle { display: grid; align-content: center; gap: 1.3rem; width: min(72rem, 100%); margin: auto; padding: 1.8rem 0.7rem 0.6rem }
hgroup { display: grid; gap: 0.7rem; text-align: center }
.eyebrow { color: var(--amber) }
h1 { font-size: clamp(2.6rem, 6vw, 4.6rem); line-height: 1.15 }
h1 i { font-weight: 400 }
h1 span { display: inline-block; padding: 0 0.2em 0.05em; border-radius: 0.1em; background: var(--red); color: white; rotate: -2deg }
.pitch { color: var(--dim); font: 1.25rem/1.3 var(--serif) }
.news { color: var(--amber); text-align: center }
.choices { display: flex; flex-wrap: wrap; align-items: center; justify-content: center; gap: 0.8rem }
