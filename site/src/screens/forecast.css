h3 { font: 700 1.25rem/1.2 var(--serif); text-align: center }
.small-print { margin: 0.2rem 0 0.4rem; color: var(--faded-ink); font-size: 0.88rem; font-style: italic; text-align: center; text-wrap: balance }
.who { display: flex; align-items: center; gap: 0.4rem; color: var(--ink-tint); font-weight: 700; line-height: 1.1; white-space: normal }
.face { flex: none; width: 2rem; overflow: hidden; border-radius: 50%; background: var(--tint) }
mark { margin: -0.15em; padding: 0 0.15em; border-radius: 0; background: #fbe596; color: var(--red-ink); font-weight: 700 }
small { display: block; color: var(--faded-ink); font-size: 0.78em; font-style: italic; line-height: 1.1; white-space: normal }
.effect { margin-top: 0.5rem; font-size: 0.92rem; font-weight: 700; text-align: center }

@media (max-width: 30rem) {
  .face { display: none }
}
