.ruined { display: inline-block; padding: 0 0.3em; border: 2px solid; color: var(--red-ink); font-size: 0.62rem; rotate: -3deg }
