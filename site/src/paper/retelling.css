strong { color: var(--ink-tint); font-weight: 700; letter-spacing: 0.02em; text-transform: uppercase }
