.tape { position: relative; border-radius: 0.8rem; background: linear-gradient(#26434c, var(--panel)) }
svg { display: block; width: 100%; height: auto }
p { position: absolute; inset: 9% 14.8% auto; display: flex; justify-content: space-between }
span { display: flex; align-items: center; gap: 0.3rem }
.tick { fill: var(--dim); font-size: 10px; text-anchor: middle }
.quiet { fill: #93714e }
.loud { fill: var(--cream) }
.covered { fill: #ff5140 }

@media (max-width: 40rem) {
  p { top: 4%; font-size: 0.55rem }
}

/* In a window that's both short and narrow, the lines wrap and need the room. So they do with larger
   type in a laptop's window. */
@media (max-width: 79rem) and (max-height: 38rem),
  (width > 62rem) and (540px <= height < 33.75rem),
  (1024px <= width <= 62rem) and (540px <= height <= 44rem) {
  .tape { display: none }
}
