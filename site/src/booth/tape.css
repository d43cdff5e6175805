.tape { position: relative; border-radius: 0.8rem; background: linear-gradient(#26434c, var(--panel)) }
svg { display: block; width: 100%; height: auto }
p { position: absolute; inset: 9% 14.8% auto; display: flex; justify-content: space-between }
span { display: flex; align-items: center; gap: 0.3rem }
.tick { fill: var(--dim); font-size: 10px; text-anchor: middle }
.quiet { fill: #93714e }
.loud { fill: var(--cream) }
.covered { fill: #ff5140 }
