.portrait { display: block; width: 100%; height: auto }
.head { transform-origin: 50px 80px; transition: transform 0.2s }
.shocked .head { transform: rotate(-4deg) }
.talking .head { animation: nod 0.55s ease-in-out infinite alternate }
.talking .mouth { transform-origin: 50px 67px; animation: chatter 0.12s infinite alternate }

@keyframes nod { from { transform: rotate(-2.5deg) } to { transform: rotate(2.5deg) } }
@keyframes chatter { to { transform: scale(1.15, 0.25) } }
