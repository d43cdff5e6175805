svg { display: block; width: 100%; height: max(9rem, 16.25vw); background: linear-gradient(transparent, #2a5660) }
.wave { animation: pulse 2s infinite }
.bell { transform-origin: 800px 84px; animation: swing 1.4s ease-in-out infinite alternate }

@keyframes pulse { 50% { opacity: 0 } }
@keyframes swing { from { rotate: -16deg } to { rotate: 16deg } }
