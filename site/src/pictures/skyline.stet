// Much Muttering by night, with its bell tower and its radio mast.

const ground = 260

pub view Skyline(has_bell: Bool) {
  <svg
    viewBox="0 0 1600 260"
    preserveAspectRatio="xMidYMax slice"
    role="img"
    aria-label={
      if has_bell {
        "The town, with its bell back in the tower"
      } else {
        "The town, with an empty bell tower"
      }
    }
  >
    <path d="M0 190q200-70 430-20t420-10 400 0 350-10v110H0z" fill="#16323a"/>
    <circle cx="800" cy="96" r="72" fill="#f4ead2"/>
    <Mast/>
    for number in 0..25 {
      <House number={number}/>
    }
    <Tower has_bell={has_bell}/>
  </svg>
}

// The remainders scatter the heights and the lit windows.
view House(number: Int) {
  x = number * 65
  eaves = ground - 44 - number * 37 % 5 * 9

  <path d="M{x} {ground}V{eaves}l31-24 12 9v-13h9v20l11 8V{ground}z" fill="#081115"/>
  for pane in 0..4 {
    if (number * 7 + pane * 3) % 5 > 2 { continue }
    <rect
      x={x + 14 + pane % 2 * 24}
      y={eaves + 5 + pane / 2 * 20}
      width="10"
      height="13"
      fill="#f2b441"
    />
  }
}

view Tower(has_bell: Bool) {
  <path
    d="M764 260V66h-7l43-58 43 58h-7v194zM778 130h44V96a22 22 0 0 0-44 0z"
    fill="#081115"
    fill-rule="evenodd"
  />
  <circle cx="800" cy="166" r="17" fill="#f2b441"/>
  <path d="M800 153v13h-9M800 72v17" fill="none" stroke="#081115" stroke-width="2.5"/>
  if has_bell {
    <path
      class="bell"
      d="M783 118q6-6 6-18a11 13 0 0 1 22 0q0 12 6 18h-13a4 5 0 0 1-8 0z"
      fill="#a86a0c"
    />
  }
}

view Mast() {
  <g transform="translate(1230 74)" fill="none" stroke-width="2.5">
    <path d="M-22 140L0 0l22 140M-5 34l15 26-24 28 32 28M5 34l-15 26 24 28-32 28" stroke="#081115"/>
    for wave in 1..=3 {
      <circle
        class="wave"
        r={wave * 15}
        stroke="#f2b441"
        opacity={0.7 - 0.18 * F64(wave)}
        style.animation-delay="{wave * 250}ms"
      />
    }
    <circle r="5" fill="#ff5140"/>
  </g>
}
