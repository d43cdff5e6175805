// Each speaker's hair and clothes, as shapes cut out of colored paper, in a square of 100 by 100.
import ../show/broadcast { Voice }

pub data Cutout { path: Text, color: Literal }

pub data Costume {
  skin: Literal,
  coat: Literal,
  behind: List<Cutout> = [],
  over: List<Cutout> = [],
  has_glasses: Bool = false,
}

fn cut(color: Literal, path: Str) -> Cutout { Cutout { path, color } }

pub fn costume_of(who: Voice) -> Costume {
  match who {
    :studio(:desmond) => desmond
    :studio(:gus) => gus
    :studio(:otto) => otto
    :studio(:marigold) => marigold
    :studio(:bess) => bess
    :studio(:tilly) => tilly
    :studio(_) => panic("only the host and his guests come to the studio")
    :phone(:pym) => pym
    :phone(:hobb) => hobb
    :phone(:farthing) => farthing
    :phone(:crake) => crake
  }
}

const desmond = Costume {
  skin: "#eab991",
  coat: "#8c2f39",
  over: [
    cut("#55656b", "M21 48c-2-46 60-46 58 0h-4c2-41-52-41-50 0z"),
    cut("#33221a", "M27 46q-3-26 22-26 14-8 25-2 1 5-3 8 5 8 2 20l-5-12q-18 3-32-3z"),
    cut("#1e272b", "M28 42q-11 0-11 11t11 11zM72 42q11 0 11 11t-11 11z"),
    cut("#33221a", "M39 64q5-6 11-3 6-3 11 3z"),
    cut("#f2b441", "M39 80l22 11V80L39 91z"),
  ],
}

const gus = Costume {
  skin: "#f3c3a1",
  coat: "#dcd5c3",
  over: [
    cut("#fffaf0", "M29 34V22C12 16 26-1 38 6q12-10 24 0c12-7 26 10 9 16v12z"),
    cut("#dcd5c3", "M29 29h42v6H29z"),
    cut("#b4592a", "M50 60q-8-3-13 2-3 1-5-2 3 10 18 4 15 6 18-4-2 3-5 2-5-5-13-2z"),
    cut("#d6392b", "M35 77q15 8 30 0L50 93z"),
  ],
}

const otto = Costume {
  skin: "#d9a077",
  coat: "#e3ac25",
  over: [
    cut("#e8e6df", "M27 54q8 12 23 6 15 6 23-6 2 32-23 36-25-4-23-36z"),
    cut("#22406b", "M26 35q0-23 24-23t24 23z"),
    cut("#33599a", "M24 28q26-6 52 0v9q-26-6-52 0z"),
  ],
}

const marigold = Costume {
  skin: "#b87c54",
  coat: "#3f8468",
  has_glasses: true,
  behind: [
    cut("#2b1b17", "M50 26a12 11 0 1 1 .1 0zM23 58c-9-52 63-52 54 0z"),
    cut("#f2b441", "M30 18l40-12 1 3-40 12z"),
  ],
  over: [cut("#2b1b17", "M26 48q0-26 24-26t24 26q-6-14-24-18-18 4-24 18z")],
}

const bess = Costume {
  skin: "#e8ae88",
  coat: "#6b4630",
  behind: [cut("#b8431f", "M24 40q-12 20-5 44 12-6 13-22h36q1 16 13 22 7-24-5-44z")],
  over: [
    cut("#b8431f", "M24 48q-2-30 26-30t26 30l-8-13H32z"),
    cut("#3a3632", "M26 27h48v5H26zM40 36a8 8 0 1 1 .1 0zM60 36a8 8 0 1 1 .1 0z"),
    cut("#8fd6d0", "M40 33a5 5 0 1 1 .1 0zM60 33a5 5 0 1 1 .1 0z"),
    cut("#241d1644", "M58 60l11-5 1 4-10 5z"),
  ],
}

const tilly = Costume {
  skin: "#cf9468",
  coat: "#2c4a86",
  behind: [cut("#3d2417", "M26 30q-13 22-7 38 10 9 31 4 21 5 31-4 6-16-7-38z")],
  over: [
    cut("#2c4a86", "M27 32l-5-13q28-16 56 0l-5 13z"),
    cut("#d6392b", "M25 26h50l-2 6H27z"),
    cut("#16233f", "M26 32h48q-24 9-48 0z"),
    cut("#f2b441", "M44 16h12v8H44z"),
  ],
}

const pym = Costume {
  skin: "#f5cdb2",
  coat: "#d8668b",
  behind: [cut("#b9a3c9", "M26 62q-16-8-7-20-5-16 9-19 7-14 22-8 15-6 22 8 14 3 9 19 9 12-7 20z")],
  over: [
    cut("#b9a3c9", "M27 42q1-21 23-21t23 21q-23-18-46 0z"),
    cut("#e8527f", "M24 28l11-8 5 7-11 8zM43 16h14v9H43zM76 28l-11-8-5 7 11 8z"),
    cut("white", "M25 65a3 3 0 1 1 .1 0zM75 65a3 3 0 1 1 .1 0z"),
  ],
}

const hobb = Costume {
  skin: "#e9a888",
  coat: "#1d3057",
  over: [
    cut("#1d3057", "M21 38l6-6Q27 3 50 3t23 29l6 6q-29-6-58 0z"),
    cut("#dfe6ea", "M50 11l3 6 6 1-4 5 1 6-6-3-6 3 1-6-4-5 6-1z"),
    cut("#6d6259", "M33 70q3-13 17-10 14-3 17 10-8-6-17-5-9-1-17 5z"),
  ],
}

const farthing = Costume {
  skin: "#a9714b",
  coat: "#47523a",
  has_glasses: true,
  behind: [cut("#d9d6cf", "M28 52q-14-12 0-20h44q14 8 0 20z")],
  over: [
    cut("#3f9457", "M31 28q19-5 38 0l9 10q-28-7-56 0z"),
    cut("#7b2b25", "M46 81h8l-2 4 3 15H45l3-15z"),
  ],
}

const crake = Costume {
  skin: "#e3c4a5",
  coat: "#3b2a57",
  behind: [
    cut("#6d45a3", "M50 12q36 8 31 50-5 17-24 20l7 14-14-9-14 9 7-14q-19-3-24-20-5-42 31-50z"),
  ],
  over: [
    cut("#ecebe8", "M26 52q-1-29 24-29t24 29q-4-18-24-22-20 4-24 22z"),
    cut("#f2b441", "M24 58a6 6 0 1 0 6 9 6 6 0 0 1-6-9zM76 58a6 6 0 1 1-6 9 6 6 0 0 0 6-9z"),
  ],
}
