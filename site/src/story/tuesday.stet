import ./episode { Detour, Episode, Part, Secret }

pub const tuesday = Episode {
  day: "Tuesday",
  title: "Low in the Water",
  guest: :otto,
  setting: "A bell can’t swim, so somebody must have rowed her. The ferryman has practiced "
    + "saying nothing all afternoon, and can now keep it up for nearly four seconds.",
  secrets: [
    Secret { hint: "Who my passenger was", label: "Tilly", words: ["Tilly"] },
    Secret { hint: "What the real cargo was", label: "bell", words: ["bell"] },
    Secret { hint: "Where we took it", label: "lighthouse", words: ["lighthouse"] },
  ],
  warning: "I’m a rotten liar. If the sergeant rings and it turns to crime, I’ll go to pieces.",
  allowance: 11,
  parts: [
    Part {
      question: "Otto, your noun:fer-ry was seen out at midnight. Why?",
      answer: [
        "I often go ing:fish-ing at night, when the moon is right.",
        "It soothes my plural:nerves, and name:Finch says it’s good for my heart.",
        "I certainly went nowhere near the place:light-house#3 with any crates.",
      ],
    },
    Part {
      question: "They say that you sat very adj:low in the water.",
      answer: [
        "Look, all I was paid to carry was plural:kip-pers.",
        "And the noun:bell#2, of course, kept warm under my best noun:blan-ket.",
        "name:Til-ly#1 past:held it the whole way, sitting on the plural:par-cels#clue.",
      ],
    },
    Part {
      question: "Is it a lonely life, out in the place:har-bor?",
      answer: [
        "The sea is adj:kind, Desmond, if you treat her adverb:gent-ly.",
        "Sometimes name:Mar-i-gold waves, and my heart goes all adj:wob-bly.",
        "But you try rolling the noun:bell#2 up to the place:light-house#3 in a fog.",
      ],
    },
  ],
  romance: Detour {
    question: "Was it a moonlight cruise for two, Otto?",
    retort: "I have not past:court-ed anybody since I lost my noun:ban-jo.",
  },
  crime: Detour {
    question: "Are you a smuggler, Otto?",
    retort: "One noun:bell#2, to one place:light-house#3, is hardly smuggling!",
  },
  money: Detour {
    question: "Do you declare all your fares, Otto?",
    retort: "Every penny goes in my noun:tea-pot, and I spend it on plural:socks.",
  },
  occult: Detour {
    question: "What is out there in the fog, Otto?",
    retort: "Only plural:seals, and they were ing:sing-ing before I got there.",
  },
  thanks: "Someone has left you a kipper, and a ferry ticket that never runs out.",
}
