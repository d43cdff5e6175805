import ./episode { Detour, Episode, Part, Secret }

pub const friday = Episode {
  day: "Friday",
  title: "Special Delivery",
  guest: :tilly,
  setting: "Agnes comes home tonight, and Desmond has booked the one person who calls at every "
    + "door in town. Tilly has heard all of this week’s rumors on her round. She hasn’t "
    + "been sleeping.",
  secrets: [
    Secret {
      hint: "Anyone who helped me",
      label: "Gus, Otto and Bess",
      words: ["Gus", "Otto", "Bess"],
    },
    Secret { hint: "Where we’re meeting tonight", label: "jetty", words: ["jetty"] },
  ],
  warning: "Keep him off crime. And if I start to say what I did… I don’t know. You decide.",
  allowance: 14,
  parts: [
    Part {
      question: "Tilly, you call at every door. What have you past:no-ticed?",
      answer: [
        "The whole town has been ing:whis-per-ing since Monday.",
        "But name:Gus#1 has been so adj:loy-al, under all those plural:crumbs#clue.",
        "And name:Ot-to#1 past:rowed me there and back, and took no fare.",
      ],
    },
    Part {
      question: "Will we hear the noun:bell tomorrow?",
      answer: [
        "Just keep away from the place:jet-ty#2 at midnight.",
        "name:Bess#1 is bringing the noun:an-vil#clue and six strong plural:neph-ews.",
        "We only go to the place:jet-ty#2 for some moonlight ing:pad-dling.",
      ],
    },
    Part {
      question: "We have one minute left. Is there anything else?",
      answer: [
        "Oh, stop. I have heard what this town is saying about my plural:friends.",
        "You at the button, you have been lovely. But let this one through.",
        "It was me. I past:cracked#confession the noun:bell#confession.",
        "There. I have never felt so adj:peace-ful in my life.",
      ],
    },
  ],
  romance: Detour {
    question: "Do you read our love letters, Tilly?",
    retort: "Never, though name:Cris-pin does get some very adj:fra-grant ones.",
  },
  crime: Detour {
    question: "Is there a gang, Tilly?",
    retort: "A gang! It’s only name:Gus#1 and name:Ot-to#1 and some plural:sand-wich-es!",
  },
  money: Detour {
    question: "Is there money in those packets, Tilly?",
    retort: "Mostly plural:cou-pons. Oh, and name:Des-mond, your noun:tou-pee has come.",
  },
  occult: Detour {
    question: "Why do dogs howl at you, Tilly?",
    retort: "They can smell the plural:sau-sag-es that I keep in my noun:hat.",
  },
  thanks: "A postcard comes, with no stamp. It says, “I owe you seven seconds.”",
}
