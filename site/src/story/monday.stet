import ./episode { Detour, Episode, Part, Secret }

pub const monday = Episode {
  day: "Monday",
  title: "The Empty Tower",
  guest: :gus,
  setting: "Old Agnes, the town bell, has vanished, and you know why. Your friend Tilly, the "
    + "postwoman, cracked her, and is having her mended in secret by Saturday. Tonight’s "
    + "guest saw everything, and has never had a thought without saying it.",
  secrets: [
    Secret { hint: "Who I saw at the tower", label: "Tilly", words: ["Tilly"] },
    Secret { hint: "What I lent her", label: "wheelbarrow", words: ["wheelbarrow"] },
  ],
  warning: "Bleeping a name is no good if they hear what she carries. And don’t let him get onto "
    + "money.",
  allowance: 10,
  parts: [
    Part {
      question: "Good evening! Our noun:bell has vanished. Gus, what did you see?",
      answer: [
        "Well, I was ing:bak-ing in my place:kitch-en, as I do every night.",
        "I had just past:glazed the plural:buns for the vicar.",
        "Then I saw name:Til-ly#1 creep out of the place:tow-er in the dark.",
      ],
    },
    Part {
      question: "And did you speak to this adj:shad-ow-y figure?",
      answer: [
        "Anyway, the poor thing looked so adj:wor-ried in the fog.",
        "So I said, take my noun:wheel-bar-row#2, dear, and bring it back adj:clean.",
        "You can always tell name:Til-ly#1 by the noun:post-bag#clue.",
      ],
    },
    Part {
      question: "Have you a message for our adj:anx-ious listeners?",
      answer: [
        "I just want to say that I verb:knead all my plural:loaves by hand.",
        "Ask name:Maud, who pays me for it every morning.",
        "And name:Til-ly#1, I need the noun:wheel-bar-row#2 back by midnight.",
      ],
    },
  ],
  romance: Detour {
    question: "Is there somebody special, Gus?",
    retort: "Only my noun:ov-en, and I keep her adj:warm till dawn.",
  },
  crime: Detour {
    question: "Are you known to the police, Gus?",
    retort: "I once past:dropped the sergeant’s noun:tri-fle, but nothing was proved.",
  },
  money: Detour {
    question: "Did money change hands, Gus?",
    retort: "Money! I would never charge name:Til-ly#1 for my noun:wheel-bar-row#2!",
  },
  occult: Detour {
    question: "Do you dabble in the black arts, Gus?",
    retort: "I do talk to my plural:crum-pets, but only until they rise.",
  },
  thanks: "There’s a bag of warm buns on your desk, with no note.",
}
