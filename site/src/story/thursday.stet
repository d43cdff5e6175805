import ./episode { Detour, Episode, Part, Secret }

pub const thursday = Episode {
  day: "Thursday",
  title: "Hammer and Tongs",
  guest: :bess,
  setting: "The mayor has sworn in public to sack whoever took Agnes. The blacksmith knows "
    + "something about the mayor, and has been shouting over an anvil for too long to start "
    + "whispering now.",
  secrets: [
    Secret {
      hint: "The thing I’m mending, or any part of it",
      label: "bell",
      words: ["bell", "clapper"],
    },
    Secret { hint: "Who’s paying me", label: "Pemberton", words: ["Pemberton"] },
    Secret { hint: "Who broke it", label: "Tilly", words: ["Tilly"] },
  ],
  warning: "I can’t abide talk of ghosts. Get Nan Crake going and I’ll set her straight, names "
    + "and all.",
  allowance: 14,
  parts: [
    Part {
      question: "Bess, the whole town has heard you ing:ham-mer-ing.",
      answer: [
        "What I charge for an hour on my noun:an-vil is my own business.",
        "I get it good and adj:hot, and I verb:whack it till the sparks fly.",
        "I was up all night with the noun:bell#1, and she’s coming along nicely.",
      ],
    },
    Part {
      question: "Who is your adj:se-cret customer?",
      answer: [
        "Somebody leaves me plural:bank-notes behind the place:sta-bles.",
        "It’s name:Pem-ber-ton#2 in a false beard, still wearing the noun:chain#clue.",
        "The old softy past:pat-ted the noun:clap-per#1 and started ing:sob-bing.",
        "Then name:Pem-ber-ton#2 paid up and went off to make plural:speech-es#clue.",
      ],
    },
    Part {
      question: "Will the noun:job be done by Saturday?",
      answer: [
        "We can move the noun:bell#1 after dark, if name:Bar-na-by lends a hand.",
        "And nobody should blame name:Til-ly#3, who only past:pol-ished it.",
        "Though name:Til-ly#3 did stand on the noun:bi-cy-cle#clue to reach.",
      ],
    },
  ],
  romance: Detour {
    question: "Do sparks fly with anyone, Bess?",
    retort: "I past:wres-tled name:Finch once, and I still get roses.",
  },
  crime: Detour {
    question: "Do you make keys for burglars, Bess?",
    retort: "I make plural:hing-es, and what folk verb:o-pen is up to them.",
  },
  money: Detour {
    question: "Is it true that you forge things, Bess?",
    retort: "All day long, mostly plural:pok-ers, and name:Win-i-fred buys the lot.",
  },
  occult: Detour {
    question: "What is that unearthly moaning, Bess?",
    retort: "That’s no ghost, that’s name:Til-ly#3 testing the noun:bell#1!",
  },
  thanks: "Your button has stopped squeaking, and there’s a lucky horseshoe over the door.",
}
