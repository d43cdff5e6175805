import ./episode { Detour, Episode, Part, Secret }

pub const wednesday = Episode {
  day: "Wednesday",
  title: "Overdue",
  guest: :marigold,
  setting: "Whoever is mending Agnes had to look up how. The librarian is the soul of "
    + "discretion, provided that nobody asks her anything.",
  secrets: [
    Secret { hint: "Who borrowed the book", label: "Bess", words: ["Bess"] },
    Secret { hint: "What the book teaches", label: "welding", words: ["welding"] },
    Secret { hint: "Who my poems are about", label: "Otto", words: ["Otto"] },
  ],
  warning: "People are known by the tools of their trade. And if he asks about romance, I shall "
    + "simply die.",
  allowance: 13,
  parts: [
    Part {
      question: "Marigold, I hear that one adj:rare book has left your place:li-brar-y.",
      answer: [
        "I never discuss what name:Cris-pin does in the locked place:stacks after dark.",
        "Besides, it is only a beginner’s guide to ing:weld-ing#2.",
        "And dear name:Bess#1 always returns my plural:books so adverb:prompt-ly.",
      ],
    },
    Part {
      question: "What do you do when the plural:doors are locked?",
      answer: [
        "At midnight I light the candles, feed the cat and verb:dust the plural:at-las-es.",
        "Sometimes I write plural:po-ems about name:Ot-to#3.",
        "Nobody handles the plural:oars#clue as adverb:ten-der-ly as name:Ot-to#3.",
      ],
    },
    Part {
      question: "And has the noun:book been returned?",
      answer: [
        "The book came back slightly adj:scorched, so there will be fines.",
        "name:Bess#1 had marked the page with two plural:horse-shoes#clue.",
        "I do think that ing:weld-ing#2 should be done outdoors, with gloves.",
      ],
    },
  ],
  romance: Detour {
    question: "Is there a man in your life, Marigold?",
    retort: "Certainly not, and name:Ot-to#3 has never even noticed my noun:hair-cut.",
  },
  crime: Detour {
    question: "Is the library a front, Marigold?",
    retort: "We have past:scold-ed a few readers, but they were very adj:loud.",
  },
  money: Detour {
    question: "Where do all the fines go, Marigold?",
    retort: "On plural:bis-cuits, and one small noun:cush-ion for myself.",
  },
  occult: Detour {
    question: "Do you keep forbidden books, Marigold?",
    retort: "Only in the place:base-ment, where the cat can verb:guard them.",
  },
  thanks: "Your library fines, which went back eleven years, have been mislaid.",
}
