test "a tagged word has its grammar, syllables, stake and punctuation" {
  expect parse_line("Hello, “name:Til-ly#2”!") == [
    Word { text: "Hello", grammar: :small, syllables: 2, marks: Marks { after: "," } },
    Word {
      text: "Tilly",
      grammar: :name,
      syllables: 2,
      marks: Marks { before: "“", after: "”!" },
      stake: :secret(1),
    },
  ]
}

expect parse_line("noun:bag#clue past:broke#confession noun:it").map(word => word.stake)
  == [:giveaway, :confession, :harmless]

expect parse_line("the noun:bell").map(word => word.can_be_bleeped()) == [false, true]

expect ["the", "came", "looked", "wanted", "people", "anybody"].map(estimate_syllables)
  == [1, 1, 1, 2, 2, 4]
