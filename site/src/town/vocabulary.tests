import ../rules/words { estimate_syllables }

test "the hyphens agree with a count of the vowels, but for the words that fool it" {
  odd = vocabulary.filter(term => term.syllables != estimate_syllables(term.text))
  expect odd.map(term => term.spelling) == [
    "Win-i-fred", "na-ked", "love-sick", "spy-ing", "safe-crack-ing", "fur-tive-ly", "ti-ar-a",
    "tax-es", "race-hors-es", "race-track", "em-bez-zle", "swin-dled", "em-bez-zled", "false-ly",
    "were-wolf", "ten-ta-cles", "fly-ing", "shape-shift-ing",
  ]
}

test "no word is listed twice" {
  expect Set.of(vocabulary.map(term => (term.text, term.grammar))).size == vocabulary.size
}
