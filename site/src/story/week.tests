import ../rules/censor { Said, air }
import ../rules/heard { Grammar, transcript }
import ../rules/words { Word, estimate_syllables, parse_line }
import ../show/interview { apology_to }
import ../town/topics { Person, Theme, Topic }
import ../town/vocabulary { vocabulary }
import ./dictionary { look_up }
import ./scripts { marked_words, planned_lines, script_lines }

fn every_script_line() -> List<Text> { episodes.flat_map(script_lines) }

fn every_line() -> List<List<Word>> {
  every_script_line().map(line => parse_line(line)) + [apology_to(:crispin).words]
}

fn tagged_words() -> List<Word> {
  every_line().flat_map(line => line.filter(word => word.can_be_bleeped()))
}

test "with nothing covered, every line airs just as it's written, less its labels" {
  for line in every_script_line() {
    var plain = " {line}"
    for grammar in Grammar.all { plain = plain.replace(" {grammar.name}:", " ") }
    for label in ["-", "#1", "#2", "#3", "#clue", "#confession"] {
      plain = plain.replace(label, "")
    }

    expect transcript(air(parse_line(line).map(word => Said { word }))) == plain.trim()
  }
}

test "whatever is bleeped, there are several names that fit, or a word for every theme" {
  for word in tagged_words() {
    fitting = vocabulary.filter(term => term.fits(word.gap()))
    expect fitting.size >= 4
    expect word.grammar == :name
      or Theme.all.all(theme => fitting.any(term => term.topic == :theme(theme)))
  }
}

test "no guess could need a different article, or a capital to start a sentence" {
  for line in every_line() {
    for i, word in line {
      if word.grammar is :small | :name { continue }
      expect i > 0 and line[i - 1].marks.after is "" | ","
      expect line[i - 1].text.lower_ascii() is not "a" | "an"
    }
  }
}

test "the hyphens agree with a count of the vowels, but for the words that fool it" {
  odd = tagged_words().filter(word => word.syllables != estimate_syllables(word.text))
  expect odd.map(word => "{word.text} {word.syllables}") == [
    "poems 2", "basement 2", "stables 2", "wrestled 2", "Winifred 3", "loyal 2", "peaceful 2",
    "blameless 2",
  ]
}

test "each secret on a note is said in that night's interview, and no other is" {
  for episode in episodes {
    words = planned_lines(episode).flat_map(line => parse_line(line))
    numbers =
      words.filter_map(word => if word.stake is :secret(number) { some(number) } else { none })
    expect Set.of(numbers) == Set.of(List.filled_by(episode.secrets.size, number => Int(number)))
  }
}

test "each secret lists just the words that the script marks for it, and is labeled with the first" {
  for episode in episodes {
    for number, secret in episode.secrets {
      expect Set.of(secret.words) == marked_words(episode, number)
      expect secret.label == secret.words[0] or secret.label == "Gus, Otto and Bess"
    }
  }
}

test "a word is marked as a giveaway just when it points to a secret name in its line" {
  for line in every_line() {
    hidden = Person.all.filter(
      person => line.any(word => word.stake is :secret(_) and word.text == person.label())
    )
    for word in line {
      expect (word.stake == :giveaway)
        == hidden.any(person => Topic.person(person).is_suggested_by(word.text))
    }
  }
}

test "the grammar labels agree with the words' endings, but for the words that fool that" {
  labeled = tagged_words().map(word => (word.text, word.grammar))
    + vocabulary.map(term => (term.text, term.grammar))
  odd = labeled.filter(((text, grammar)) => not looks_like(text, grammar))
  expect odd.map(((text, grammar)) => "{grammar.name}:{text}") == [
    "past:held", "adj:wobbly", "place:stacks", "place:stables", "noun:fling", "place:gallows",
    "past:shot", "adj:deadly", "past:sold", "adverb:backwards",
  ]
}

fn looks_like(word: Str, grammar: Grammar) -> Bool {
  if Person.all.any(person => person.label() == word) { return grammar == :name }
  if word.ends_with("ed") { return grammar is :past | :adj }
  if word.ends_with("ing") { return grammar == :ing }
  if word.ends_with("ly") { return grammar == :adverb }
  if word.ends_with("ous") { return grammar == :adj }
  if word.ends_with("s") and not word.ends_with("ss") { return grammar == :plural }
  grammar is :noun | :place | :verb | :adj
}

// What the dictionary should say of a word that has this label and no other.
fn senses(grammar: Grammar) -> List<Grammar> {
  if grammar is :noun | :place | :verb | :adj { [grammar] } else { [] }
}

test "the scripts label each noun, place, plain verb and adjective as the dictionary does" {
  odd = tagged_words().filter(word => look_up(word.text) != senses(word.grammar))
  expect odd.map(word => "{word.grammar.name}:{word.text}") == []
}

test "the vocabulary has each word in just the senses that the dictionary gives" {
  odd = vocabulary.filter(term => {
    uses = vocabulary.filter(other => other.text == term.text)
    Set.of(look_up(term.text)) != Set.of(uses.flat_map(other => senses(other.grammar)))
  })

  expect odd.map(term => "{term.grammar.name}:{term.text}") == []
}
