import ../rules/censor { Said, air }
import ../rules/words { parse_line }

// Airs a line with every tagged word covered.
fn bleeped(line: Str) -> List<Heard> {
  air(parse_line(line).map(word => Said { word, is_covered: word.can_be_bleeped() }))
}

test "without a bleep, nobody imagines anything or rings in" {
  var town = Town()
  expect town.hear(bleeped("Tilly paid me at midnight.")).is_empty()
  expect town.take_calls().is_empty()
}

test "each listener retells the line with their own words in the gaps" {
  versions = Town().imagine(bleeped("So name:Til-ly past:cracked the noun:bell!"))
  expect versions.map(version => version.text()) == [
    "So Crispin kissed the bride!",
    "So Otto shot the corpse!",
    "So Desmond pawned the bribe!",
    "So Crispin cursed the skull!",
  ]
}

test "the town believes whoever the rest of the sentence excites" {
  var town = Town()
  expect town.hear(bleeped("I saw the noun:bell at midnight."))[0].text()
    == "I saw the skull at midnight."
  expect town.hear(bleeped("I paid for the noun:tea-pot."))[0].text() == "I paid for the kickback."
}

test "the two keenest listeners ring in, once" {
  var town = Town()
  _ = town.hear(bleeped("The noun:bell, the moon, the fog and the money."))
  expect Listener.all.map(listener => town.urge_to_call(listener)) == [4, 4, 8, 12]
  expect town.take_calls().map(call => call.teller) == [:crake, :farthing]
  expect town.take_calls().is_empty()
}

test "a tie goes to those who haven't rung yet" {
  var town = Town()
  for _ in 0..2 {
    _ = town.hear(bleeped("Ask name:Gus."))
    _ = town.take_calls()
  }

  expect town.calls.map(call => call.teller) == [:pym, :hobb, :farthing, :crake]
}

test "a name that callers keep repeating spreads to other listeners" {
  var town = Town()
  question = bleeped("Was it name:Til-ly?")
  expect town.imagine(question)[3].text() == "Was it Crispin?"
  for _ in 0..2 {
    _ = town.hear(bleeped("I paid name:Til-ly in the dark."))
    _ = town.take_calls()
  }

  expect town.imagine(question)[3].text() == "Was it Otto?"
}

test "a call makes everyone more suspicious of the caller's obsession, and of whoever it names" {
  var town = Town()
  _ = town.hear(bleeped("I paid name:Til-ly in the dark."))
  expect town.take_calls().map(call => (call.teller, call.worst_guess().text))
    == [(:hobb, "Otto"), (:farthing, "Desmond")]

  // Pet ideas are too strong already for talk to add to them.
  expect town.minds.map(mind => mind.suspicion(:theme(:crime))) == [3, 7, 3, 3]
  expect town.minds.map(mind => mind.suspicion(:person(:desmond))) == [3, 3, 5, 3]
  expect town.minds.map(mind => mind.suspicion(:theme(:occult))) == [2, 2, 2, 7]
}

test "each listener tires of their own guesses" {
  var town = Town()
  line = bleeped("It was the noun:bell.")
  _ = town.hear(line)
  expect town.imagine(line).map(rumor => rumor.worst_guess().text)
    == ["fling", "gun", "yacht", "ghost"]
}

test "the gossip is that of the last four calls" {
  var town = Town()
  for word in ["noun:bell", "place:shed", "plural:buns"] {
    _ = town.hear(bleeped("I paid for the {word} in the dark."))
    _ = town.take_calls()
  }

  expect town.gossip() == ["morgue", "vault", "thugs", "bribes"]
}

test "the word that a rumor is known by is its most scandalous guess" {
  rumor = Town().imagine(bleeped("So name:Til-ly past:cracked it for name:Gus."))[0]
  expect rumor.guesses().map(term => term.text) == ["Crispin", "kissed", "Finch"]
  expect rumor.worst_guess().text == "kissed"
}

// A town in which Sgt Hobb has rung about Otto, and Mr Farthing about Desmond.
fn talking_of_otto() -> Town {
  var town = Town()
  _ = town.hear(bleeped("I paid name:Til-ly in the dark."))
  _ = town.take_calls()
  town
}

fn suspicions_of(town: Town, person: Person) -> List<u8> {
  town.minds.map(mind => mind.suspicion(:person(person)))
}

test "an apology lowers even a pet suspicion, and takes just that name out of the gossip" {
  var town = talking_of_otto()
  expect suspicions_of(town, :otto) == [3, 5, 3, 3] and town.gossip() == ["Otto", "Desmond"]
  town.hear_apology(:otto)
  expect suspicions_of(town, :otto) == [1, 1, 1, 1] and town.gossip() == ["Desmond"]
  expect suspicions_of(town, :desmond) == [3, 3, 5, 3]
}

test "calls raise a suspicion again after an apology, but only as far as any other" {
  var town = talking_of_otto()
  town.hear_apology(:otto)
  for expected in [3, 4, 4] {
    _ = town.hear(bleeped("Otto paid for the noun:bell in the dark."))
    _ = town.take_calls()
    expect suspicions_of(town, :otto).all(suspicion => suspicion == expected)
  }
}

test "a cleared name is gossip again once a call guesses it, and not if one just repeats it" {
  var town = talking_of_otto()
  town.hear_apology(:otto)
  (line, is_gossip) =
    each(("Otto has the noun:bell.", false), ("It’s name:Til-ly, by ferry.", true))
  _ = town.hear(bleeped(line))
  expect not town.gossip().has("Otto")
  expect town.take_calls().all(call => call.people() == [:otto])
  expect town.gossip().has("Otto") == is_gossip
}

test "the forecast follows the gossip and an apology" {
  var town = talking_of_otto()
  expect [1, 2, 3].map(syllables => town.forecast(:hobb, syllables)) == ["Maud", "Otto", "Barnaby"]
  town.hear_apology(:otto)
  expect Listener.all.map(listener => town.forecast(listener, 2))
    == ["Crispin", "Desmond", "Desmond", "Crispin"]
}

test "an apology is to the name that's heard in it, and a name alone is no apology" {
  expect apology_in(bleeped("Radio Muttering apologizes to Otto, who is adj:blame-less.")) == :otto
  expect apology_in(bleeped("Radio Muttering apologizes to name:Ot-to, who is blameless.")) is none
  expect apology_in(bleeped("Otto is blameless.")) is none
}
