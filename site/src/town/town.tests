import ../rules/censor { Said, air }
import ../rules/words { parse_line }

// Airs a line with every tagged word covered.
fn bleeped(line: Str) -> List<Heard> {
  air(parse_line(line).map(word => Said { word, is_covered: word.can_be_bleeped() }))
}

test "without a bleep, nobody imagines anything or rings in" {
  var town = Town()
  expect town.hear(bleeped("Tilly paid me at midnight.")).is_empty()
  expect town.take_calls().is_empty()
}

test "each listener retells the line with their own words in the gaps" {
  versions = Town().imagine(bleeped("So name:Til-ly past:cracked the noun:bell!"))
  expect versions.map(version => version.text()) == [
    "So Crispin kissed the bride!",
    "So Otto shot the corpse!",
    "So Desmond pawned the bribe!",
    "So Crispin cursed the skull!",
  ]
}

test "the town believes whoever the rest of the sentence excites" {
  var town = Town()
  expect town.hear(bleeped("I saw the noun:bell at midnight."))[0].text()
    == "I saw the skull at midnight."
  expect town.hear(bleeped("I paid for the noun:tea-pot."))[0].text() == "I paid for the kickback."
}

test "the two keenest listeners ring in, once" {
  var town = Town()
  _ = town.hear(bleeped("The noun:bell, the moon, the fog and the money."))
  expect Listener.all.map(listener => town.urge_to_call(listener)) == [4, 4, 8, 12]
  expect town.take_calls().map(call => call.teller) == [:crake, :farthing]
  expect town.take_calls().is_empty()
}

test "a tie goes to those who haven't rung yet" {
  var town = Town()
  for _ in 0..2 {
    _ = town.hear(bleeped("Ask name:Gus."))
    _ = town.take_calls()
  }

  expect town.calls.map(call => call.teller) == [:pym, :hobb, :farthing, :crake]
}

test "a name that callers keep repeating spreads to other listeners" {
  var town = Town()
  question = bleeped("Was it name:Til-ly?")
  expect town.imagine(question)[3].text() == "Was it Crispin?"
  for _ in 0..2 {
    _ = town.hear(bleeped("I paid name:Til-ly in the dark."))
    _ = town.take_calls()
  }

  expect town.imagine(question)[3].text() == "Was it Otto?"
}
