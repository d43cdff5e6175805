import ../rules/heard { Grammar }
import ./vocabulary { vocabulary }

fn guess_of(mind: Mind, grammar: Grammar, syllables: Int, context: Context = Context {}) -> Term {
  mind.guess(Gap { grammar, syllables }, context, vocabulary) else panic("nothing fits")
}

fn guesses(grammar: Grammar, syllables: Int, context: Context = Context {}) -> List<Text> {
  Listener.all.map(
    listener => guess_of(Mind { listener }, grammar, syllables, context: context).text
  )
}

test "each listener hears their own obsession in the same gap" {
  expect guesses(:noun, 1) == ["bride", "corpse", "bribe", "skull"]
  expect guesses(:noun, 3) == ["negligee", "torpedo", "limousine", "poltergeist"]
  expect guesses(:past, 1) == ["kissed", "shot", "pawned", "cursed"]
}

test "a clue in the sentence outweighs everyone's pet suspect" {
  expect guesses(:name, 2) == ["Crispin", "Otto", "Desmond", "Crispin"]
  expect guesses(:name, 2, context: Context { sentence: ["her", "postbag"] })
    .all(name => name == "Tilly")
}

test "a clue is no use if the name doesn't fit the bleep" {
  expect guesses(:name, 1, context: Context { sentence: ["postbag"] })
    == ["Finch", "Maud", "Finch", "Maud"]
}

test "nobody is named twice in a sentence" {
  expect not guesses(:name, 2, context: Context { sentence: ["Crispin", "kissed"] }).has("Crispin")
}

test "gossip wins a listener over only once it has raised their suspicion" {
  var pym = Mind { listener: :pym }
  gossip = Context { gossip: ["Desmond"] }
  expect guess_of(pym, :name, 2, context: gossip).text == "Crispin"
  for _ in 0..2 { pym.hear_talk_of(:person(:desmond)) }
  expect guess_of(pym, :name, 2, context: gossip).text == "Desmond"

  for _ in 0..300 { pym.hear_talk_of(:person(:desmond)) }
  expect guess_of(pym, :name, 2).text == "Crispin"
}

test "a listener tires of a word, but not of a name" {
  var hobb = Mind { listener: :hobb }
  hobb.remember(guess_of(hobb, :noun, 1))
  hobb.remember(guess_of(hobb, :name, 1))
  expect guess_of(hobb, :noun, 1).text == "gun"
  expect guess_of(hobb, :name, 1).text == "Maud"
}

test "a word is fresh again after 24 other guesses" {
  var hobb = Mind { listener: :hobb }
  hobb.remember(guess_of(hobb, :noun, 1))
  for _ in 0..23 { hobb.remember(guess_of(hobb, :name, 1)) }
  expect guess_of(hobb, :noun, 1).text == "gun"
  hobb.remember(guess_of(hobb, :name, 1))
  expect guess_of(hobb, :noun, 1).text == "corpse"
}

test "a bored listener takes up another's word only if the sentence points that way too" {
  var pym = Mind { listener: :pym, recent_guesses: ["bath", "barn"] }
  for _ in 0..2 { pym.hear_talk_of(:theme(:occult)) }
  (word, guess) = each(("noon", "bath"), ("midnight", "crypt"))
  context = Context { sentence: [word], gossip: ["crypt"] }
  expect guess_of(pym, :place, 1, context: context).text == guess
}
