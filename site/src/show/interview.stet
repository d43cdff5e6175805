// What's said in the studio, which depends on who has rung in.
import ../rules/words { Word, parse_line }
import ../story/episode { Episode }
import ../town/rumor { Rumor }
import ../town/topics { Person }

pub const host = Person.desmond

pub data Line { speaker: Person, words: List<Word> }

// The lines of one part. If the host is following a caller's lead, he drops his own question for
// theirs. After the last part, he signs off.
pub fn lines_for(episode: Episode, part_number: Int, lead: Rumor?) -> List<Line> {
  part = episode.parts.get(part_number)
    else return [line(host, "That’s all we have time for. Sleep well, Much Muttering!")]
  answer = part.answer.map(text => line(episode.guest, text))
  call = lead else return [line(host, part.question)] + answer

  detour = episode.detour(call.teller.obsession)
  question = "{call.teller.label} heard {quote(call)}. {detour.question}"
  [line(host, question), line(episode.guest, detour.retort)] + answer
}

// The word "apologizes" is how the town knows this line for an apology.
pub fn apology_to(person: Person) -> Line {
  line(
    host,
    "Radio Muttering apologizes to name:{person.spelling}, who is perfectly adj:blame-less.",
  )
}

// How the host opens a show, if the town is still talking about an earlier one.
pub fn recap(call: Rumor) -> Line {
  line(host, "All day the town has talked of one word, {quote(call)}.")
}

// A quoted guess is tagged like any other word, so the player can bleep that too.
fn quote(call: Rumor) -> Text {
  guess = call.worst_guess()
  "“{guess.grammar.name}:{guess.spelling}”"
}

fn line(speaker: Person, text: Str) -> Line { Line { speaker, words: parse_line(text) } }
