// The phone calls between two parts of an interview. They don't pass through the delay machine.
import ../rules/reel { speaking_time }
import ../rules/words { Word, parse_line }
import ../town/listeners { Listener }
import ../town/rumor { Rumor }

// Callers are excited, and take this percentage of the time that anyone else would.
pub const caller_pace = 72

const hang_up_time = 800
const openers_per_caller = 4

pub data Call { rumor: Rumor, opener: Text, rings_at: Int, words: List<(Int, Word)>, ends_at: Int }

// Puts the calls one after another, with the time of each word. `turn` varies how they begin.
pub fn schedule(rumors: [Rumor], turn: Int) -> List<Call> {
  var calls = List<Call>(), time = 0
  for rumor in rumors {
    opener = opener_for(rumor.teller, turn % openers_per_caller)
    rings_at = time
    time += hang_up_time
    var words = List<(Int, Word)>()
    for word in parse_line("{opener} {rumor.text()}") {
      words.push((time, word))
      time += speaking_time(word.syllables, word.marks.after) * caller_pace / 100
    }

    calls.push(Call { rumor, opener, rings_at, words, ends_at: time })
  }

  calls
}

table opener_for(caller: Listener, turn: Int) -> Str {
  :pym      | 0 => "I nearly fainted!"
  :pym      | 1 => "Well, I never!"
  :pym      | 2 => "I’m no gossip, but!"
  :pym      | _ => "Shameless, Desmond!"
  :hobb     | 0 => "I took this down."
  :hobb     | 1 => "A full confession!"
  :hobb     | 2 => "Exhibit A."
  :hobb     | _ => "Nobody leave town."
  :farthing | 0 => "It all adds up."
  :farthing | 1 => "With our taxes!"
  :farthing | 2 => "Follow the money."
  :farthing | _ => "I demand an audit."
  :crake    | 0 => "The cat heard it too."
  :crake    | 1 => "It was foretold!"
  :crake    | 2 => "Salt your doorsteps!"
  :crake    | _ => "My milk has turned."
}
