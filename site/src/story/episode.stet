// The script of one broadcast. Its lines are in the notation that words.parse_line reads.
import ../town/topics { Person, Theme }

// The host asks `question` unless a caller gives him a better one, so `answer` has to make sense
// without it.
pub data Part { question: Text, answer: List<Text> }

// What the host asks after a call about one theme, and how the guest fends it off.
pub data Detour { question: Text, retort: Text }

// A line of the guest's note. `word` is what the newspaper would love to print. If the script has
// several words for the secret, `any_of` lists them, since each gives it away in any of its gaps.
pub data Secret { hint: Text, word: Text, any_of: List<Text> = [] }

pub data Episode {
  day: Text,
  title: Text,
  guest: Person,
  setting: Text,
  secrets: List<Secret>,
  warning: Text,
  // With more bleeps than this, the town decides that the guest has something terrible to hide.
  allowance: Int,
  parts: List<Part>,
  romance: Detour,
  crime: Detour,
  money: Detour,
  occult: Detour,
  thanks: Text,
}

pub fn Episode.detour(self, theme: Theme) -> read Detour {
  match theme {
    :romance => @romance
    :crime => @crime
    :money => @money
    :occult => @occult
  }
}
