// The script of one broadcast. Its lines are in the notation that words.parse_line reads.
import ../rules/words { Word }
import ../town/topics { Person, Theme }

// The host asks `question` unless a caller gives him a better one, so `answer` has to make sense
// without it.
pub data Part { question: Text, answer: List<Text> }

// What the host asks after a call about one theme, and how the guest fends it off.
pub data Detour { question: Text, retort: Text }

// A line of the guest's note, and its label on the morning after. `words` has every word that the
// script marks as this secret, and each of them gives it away in any of its gaps.
pub data Secret { hint: Text, label: Text, words: List<Text> }

pub data Episode {
  day: Text,
  title: Text,
  guest: Person,
  setting: Text,
  secrets: List<Secret>,
  warning: Text,
  // With more bleeps than this, the town decides that the guest has something terrible to hide.
  allowance: Int,
  parts: List<Part>,
  romance: Detour,
  crime: Detour,
  money: Detour,
  occult: Detour,
  thanks: Text,
}

pub fn Episode.detour(self, theme: Theme) -> read Detour {
  match theme {
    :romance => @romance
    :crime => @crime
    :money => @money
    :occult => @occult
  }
}

// If the script marks this word as a secret, whether it's among that secret's words.
pub fn Episode.lists(self, word: Word) -> Bool {
  :secret(number) = word.stake else return true
  @secrets.get(number) is some(secret) and secret.words.has(word.text)
}
