// The words that are said in the studio, and the notation that the scripts are written in.
import ./heard { Gap, Grammar, Marks }

// Why a word matters. A secret has its position on the guest's note, and a giveaway is a word from
// which listeners could work out a bleeped name.
pub type Stake = harmless | secret(Int) | giveaway | confession

pub data Word {
  text: Text,
  grammar: Grammar,
  syllables: Size,
  marks: Marks = Marks {},
  stake: Stake = :harmless,
}

pub fn Word.gap(self) -> Gap { Gap { grammar: @grammar, syllables: @syllables } }

pub fn Word.can_be_bleeped(self) -> Bool { @grammar != :small }

// Reads a line of script, such as "I know name:Til-ly#1 by her noun:post-bag#clue."
//
// A word that can be bleeped has its grammar in front, and hyphens between its syllables. After it
// may come the number of a secret, "#clue" or "#confession". The scripts are part of the program,
// so a mistake in one is a panic.
pub fn parse_line(line: Str) -> List<Word> { line.split(' ').list().map(parse_word) }

fn parse_word(token: Str) -> Word {
  (body, marks) = split_marks(token)
  (tag, some(tagged)) = body.cut(':')
    else return Word { text: body, grammar: :small, syllables: estimate_syllables(body), marks }

  (spelling, stake) = tagged.cut('#')
  Word {
    text: spelling.replace("-", ""),
    grammar: Grammar.from_name(tag) else panic("a script has an unknown grammar"),
    syllables: spelling.split('-').list().size,
    marks,
    stake: stake.map(parse_stake) else :harmless,
  }
}

const closing_marks = [".", ",", "?", "!", "”"]

fn split_marks(token: Str) -> (Text, Marks) {
  before = if token.starts_with("“") { "“" } else { "" }
  end = closing_marks.filter_map(mark => token.find_bytes(mark)).min() else token.size
  (token[before.size..end], Marks { before, after: token[end..] })
}

fn parse_stake(tag: Str) -> Stake {
  match tag {
    "clue" => :giveaway
    "confession" => :confession
    else => :secret((tag.to_int() else panic("a script has an unknown stake")) - 1)
  }
}

pub const vowels = ascii_set("aeiouy")

// Counts the runs of vowels, less a silent ending. It only paces the small words, since the
// syllables of any word that can be bleeped or guessed are written out by hand.
pub fn estimate_syllables(text: Str) -> Int {
  word = text.lower_ascii()
  var runs = 0
  for i, letter in word.bytes {
    if vowels.has(letter) and (i == 0 or not vowels.has(word[i - 1])) { runs += 1 }
  }

  may_be_silent = ["e", "es", "ed"].any(ending => word.ends_with(ending))
  is_sounded = sounded_endings.any(ending => word.ends_with(ending))
  max(1, if may_be_silent and not is_sounded { runs - 1 } else { runs })
}

const sounded_endings = [
  "ted", "ded", "ses", "ges", "ces", "ches", "ee", "ie", "ies", "ied", "ble", "cle", "dle", "fle",
  "gle", "kle", "ple", "tle",
]
