// Judges drawn weeks as someone would who had the scripts and a radio, and compares the reports.
import ../rules/heard { Heard }
import ../rules/words { Word }
import ../story/scripts { marked_words }
import ./broadcast { Output }
import ./ending { Ending, ending_of }
import ./players { draw_week }

// A night's report, the words of each call as the radio played them, and the week's ending so far.
data Night { report: Report, calls: List<List<Text>>, ending: Ending }

// Nearly every secret is covered, so that the guesses decide.
fn percent_covered(word: Word) -> Int {
  match word.stake {
    :secret(_) => 98
    :giveaway => 95
    else => 50
  }
}

fn nights_heard(seed: Int) -> List<Night> {
  draw_week(seed, percent_covered).map(night => Night {
    report: night.season.reports.last() else panic("no night was played"),
    calls: calls_heard(night.radio),
    ending: ending_of(night.season),
  })
}

fn calls_heard(outputs: [Output]) -> List<List<Text>> {
  var calls = List<List<Text>>()
  for output in outputs {
    if output is :ring { calls.push([]) }
    if output is :speech(:phone(_), Heard { signal: :clear(text), .. }) {
      calls[calls.size - 1].push(text)
    }
  }

  calls
}

// Whether these words end by retelling the line, with one of the right words at this position.
fn gets_right(words: [Text], line: [Said], position: Int, right: Set<Text>) -> Bool {
  if words.size < line.size { return false }
  for i, word in words[words.size - line.size..] {
    fits = if i == position {
      right.has(word)
    } else {
      line[i].is_covered or word == line[i].word.text
    }

    if not fits { return false }
  }

  true
}

// What became of one mention of a secret. The first that applies is the one that counts.
type Mention = said_aloud | believed | phoned_in | only_thought | missed

fn mentions(night: Night, secret: Int) -> List<Mention> {
  right = marked_words(night.report.episode, secret)
  var found = List<Mention>()
  for story in night.report.stories {
    versions = story.versions.map(version => version.pieces.map(piece => piece.text()))
    for i, said in story.said {
      if said.word.stake != :secret(secret) { continue }
      found.push(
        if not said.is_covered {
          :said_aloud
        } else if gets_right(versions[0], story.said, i, right) {
          :believed
        } else if night.calls.any(call => gets_right(call, story.said, i, right)) {
          :phoned_in
        } else if versions.any(version => gets_right(version, story.said, i, right)) {
          :only_thought
        } else {
          :missed
        }
      )
    }
  }

  found
}

table fate_after(mention: Mention) -> Fate {
  :said_aloud              => :aired
  :believed or :phoned_in  => :guessed
  :only_thought or :missed => :kept
}

fn worst_mentions(night: Night) -> List<Mention> {
  List.filled_by(
    night.report.episode.secrets.size,
    secret => mentions(night, secret).min_by(it => Int(it)) else panic("a secret wasn't said"),
  )
}

// The calls that have one of a secret's words in one of its gaps.
fn right_calls(night: Night) -> List<List<Text>> {
  night.calls.filter(call => night.report.stories.any(story => {
    positions = List.filled_by(story.said.size, i => Int(i))
    positions.any(
      i => story.said[i].word.stake is :secret(secret)
        and story.said[i].is_covered
        and gets_right(call, story.said, i, marked_words(night.report.episode, secret))
    )
  }))
}

// Each call began with an opener, which isn't part of its rumor.
fn expect_same_calls(rumors: [Rumor], calls: [List<Text>]) {
  expect rumors.size == calls.size
  for i, call in calls {
    words = rumors[i].pieces.map(piece => piece.text())
    expect call[call.size - words.size..] == words
  }
}

test "a report has just the night's calls, and quotes just those that guessed a secret" (
  seed: u32,
) {
  for night in nights_heard(seed) {
    expect_same_calls(night.report.calls, night.calls)
    expect_same_calls(night.report.lucky_calls(), right_calls(night))
  }
}

test "the ending has Tilly found out just if her name was lost on some night" (seed: u32) {
  var is_lost = false
  for night in nights_heard(seed) {
    for i, mention in worst_mentions(night) {
      if night.report.episode.secrets[i].label == "Tilly" and fate_after(mention) != :kept {
        is_lost = true
      }
    }

    expect (night.ending is :old_news | :sacked) == is_lost
  }
}

test "a secret is kept just if it wasn't said, phoned in or believed in any of its places" {
  set_time_limit(120s)
  var seen = Set<Mention>()
  for seed in 0..300 {
    for night in nights_heard(seed) {
      worst = worst_mentions(night)
      expect night.report.fates() == worst.map(fate_after)
      for mention in worst { _ = seen.add(mention) }
    }
  }

  // Few secrets are lost by a call alone, which is why it takes so many weeks.
  expect seen == Set.of(Mention.all)
}
