// Plays a week live, and then makes the same moves on scripts that have other words under the
// bleeps. Unlike the proofs in secrecy.stet, this takes in the scripts, the host and the callers.
import random { Rng }
import ../rules/censor { Said }
import ../rules/words { Word, parse_line }
import ../story/episode { Detour, Episode }
import ../story/week { episodes }
import ../town/topics { Person }
import ../town/town { Town }
import ../town/vocabulary { vocabulary }
import ./broadcast { Broadcast, Story }
import ./players { make_move, play_live }

test "at no moment of a week can the town or the radio tell which words were covered" (seed: u32) {
  set_time_limit(120s)
  var rng = random.new(seed), town = Town()
  for episode in episodes {
    apology: Person? = if rng.below(2) == 0 { none } else { Person.all[rng.below(Person.all.size)] }
    var played = Broadcast(episode, town, apology: apology)
    history = play_live(edit played, edit rng)

    var show = Broadcast(episode, town, apology: apology)
    var twin = Broadcast(
      reword(episode, played.stories, edit rng),
      town,
      apology: apology.map(person => rename(person, played.stories[0], edit rng)),
    )
    for (move, _) in history {
      expect make_move(edit twin, move) == make_move(edit show, move)
      expect twin.thoughts() == show.thoughts()
      expect twin.line_on_air() == show.line_on_air()
      expect twin.town == show.town and twin.calls == show.calls

      // A move can take a second, so compare the exact times too.
      expect timetable(twin) == timetable(show)
    }

    // Every covered word was swapped, but for a caller's guess that the host was quoting, and the
    // adjective that every apology has.
    for line, story in show.stories {
      expect twin.stories[line].versions == story.versions
      for i, said in story.said {
        is_swapped = twin.stories[line].said[i].word.text != said.word.text
        is_quoted = story.speaker == :desmond and said.word.marks.before == "“"
        is_fixed = line == 0 and said.word.text == "blameless"
        expect is_swapped == (said.is_covered and not is_quoted and not is_fixed)
      }
    }

    town = show.town
  }
}

fn timetable(show: Broadcast) -> (List<Int>, Int) {
  (show.reel.cues.map(cue => cue.airs_at()), show.reel.ends_at)
}

// If the apology's name was covered, someone else whose name is as long.
fn rename(person: Person, apology: Story, edit rng: Rng) -> Person {
  name = apology.said.first_where(said => said.is_covered and said.word.grammar == :name)
    else return person
  others = Person.all.filter(
    other => other != person and other.spelling.split('-').list().size == name.word.syllables
  )
  others[rng.below(others.size)]
}

// The same episode, with a different word wherever these stories have a covered one.
fn reword(take episode: Episode, stories: [Story], edit rng: Rng) -> Episode {
  for edit part in episode.parts {
    part.question = reword_line(part.question, stories, edit rng)
    for edit line in part.answer { line = reword_line(line, stories, edit rng) }
  }

  reword_detour(edit episode.romance, stories, edit rng)
  reword_detour(edit episode.crime, stories, edit rng)
  reword_detour(edit episode.money, stories, edit rng)
  reword_detour(edit episode.occult, stories, edit rng)

  // The guest's note could give a word away too.
  for edit secret in episode.secrets {
    secret.label = vocabulary[rng.below(vocabulary.size)].text
    secret.words = [secret.label]
  }

  episode
}

fn reword_detour(edit detour: Detour, stories: [Story], edit rng: Rng) {
  detour.question = reword_line(detour.question, stories, edit rng)
  detour.retort = reword_line(detour.retort, stories, edit rng)
}

// The new words are ones that listeners know, so that a leak would sway them. Their stakes differ
// too.
fn reword_line(script: Str, stories: [Story], edit rng: Rng) -> Text {
  var tokens: List<Text> = script.split(' ').list().map(token => "{token}")
  for i, said in as_said(parse_line(script), stories) {
    if not said.is_covered { continue }
    word = said.word
    others = vocabulary.filter(term => term.fits(word.gap()) and term.text != word.text)
    spelling = others[rng.below(others.size)].spelling
    stake = ["", "#1", "#clue", "#confession"][rng.below(4)]
    tokens[i] = word.marks.around("{word.grammar.name}:{spelling}{stake}")
  }

  tokens.join(" ")
}

// A line of script with its covers, if it was said. The host may have quoted a caller before it.
fn as_said(words: [Word], stories: [Story]) -> List<Said> {
  for story in stories {
    ending = story.said[max(0, story.said.size - words.size)..]
    if ending.map(said => said.word) == words { return ending }
  }

  []
}
