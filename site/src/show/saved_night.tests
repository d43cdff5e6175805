// A save holds the positions of the covered words. If a test of the outline or of a written-out
// save fails, an edit has moved the bleeps in players' saved weeks. Changing a script can do that,
// and so can anything that changes who rings in.
import random
import ../rules/heard { Marks }
import ../rules/words { Word, parse_line }
import ../town/listeners { Listener }
import ../town/rumor { Piece, Rumor }
import ../town/topics { Theme, Topic }
import ../town/vocabulary { vocabulary }
import ./broadcast { Output }
import ./interview { Line, lines_for, recap }
import ./players {
  careful_nights, careful_week, draw_apology, draw_week, heard_from_studio, nights_of,
  play_night_live, spoil_apology, words_in_apology,
}
import ./report { Report }
import ./written_saves {
  bleeped_adjective, bleeped_name, careful_bleeps, careful_monday, careful_tuesday,
}

fn call_from(teller: Listener) -> Rumor {
  Rumor { teller, pieces: [Piece { source: :guessed(vocabulary[0]), marks: Marks {} }] }
}

// The recap, and then each night's planned parts, its sign-off and its four detours. The apology
// is last.
fn every_line_that_can_air() -> List<Line> {
  var lines: List<Line> = [recap(call_from(:pym))]
  for episode in episodes {
    for part in 0..=episode.parts.size { lines.extend(lines_for(episode, part, none)) }
    for caller in Listener.all { lines.extend(lines_for(episode, 1, call_from(caller))[..2]) }
  }

  lines + [apology_to(:crispin)]
}

// A word with no box still counts if the town reacts to it, since that can change who rings in, and
// so which detour comes before the later bleeps.
fn outline(word: Word) -> Text {
  if word.can_be_bleeped() { return "{word.grammar.name}:{word.text}:{word.syllables}" }
  topics = Theme.all.map(it => Topic.theme(it)) + Person.all.map(it => Topic.person(it))
  is_noticed = topics.any(topic => topic.is_suggested_by(word.text))
    or vocabulary.any(term => term.text == word.text)
    or word.text == "apologizes"
  if is_noticed { word.text } else { "_" }
}

// It has a row for each of those lines, as it was when players saved their weeks.
const saved_outline: [u8] = embed "outline.txt"

test "every line that can air has its boxed words, and those that the town notices, where they were" {
  lines = every_line_that_can_air().map(line => line.words.map(outline).join(" "))
  saved = (saved_outline.utf8() else panic("the outline isn't text")).lines()
  for i in 0..min(lines.size, saved.size) { expect lines[i] == saved[i] }
  expect lines.size == saved.size
}

// A night as it was saved, and the words that its player covered.
data Night { positions: List<Int>, words: Text }

const saved_weeks: List<List<Night>> = [
  [
    Night {
      positions: [26, 78, 89, 92, 107, 110, 134, 138],
      words: "glazed wheelbarrow Tilly postbag Tilly wheelbarrow Tilly wheelbarrow",
    },
  ],
  [
    Night { positions: [35, 60, 112, 140], words: "Tilly trifle wheelbarrow wheelbarrow" },
    Night { positions: [12, 69, 114, 149], words: "ferry singing bell lighthouse" },
    Night { positions: [44, 66, 120, 144], words: "Bess Otto loud welding" },
    Night { positions: [26, 74, 127, 162], words: "anvil pokers wrestled bicycle" },
    Night {
      positions: [25, 64, 113, 150, 157],
      words: "whispering sausages Desmond bell peaceful",
    },
  ],
  [
    Night {
      positions: [14, 61, 82, 88, 108, 143],
      words: "baking crumpets wheelbarrow clean oven wheelbarrow",
    },
    Night {
      positions: [35, 73, 82, 94, 95, 120, 155],
      words: "Finch banjo kippers Tilly held teapot lighthouse",
    },
    Night { positions: [70, 100, 130], words: "dust basement welding" },
    Night {
      positions: [9, 39, 52, 75, 125, 161],
      words: "graveyard whack bell bell hinges bicycle",
    },
    Night { positions: [39, 52, 114, 155], words: "Otto Desmond fragrant peaceful" },
  ],
  [
    Night { positions: [113], words: "Tilly" },
    Night { positions: [129], words: "lighthouse" },
    Night { positions: [41, 67, 109, 141], words: "welding cushion scolded welding" },
    Night { positions: [133], words: "bicycle" },
    Night { positions: [39, 64, 114, 154], words: "Otto Desmond sandwiches peaceful" },
  ],
]

fn reopen(week: [Night]) -> List<Report> {
  replay(nights_of(week.map(night => night.positions))).season.reports
}

fn covered_words(report: Report) -> Text {
  said = report.stories.flat_map(story => story.said)
  said.filter(it => it.is_covered).map(it => it.word.text).join(" ")
}

test "saved weeks still cover the words that their players covered" {
  for week in saved_weeks {
    expect reopen(week).map(covered_words) == week.map(night => night.words)
  }
}

test "those weeks have a bleep in each of the twenty detours" {
  bleeped_lines = saved_weeks
    .flat_map(week => reopen(week))
    .flat_map(report => report.beliefs())
    .map(belief => belief.said.map(said => said.word))
  retorts = episodes.flat_map(episode => Theme.all.map(theme => episode.detour(theme).retort))
  expect retorts.size == 20
  expect retorts.filter(retort => not bleeped_lines.has(parse_line(retort))) == []
}

test "a week is rebuilt exactly from its save" {
  season = careful_week()
  expect replay(saved_nights(season)) == OpenedWeek { season }
}

test "a week that's already saved still covers the same words" {
  expect replay(nights_of(careful_bleeps)).season == careful_week()
}

// The positions of the bleeps among the interview's words, as someone at a radio would count them.
fn bleeps_heard(outputs: [Output]) -> List<Int> {
  var bleeps = List<Int>()
  for position, heard in heard_from_studio(outputs) {
    if heard.signal is :bleep(_) { bleeps.push(position) }
  }

  bleeps
}

test "a week that was played live is rebuilt exactly from its save, up to any night" (seed: u32) {
  set_time_limit(120s)
  var rng = random.new(seed), season = Season(), heard = List<SavedNight>()
  for _ in 0..5 {
    apology = draw_apology(season, edit rng)
    bleeps = bleeps_heard(play_night_live(edit season, apology, edit rng))

    // A save counts from the end of the apology.
    start = if apology is none { 0 } else { words_in_apology }
    heard.push(SavedNight { bleeps: bleeps.map(position => position - start), apology })

    expect saved_nights(season) == heard
    expect replay(heard) == OpenedWeek { season }
  }
}

test "any bleeps can be replayed, and never give more than five nights" (bleeps: List<List<u8>>) {
  opened = replay(nights_of(bleeps.map(night => night.map(position => Int(position)))))
  expect opened.season.reports.size == min(bleeps.size, 5) and opened.damaged_day is none
}

// A careful Monday, and a careful Tuesday with this apology and these bleeps in it.
fn two_nights(apology: Person?, apology_bleeps: [Int]) -> List<SavedNight> {
  [
    SavedNight { bleeps: careful_monday },
    SavedNight { bleeps: apology_bleeps + careful_tuesday, apology },
  ]
}

fn damaged_on_tuesday() -> OpenedWeek {
  OpenedWeek { season: careful_nights([none]), damaged_day: "Tuesday" }
}

test "bleeps in an apology are saved below zero, and cover the same words when they're opened" {
  (positions, words): (List<Int>, List<Str>) = each(
    ([], []),
    ([bleeped_name], ["Gus"]),
    ([bleeped_adjective], ["blameless"]),
    ([bleeped_name, bleeped_adjective], ["Gus", "blameless"]),
  )
  played = spoil_apology(careful_nights([none]), :gus, words)
  expect saved_nights(played) == two_nights(:gus, positions)

  opened = replay(two_nights(:gus, positions)).season
  expect opened == played
  expect opened.reports[1].stories[0].said
      .filter(it => it.is_covered)
      .map(it => it.word.text)
      .join(" ")
    == words.join(" ")
}

test "an apology that's missing or isn't allowed counts as none, unless it has a bleep in it" {
  apology: Person? = each(none, some(Person.maud))
  opened = replay(two_nights(apology, [])).season
  expect opened == careful_nights([none, none]) and saved_nights(opened) == two_nights(none, [])
  expect replay(two_nights(apology, [bleeped_name, bleeped_adjective])) == damaged_on_tuesday()
}

test "an apology on Monday, to someone with no rumors or to the ruined counts as none" {
  season = careful_week()
  var nights = saved_nights(season)
  nights[0].apology = :gus
  nights[1].apology = :maud
  nights[4].apology = :crispin
  nights.push(SavedNight { apology: :otto })
  expect replay(nights) == OpenedWeek { season }
}

test "a night's bleeps don't shift if its apology is ignored" {
  var nights = saved_nights(careful_nights([none, :gus]))
  nights[1].apology = none
  said = replay(nights).season.reports[1].stories.flat_map(story => story.said)
  expect said[nights[1].bleeps[0]].word.text == "lighthouse"
}

test "a night isn't opened if a bleep in its apology falls on no box" {
  (small_word, before_the_start) = (-3, -10)
  expect replay(two_nights(:gus, [each(small_word, before_the_start), bleeped_adjective]))
    == damaged_on_tuesday()
}

test "if a bleeped apology is lost from a save, just the nights before it open, as they were played" (
  seed: u32,
) {
  set_time_limit(120s)
  var rng = random.new(seed)

  // A third of the boxes are covered, whether or not they're in an apology.
  played = copy draw_week(seed, _ => 33)[4].season
  for night, report in played.reports {
    if report.apology is none or report.stories[0].versions.is_empty() { continue }
    refused = Person.all.filter(person => report.before.against(person) is not 1..=5)
    var nights = saved_nights(played)
    match rng.below(3) {
      0 => for later in night..nights.size { nights[later].apology = none }
      1 => nights[night].apology = none
      else => nights[night].apology = refused[rng.below(refused.size)]
    }

    opened = replay(nights)
    expect opened.damaged_day == report.episode.day
    expect opened.season.reports == played.reports[..night]
  }
}
