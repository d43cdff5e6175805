import random
import ../paper/wording { apology_notice }
import ../rules/censor { air }
import ../rules/heard { transcript }
import ../story/week { episodes }
import ../town/listeners { Listener }
import ../town/rumor { Rumor }
import ../town/topics { Person, Topic }
import ./broadcast { Broadcast }
import ./interview { apology_to }
import ./players { careful_nights, careful_week, draw_apology }
import ./report { Report }
import ./season { Season, replay }

fn show_after(season: Season, apology: Person?) -> Broadcast {
  season.next_broadcast(apology: apology) else panic("the week is over")
}

fn believes(report: Report, text: Str) -> Bool {
  report.beliefs().any(belief => belief.rumor.text() == text)
}

test "Desmond opens with the apology, ahead of his recap" {
  opening = careful_nights([none, :crispin]).reports[1].stories[..2]
  expect opening.all(story => story.speaker == :desmond)
  expect opening.map(story => transcript(air(story.said))) == [
    "Radio Muttering apologizes to Crispin, who has done nothing at all.",
    "All day the town has talked of one word, “negligee”.",
  ]
}

test "the town takes in an apology to anyone as its line ends, and no sooner" {
  set_time_limit(120s)
  season = careful_nights([none])
  before = season.town_after(none)
  for person in Person.all {
    var show = Broadcast(episodes[1], before, apology: person)
    last = show.reel.cues.last_where(cue => cue.line == 0) else panic("the line is empty")
    time = last.airs_at()
    _ = show.advance(time - 1, false)
    expect show.town == before
    _ = show.advance(1, false)
    expect show.town == season.town_after(person) and show.town != before
  }
}

test "no apology has a boxed word" {
  expect Person.all.all(person => apology_to(person).words.all(word => not word.can_be_bleeped()))
}

test "an apology to Crispin on Tuesday ruins Otto" {
  season = careful_nights([none, :crispin])
  tuesday = season.reports[1]
  expect believes(tuesday, "Otto held it the whole way, sitting on the demons.")
  expect tuesday.fates() == [:kept, :kept, :kept] and tuesday.bleeps() == 8
  expect season.standings.against(:otto) == 6 and tuesday.verdict() == :ruined
  expect apology_notice(tuesday)
    == "Radio Muttering has apologized to Crispin the vicar, and withdrawn 1 rumor."
}

test "after an apology to Crispin on Wednesday, his own gap is filled as forecast" {
  season = careful_nights([none, none])
  expect Listener.all.map(listener => season.town_after(:crispin).forecast(listener, 2))
    == ["Otto", "Otto", "Desmond", "Otto"]

  var show = show_after(season, :crispin)
  show.play_through((_, word) => word.text == "Crispin")
  story = show.stories[3]
  expect transcript(air(story.said)).starts_with("I never discuss what ██ does")
  expect story.versions.sorted_by(it => Int(it.teller)).map(it => it.worst_guess().text)
    == ["Otto", "Otto", "Desmond", "Otto"]
}

test "an apology to Crispin on Wednesday exposes Marigold, and Otto's ruin doesn't change Tuesday" {
  season = careful_nights([none, none, :crispin])
  wednesday = season.reports[2]
  expect wednesday.before.against(:crispin) == 2
  expect believes(wednesday, "Sometimes I write poems about Otto.")
  expect wednesday.fates() == [:kept, :kept, :guessed]
  expect wednesday.ruins().map(ruin => (ruin.person, ruin.rumors)) == [(:otto, 8)]
  expect season.reports.map(report => report.verdict()) == [:protected, :protected, :exposed]
}

test "apologies to Otto on Wednesday and Crispin on Thursday ruin nobody" {
  season = careful_nights([none, none, :otto, :crispin, none])
  expect season.reports[2].before.against(:otto) == 5
  expect season.reports[3].before.against(:crispin) == 5
  expect believes(season.reports[3], "That’s no ghost, that’s Desmond testing the skull!")
  expect season.reports.all(report => report.ruins().is_empty() and report.verdict() == :protected)
  expect season.ending() == :forgiven
  expect replay(season.log(), apologies: season.apologies()) == season
}

test "the same person can have a second apology, for just the rumors since the first" {
  season = careful_nights([none, :otto, :otto, :otto])
  expect season.reports.map(report => report.before.against(:otto)) == [0, 1, 4, 0]
  expect season.apologies() == [none, :otto, :otto, none]
}

test "an apology on Monday, to someone with no rumors or to the ruined counts as none" {
  season = careful_week()
  expect replay(season.log(), apologies: [:gus, :maud, none, none, :crispin, :otto]) == season
}

test "a night's bleeps don't shift if its apology is ignored" {
  log = careful_nights([none, :gus]).log()
  expect replay(log).reports[1].stories.flat_map(story => story.said)[log[1][0]].word.text
    == "lighthouse"
}

// Each name that a listener guessed, with its length, unless another word of their version names or
// suggests someone.
fn unprompted_names(version: Rumor) -> List<(Int, Text)> {
  var names = List<(Int, Text)>()
  for i, piece in version.pieces {
    :guessed(term) = piece.source else continue
    others = (version.pieces[..i] + version.pieces[i + 1..]).map(other => other.text())
    is_prompted = Person.all.any(
      person => others.any(
        word => word == person.label() or Topic.person(person).is_suggested_by(word)
      )
    )
    if term.grammar == :name and not is_prompted { names.push((term.syllables, term.text)) }
  }

  names
}

test "until the first calls, every unprompted name is as forecast, in mid-line too" {
  set_time_limit(120s)
  var rng = random.new(1), lengths = Set<Int>(), checked = 0
  for _ in 0..60 {
    var season = Season()
    for _ in 0..5 {
      var show = show_after(season, draw_apology(season, edit rng))
      board = season.town_after(show.apology)
      while not show.is_over() {
        is_before_calls = show.part == 0
        _ = show.advance(if is_before_calls { 400 } else { 1500 }, rng.below(3) > 0)
        if not is_before_calls { continue }
        for version in show.thoughts() + show.stories.flat_map(story => story.versions) {
          for (syllables, name) in unprompted_names(version) {
            expect name == board.forecast(version.teller, syllables)
            _ = lengths.add(syllables)
            checked += 1
          }
        }
      }

      season.record(show)
    }
  }

  expect lengths == Set.of([1, 2, 3]) and checked > 1000
}

test "an apology changes no earlier clipping, and no forecast but of its own name" (seed: u32) {
  set_time_limit(120s)
  var rng = random.new(seed), season = Season()
  for _ in 0..5 {
    apology = draw_apology(season, edit rng)
    usual = show_after(season, none)
    var show = show_after(season, apology)
    for listener in Listener.all {
      for syllables in 1..=3 {
        name = usual.town.forecast(listener, syllables)
        expect season.town_after(apology).forecast(listener, syllables) == name
          or apology?.label() == name
      }
    }

    expect show.lines[if apology is none { 0 } else { 1 }..] == usual.lines
    earlier = copy season.reports
    show.play_through((_, _) => rng.below(3) == 0)
    season.record(show)
    expect season.reports[..earlier.size] == earlier
  }
}
