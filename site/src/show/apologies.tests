import random
import ../paper/wording { apology_notice }
import ../rules/censor { air }
import ../rules/heard { transcript }
import ../story/week { episodes }
import ../town/listeners { Listener }
import ../town/rumor { Rumor }
import ../town/topics { Person, Topic }
import ../town/vocabulary { vocabulary }
import ./broadcast { Broadcast, Story }
import ./ending { ending_of }
import ./interview { apology_to }
import ./players {
  apology_adjective, apology_name, careful_nights, draw_apology, next_show, play_night,
  spoil_apology, words_in_apology,
}
import ./report { Report }
import ./saved_night { replay, saved_nights }
import ./season { Season }

fn believes(report: Report, text: Str) -> Bool {
  report.beliefs().any(belief => belief.rumor.text() == text)
}

test "Desmond opens with the apology, ahead of his recap" {
  opening = careful_nights([none, :crispin]).reports[1].stories[..2]
  expect opening.all(story => story.speaker == :desmond)
  expect opening.map(story => transcript(air(story.said))) == [
    "Radio Muttering apologizes to Crispin, who is perfectly blameless.",
    "All day the town has talked of one word, “negligee”.",
  ]
}

test "the town takes in an apology to anyone as its line ends, unless the name is bleeped" {
  set_time_limit(120s)
  (hides_name, hides_adjective) = (each(false, true), each(false, true))
  season = careful_nights([none])
  before = season.town_after(none)
  for person in Person.all {
    var show = Broadcast(episodes[1], before, apology: person)
    last = show.reel.cues.last_where(cue => cue.line == 0) else panic("the line is empty")
    time = last.airs_at()
    _ = show.advance(6000, false)
    if hides_name { show.toggle(apology_name) }
    if hides_adjective { show.toggle(apology_adjective) }
    _ = show.advance(time - 6001, false)
    expect show.town == before
      and show.bleeps_used() == [hides_name, hides_adjective].count(it => it)
    _ = show.advance(1, false)

    var expected = season.town_after(if hides_name { none } else { person })
    _ = expected.hear(air(show.stories[0].said))
    expect show.town == expected and season.town_after(person) != before
  }
}

test "an apology has its name and one adjective boxed, and neither is a secret or a giveaway" {
  person = each(Person.all)
  words = apology_to(person).words
  name = vocabulary.first_where(term => term.topic == :person(person)) else panic("no such name")
  expect words
      .filter(word => word.can_be_bleeped())
      .map(word => (word.text, word.grammar, Int(word.syllables)))
    == [(person.label(), :name, name.syllables), ("blameless", :adj, 2)]
  expect words.all(word => word.stake == :harmless)
}

test "an apology to Gus that's left alone clears him, and costs no bleep" {
  season = careful_nights([none, :gus])
  expect transcript(air(season.reports[1].stories[0].said))
    == "Radio Muttering apologizes to Gus, who is perfectly blameless."
  expect season.reports[1].bleeps() == 8 and season.standings.against(:gus) == 0
}

// Each listener's guesses, from Mrs Pym's to Nan Crake's.
fn guesses_at(story: Story) -> List<Text> {
  story.versions
    .sorted_by(it => Int(it.teller))
    .map(it => it.guesses().map(term => term.text).join(" "))
}

test "with “blameless” covered, the apology starts a rumor that it doesn't withdraw" {
  season = spoil_apology(careful_nights([none]), :gus, ["blameless"])
  tuesday = season.reports[1]
  expect guesses_at(tuesday.stories[0]) == ["naked", "deadly", "bankrupt", "undead"]
  expect believes(tuesday, "Radio Muttering apologizes to Gus, who is perfectly deadly.")
  expect (tuesday.calls[1].teller, tuesday.calls[1].text())
    == (:farthing, "Radio Muttering apologizes to Gus, who is perfectly bankrupt.")
  expect tuesday.verdict() == :safe and tuesday.bleeps() == 9
  expect apology_notice(tuesday)
    == "Radio Muttering has apologized to Gus the baker, and withdrawn 1 rumor."
  expect season.standings.reputations().map(it => (it.person, it.rumors))
    == [(:otto, 5), (:crispin, 2), (:gus, 1), (:desmond, 1)]
}

test "with the name covered, the rumors are withdrawn, but listeners guess as if nobody was chosen" {
  monday = careful_nights([none])
  season = spoil_apology(monday, :crispin, ["Crispin"])
  tuesday = season.reports[1]
  expect transcript(air(tuesday.stories[0].said))
    == "Radio Muttering apologizes to ██, who is perfectly blameless."
  expect guesses_at(tuesday.stories[0]) == ["Crispin", "Crispin", "Desmond", "Crispin"]
  expect apology_notice(tuesday)
    == "Radio Muttering has apologized to Crispin the vicar, and withdrawn 1 rumor."
  expect monday.standings.against(:crispin) == 1
  expect season.standings.against(:crispin)
    == tuesday.beliefs().count(belief => belief.blamed().has(:crispin))

  // Not even a right guess clears him.
  expect season.town_after(none).forecast(:pym, 2) == "Crispin"
}

test "bleeps in the apology count against the allowance" {
  var show = next_show(careful_nights([none]), apology: :gus)
  _ = show.advance(6000, false)
  show.toggle(apology_name)
  show.toggle(apology_adjective)
  expect show.bleeps_used() == 2
  expect spoil_apology(careful_nights([none]), :gus, ["Gus", "blameless"]).reports[1].bleeps() == 10
}

test "an apology to Crispin on Tuesday ruins Otto" {
  season = careful_nights([none, :crispin])
  tuesday = season.reports[1]
  expect believes(tuesday, "Otto held it the whole way, sitting on the demons.")
  expect tuesday.fates() == [:kept, :kept, :kept] and tuesday.bleeps() == 8
  expect season.standings.against(:otto) == 6 and tuesday.verdict() == :ruined
  expect apology_notice(tuesday)
    == "Radio Muttering has apologized to Crispin the vicar, and withdrawn 1 rumor."
}

test "after an apology to Crispin on Wednesday, his own gap is filled as forecast" {
  season = careful_nights([none, none])
  expect Listener.all.map(listener => season.town_after(:crispin).forecast(listener, 2))
    == ["Otto", "Otto", "Desmond", "Otto"]

  var show = next_show(season, apology: :crispin)
  show.play_through((position, word) => position >= words_in_apology and word.text == "Crispin")
  story = show.stories[3]
  expect transcript(air(story.said)).starts_with("I never discuss what ██ does")
  expect story.versions.sorted_by(it => Int(it.teller)).map(it => it.worst_guess().text)
    == ["Otto", "Otto", "Desmond", "Otto"]
}

test "an apology to Crispin on Wednesday exposes Marigold, and Otto's ruin doesn't change Tuesday" {
  season = careful_nights([none, none, :crispin])
  wednesday = season.reports[2]
  expect wednesday.before.against(:crispin) == 2
  expect believes(wednesday, "Sometimes I write poems about Otto.")
  expect wednesday.fates() == [:kept, :kept, :guessed]
  expect wednesday.ruins().map(ruin => (ruin.person, ruin.rumors)) == [(:otto, 8)]
  expect season.reports.map(report => report.verdict()) == [:safe, :safe, :exposed]
}

test "apologies to Otto on Wednesday and Crispin on Thursday ruin nobody" {
  season = careful_nights([none, none, :otto, :crispin, none])
  expect season.reports[2].before.against(:otto) == 5
  expect season.reports[3].before.against(:crispin) == 5
  expect believes(season.reports[3], "That’s no ghost, that’s Desmond testing the skull!")
  expect season.reports.all(report => report.ruins().is_empty() and report.verdict() == :safe)
  expect ending_of(season) == :forgiven
  expect replay(saved_nights(season)).season == season
}

test "the same person can have a second apology, for just the rumors since the first" {
  season = careful_nights([none, :otto, :otto, :otto])
  expect season.reports.map(report => report.before.against(:otto)) == [0, 1, 4, 0]
  expect saved_nights(season).map(night => night.apology) == [none, :otto, :otto, none]
}

// Each name that a listener guessed, with its length, unless another word of their version names or
// suggests someone.
fn unprompted_names(version: Rumor) -> List<(Int, Text)> {
  var names = List<(Int, Text)>()
  for i, piece in version.pieces {
    :guessed(term) = piece.source else continue
    others = (version.pieces[..i] + version.pieces[i + 1..]).map(other => other.text())
    is_prompted = Person.all.any(
      person => others.any(
        word => word == person.label() or Topic.person(person).is_suggested_by(word)
      )
    )
    if term.grammar == :name and not is_prompted { names.push((term.syllables, term.text)) }
  }

  names
}

test "until the first calls, every unprompted name is as forecast, in mid-line too" {
  set_time_limit(120s)
  var rng = random.new(1), lengths = Set<Int>(), checked = 0
  for _ in 0..60 {
    var season = Season()
    for _ in 0..5 {
      var show = next_show(season, apology: draw_apology(season, edit rng))
      (chosen, usual) = (season.town_after(show.apology), season.town_after(none))
      while not show.is_over() {
        is_before_calls = show.part == 0
        _ = show.advance(if is_before_calls { 400 } else { 1500 }, rng.below(3) > 0)
        if not is_before_calls { continue }

        board = if show.said_so_far().get(apology_name)?.is_covered == true {
          usual
        } else {
          chosen
        }

        for version in show.thoughts() + show.stories.flat_map(story => story.versions) {
          for (syllables, name) in unprompted_names(version) {
            expect name == board.forecast(version.teller, syllables)
            _ = lengths.add(syllables)
            checked += 1
          }
        }
      }

      season.record(show)
    }
  }

  expect lengths == Set.of([1, 2, 3]) and checked > 1000
}

test "an apology changes no earlier clipping, and no forecast but of its own name" (seed: u32) {
  set_time_limit(120s)
  var rng = random.new(seed), season = Season()
  for _ in 0..5 {
    apology = draw_apology(season, edit rng)
    usual = next_show(season)
    show = next_show(season, apology: apology)
    for listener in Listener.all {
      for syllables in 1..=3 {
        name = usual.town.forecast(listener, syllables)
        expect season.town_after(apology).forecast(listener, syllables) == name
          or apology?.label() == name
      }
    }

    expect show.lines[if apology is none { 0 } else { 1 }..] == usual.lines
    earlier = copy season.reports
    play_night(edit season, apology, (_, _) => rng.below(3) == 0)
    expect season.reports[..earlier.size] == earlier
  }
}
