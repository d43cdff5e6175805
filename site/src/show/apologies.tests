import ../paper/wording { apology_notice }
import ../rules/censor { air }
import ../rules/heard { transcript }
import ../town/listeners { Listener }
import ../town/topics { Person }
import ./broadcast { Broadcast }
import ./interview { apology_to }
import ./players { careful_nights, careful_week }
import ./report { Report }
import ./season { Season, replay }

fn show_after(season: Season, apology: Person?) -> Broadcast {
  season.next_broadcast(apology: apology) else panic("the week is over")
}

fn believes(report: Report, text: Str) -> Bool {
  report.beliefs().any(belief => belief.rumor.text() == text)
}

test "Desmond opens with the apology, ahead of his recap" {
  opening = careful_nights([none, :crispin]).reports[1].stories[..2]
  expect opening.all(story => story.speaker == :desmond)
  expect opening.map(story => transcript(air(story.said))) == [
    "Radio Muttering apologizes to Crispin, who has done nothing at all.",
    "All day the town has talked of one word, “negligee”.",
  ]
}

test "no apology has a boxed word" {
  expect Person.all.all(person => apology_to(person).words.all(word => not word.can_be_bleeped()))
}

test "an apology to Crispin on Tuesday ruins Otto" {
  season = careful_nights([none, :crispin])
  tuesday = season.reports[1]
  expect believes(tuesday, "Otto held it the whole way, sitting on the demons.")
  expect tuesday.fates() == [:kept, :kept, :kept] and tuesday.bleeps() == 8
  expect season.standings.against(:otto) == 6 and tuesday.verdict() == :ruined
  expect apology_notice(tuesday)
    == "Radio Muttering has apologized to Crispin the vicar, and withdrawn 1 rumor."
}

test "after an apology to Crispin on Wednesday, his own gap is filled as forecast" {
  var show = show_after(careful_nights([none, none]), :crispin)
  expect Listener.all.map(listener => show.town.forecast(listener, 2))
    == ["Otto", "Otto", "Desmond", "Otto"]

  show.play_through((_, word) => word.text == "Crispin")
  story = show.stories[3]
  expect transcript(air(story.said)).starts_with("I never discuss what ██ does")
  expect story.versions.sorted_by(it => Int(it.teller)).map(it => it.worst_guess().text)
    == ["Otto", "Otto", "Desmond", "Otto"]
}

test "an apology to Crispin on Wednesday exposes Marigold, and Otto's ruin doesn't change Tuesday" {
  season = careful_nights([none, none, :crispin])
  wednesday = season.reports[2]
  expect wednesday.before.against(:crispin) == 2
  expect believes(wednesday, "Sometimes I write poems about Otto.")
  expect wednesday.fates() == [:kept, :kept, :guessed]
  expect wednesday.ruins().map(ruin => (ruin.person, ruin.rumors)) == [(:otto, 8)]
  expect season.reports.map(report => report.verdict()) == [:protected, :protected, :exposed]
}

test "apologies to Otto on Wednesday and Crispin on Thursday ruin nobody" {
  season = careful_nights([none, none, :otto, :crispin, none])
  expect season.reports[2].before.against(:otto) == 5
  expect season.reports[3].before.against(:crispin) == 5
  expect believes(season.reports[3], "That’s no ghost, that’s Desmond testing the skull!")
  expect season.reports.all(report => report.ruins().is_empty() and report.verdict() == :protected)
  expect season.ending() == :forgiven
  expect replay(season.log(), apologies: season.apologies()) == season
}

test "the same person can have a second apology, for just the rumors since the first" {
  season = careful_nights([none, :otto, :otto, :otto])
  expect season.reports.map(report => report.before.against(:otto)) == [0, 1, 4, 0]
  expect season.apologies() == [none, :otto, :otto, none]
}

test "an apology on Monday, to someone with no rumors or to the ruined counts as none" {
  season = careful_week()
  expect replay(season.log(), apologies: [:gus, :maud, none, none, :crispin, :otto]) == season
}

test "a night's bleeps don't shift if its apology is ignored" {
  log = careful_nights([none, :gus]).log()
  expect replay(log).reports[1].stories.flat_map(story => story.said)[log[1][0]].word.text
    == "lighthouse"
}
