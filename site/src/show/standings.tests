import random
import ./players { careful_week, frantic_week, is_dangerous, play_night }
import ./report { Report, Verdict }
import ./season { Season }

fn counts(reputations: [Reputation]) -> Text {
  reputations.map(it => "{it.person.label()} {it.rumors}").join(", ")
}

fn ruins_by_night(season: Season) -> List<Text> {
  season.reports.map(report => counts(report.ruins()))
}

test "five rumors ruin nobody, and six do" {
  var standings = Standings()
  standings.add(:maud, [:crime; 5])
  expect not standings.is_ruined(:maud)
  standings.add(:maud, [:money])
  expect Person.all.filter(person => standings.is_ruined(person)) == [:maud]
}

test "a careful week ruins Crispin on Thursday, and his rumors go on mounting" {
  season = careful_week()
  expect ruins_by_night(season) == ["", "", "", "Crispin 8", ""]
  expect season.standings.against(:crispin) == 9 and season.standings.is_ruined(:crispin)
  expect season.standings.against(:otto) == 5 and not season.standings.is_ruined(:otto)
}

test "notorious outranks ruined" {
  monday = frantic_week(nights: 1)
  expect monday.reports[0].verdict() == :notorious
  expect ruins_by_night(monday) == ["Gus 10"]
  expect counts(monday.standings.reputations()) == "Gus 10, Otto 2, Crispin 2, Finch 1"
}

// A plain account of the week, with a row for each person that a believed rumor stuck to.
data Ledger { rows: List<(Person, Theme)> = [], ruined: List<Person> = [] }

fn Ledger.themes(self, person: Person) -> List<Theme> {
  @rows.filter(row => row.0 == person).map(row => row.1)
}

// Returns those who are newly ruined.
fn Ledger.enter(edit self, report: Report) -> List<Person> {
  for story in report.stories {
    believed = story.versions.first() else continue
    var named = Person.all.filter(person => believed.pieces.any(it => it.text() == person.label()))
    if named.is_empty() { named.push(story.speaker) }
    for person in named { @rows.push((person, believed.teller.obsession)) }
  }

  fallen = Person.all.filter(person => @themes(person).size >= 6 and not @ruined.has(person))
  @ruined.extend(fallen)
  fallen
}

fn Ledger.verdict(self, report: Report) -> Verdict {
  if report.fates().any(fate => fate != :kept) { return :exposed }
  if report.bleeps() > report.episode.allowance { return :notorious }
  if @ruined.has(report.episode.guest) { :ruined } else { :safe }
}

test "drawn weeks, with apologies asked for anyone, agree with a plain ledger" {
  set_time_limit(120s)
  var verdicts_seen = Set<Verdict>(), apologies_made = 0
  for seed in 0..150 {
    var rng = random.new(seed), season = Season(), ledger = Ledger {}, verdicts = List<Verdict>()
    for _ in 0..5 {
      asked = Person.all[rng.below(Person.all.size)]
      withdrawn = ledger.themes(asked).size
      is_allowed = withdrawn > 0 and not ledger.ruined.has(asked)
      spare_percent = [0, 10, 50][rng.below(3)]
      play_night(
        edit season,
        asked,
        (_, word) => is_dangerous(word) or rng.below(100) < spare_percent,
      )
      report = season.reports[verdicts.size]

      expect report.apology == if is_allowed { some(asked) } else { none }
      if is_allowed {
        expect report.before.against(asked) == withdrawn
        ledger.rows.retain(row => row.0 != asked)
        apologies_made += 1
      }

      fallen = ledger.enter(report)
      expect report.ruins().map(ruin => ruin.person).sorted_by(person => Int(person)) == fallen
      verdicts.push(ledger.verdict(report))
      expect season.reports.map(it => it.verdict()) == verdicts

      board = season.standings.reputations()
      expect board.map(it => it.person)
        == Person.all
          .filter(person => not ledger.themes(person).is_empty())
          .sorted_by(person => -Int(ledger.themes(person).size))
      for it in board {
        themes = ledger.themes(it.person)
        expect it.rumors == themes.size and it.is_ruined == ledger.ruined.has(it.person)
        expect Theme.all.all(
          other => themes.count(one => one == other) <= themes.count(one => one == it.theme)
        )
      }
    }

    for verdict in verdicts { _ = verdicts_seen.add(verdict) }
  }

  expect verdicts_seen == Set.of(Verdict.all) and apologies_made > 100
}
