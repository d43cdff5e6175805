import ./players { careful_week, frantic_week }
import ./season { Season, replay }

fn counts(reputations: [Reputation]) -> Text {
  reputations.map(it => "{it.person.label()} {it.rumors}").join(", ")
}

fn ruins_by_night(season: Season) -> List<Text> {
  season.reports.map(report => counts(report.ruins()))
}

test "five rumors ruin nobody, and six do" {
  var standings = Standings()
  standings.add(:maud, [:crime; 5])
  expect not standings.is_ruined(:maud)
  standings.add(:maud, [:money])
  expect Person.all.filter(person => standings.is_ruined(person)) == [:maud]
}

test "a careful week ruins Crispin on Thursday, and his rumors go on mounting" {
  season = careful_week()
  expect ruins_by_night(season) == ["", "", "", "Crispin 8", ""]
  expect season.standings.against(:crispin) == 9 and season.standings.is_ruined(:crispin)
  expect season.standings.against(:otto) == 5 and not season.standings.is_ruined(:otto)
}

test "notorious outranks ruined" {
  monday = replay(frantic_week().log()[..1])
  expect monday.reports[0].verdict() == :smothered
  expect ruins_by_night(monday) == ["Gus 10"]
  expect counts(monday.standings.reputations()) == "Gus 10, Otto 2, Crispin 2, Finch 1"
}
