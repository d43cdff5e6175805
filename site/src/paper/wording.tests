import ../show/players { careful_nights, careful_week, nights_of, play_night, play_week }
import ../show/saved_night { replay, saved_nights }

test "a night of guessed names has no word for a headline" {
  season = play_week(word => word.text == "Maud")
  expect headline(season.reports[0]) == "Tongues wag about doctor"
  expect standfirst(season.reports[0]).ends_with("had 1 bleep. By breakfast, the town had 1 rumor.")
}

test "if the confession is covered too, the town blames whoever it has talked of most" {
  season = play_week(word => word.stake != :harmless)
  expect last_word(season).ends_with(
    "Crispin the vicar, and something to do with witchcraft. Crispin ends the week ruined."
  )
}

test "the scapegoat goes by the rumors that still stand" {
  var season = careful_nights([none, none, :otto, :crispin])
  play_night(edit season, none, (_, word) => word.stake != :harmless)
  expect last_word(season).contains("The town has settled on Desmond the radio host")
}

fn saturday_headline(bleeps: [List<Int>]) -> Text {
  last_headline(ending_of(replay(nights_of(bleeps)).season))
}

// The careful week, with these words covered on Friday too. 146 is "cracked", and 148 is "bell".
fn headline_after_care(also_covered: [Int]) -> Text {
  var bleeps = saved_nights(careful_week()).map(night => night.bleeps)
  bleeps[4].extend(also_covered)
  saturday_headline(bleeps)
}

test headline_after_care {
  [146]      => "Agnes rings, but at a price"
  [148]      => "Agnes rings, but at a price"
  [146, 148] => "Bell returns, nobody knows how"
}

// With no calls on Friday, "cracked" is 111 and "bell" is 113.
test saturday_headline {
  [[], [], [], [], [111]]      => "Postwoman admits what we all knew"
  [[], [], [], [], [113]]      => "Postwoman admits what we all knew"
  [[], [], [], [], [111, 113]] => "Bell back, postwoman sacked"
}

test "each of the twelve has a downfall of their own" {
  expect Set.of(Person.all.map(person => "{downfall(person)}")).size == 12
}

fn with_ruined(people: [Person]) -> Standings {
  var standings = Standings()
  standings.add(:gus, [:money; 5])
  for person in people { standings.add(person, [:crime; 6]) }
  standings
}

test "every ending names the ruined, and nobody else" {
  ending = each(Ending.at_a_price, Ending.old_news, Ending.sacked, Ending.scapegoat)
  expect closing_words(ending, with_ruined([:maud])).ends_with(". Maud ends the week ruined.")
  expect closing_words(ending, with_ruined([:maud, :tilly, :otto]))
    .ends_with(". Tilly, Otto and Maud end the week ruined.")
  expect not closing_words(ending, with_ruined([])).contains("ruined")
}

test "no ending has Tilly come out of it well if she's ruined" {
  (ending, comfort) = each(
    (Ending.at_a_price, "asked her to ring"),
    (Ending.old_news, "keeps her round"),
    (Ending.scapegoat, "safe for ever"),
  )
  expect closing_words(ending, with_ruined([:maud])).contains(comfort)
  expect not closing_words(ending, with_ruined([:maud, :tilly])).contains(comfort)
}

test "Tilly isn't the scapegoat, even if she's the worst off" {
  expect closing_words(:scapegoat, with_ruined([:tilly]))
    == "The bell is the one thing that nobody holds against Tilly. The town has settled on Gus the baker, and something to do with embezzlement. Tilly ends the week ruined."
}
