import ../show/players { careful_week, play_week }
import ../show/season { replay }

test "a night of guessed names has no word for a headline" {
  season = play_week(word => word.text == "Maud")
  expect headline(season.reports[0]) == "Tongues wag about doctor"
  expect standfirst(season.reports[0]).ends_with("had 1 bleep. By breakfast, the town had 1 rumor.")
}

test "if the confession is covered too, the town blames whoever it has talked of most" {
  season = play_week(word => word.stake != :harmless)
  expect last_word(season).ends_with("Crispin the vicar, and something to do with witchcraft.")
}

fn saturday_headline(log: [List<Int>]) -> Text { last_headline(replay(log).ending()) }

// The careful week, with these words covered on Friday too. 146 is "cracked", and 148 is "bell".
fn headline_after_care(also_covered: [Int]) -> Text {
  var log = careful_week().log()
  log[4].extend(also_covered)
  saturday_headline(log)
}

test headline_after_care {
  [146]      => "Agnes rings, postwoman forgiven"
  [148]      => "Agnes rings, postwoman forgiven"
  [146, 148] => "Bell returns, nobody knows how"
}

// With no calls on Friday, "cracked" is 111 and "bell" is 113.
test saturday_headline {
  [[], [], [], [], [111]]      => "Postwoman admits what we all knew"
  [[], [], [], [], [113]]      => "Postwoman admits what we all knew"
  [[], [], [], [], [111, 113]] => "Bell back, postwoman sacked"
}

test "each of the twelve has a downfall of their own" {
  expect Set.of(Person.all.map(person => "{downfall(person)}")).size == 12
}
