import ../show/players { play_week }

test "a night of guessed names has no word for a headline" {
  season = play_week(word => word.text == "Maud")
  expect headline(season.reports[0]) == "Tongues wag about doctor"
  expect standfirst(season.reports[0]).ends_with("had 1 bleep. By breakfast, the town had 1 rumor.")
}

test "if the confession is covered too, the town blames whoever it has talked of most" {
  season = play_week(word => word.stake != :harmless)
  expect last_word(season).ends_with("Crispin the vicar, and something to do with witchcraft.")
}
