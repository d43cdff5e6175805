import ./players { is_dangerous, play_week }

test "half a confession is one" {
  season = play_week(word => is_dangerous(word) or word.text == "cracked")
  expect ending_of(season) == :at_a_price
}

test "Tilly is sacked if she's found out, and then isn't heard owning up" {
  expect ending_of(play_week(word => word.stake == :confession)) == :sacked
}
