import ./players { careful_week, frantic_week, idle_week, literal_week, play_week }

test "with no bleeps, every secret gets out and nobody is slandered" {
  season = idle_week()
  expect season.reports.size == 5
  expect season.reports.all(report => report.fates().all(fate => fate == :aired))
  expect season.reputations().is_empty()
  expect season.ending() == :old_news
}

test "covering the secrets and what gives them away protects every guest" {
  season = careful_week()
  expect season.reports.map(report => report.verdict()) == [:protected; 5]
  expect season.ending() == :forgiven
}

test "covering only the secrets lets the town guess a name every night" {
  expect literal_week().reports.all(report => report.fates().has(:guessed))
}

test "covering everything protects nobody" {
  expect frantic_week().reports.all(report => report.verdict() != :protected)
}

test "half a confession isn't one" {
  season = play_week(word => word.stake is :secret(_) | :giveaway or word.text == "cracked")
  expect season.ending() == :scapegoat
}

test "Tilly is sacked if she's found out, and then isn't heard owning up" {
  expect play_week(word => word.stake == :confession).ending() == :sacked
}

test "a week is rebuilt exactly from its log" {
  season = careful_week()
  expect replay(season.log()) == season
}

test "any log can be replayed, and never gives more than five nights" (log: List<List<u8>>) {
  season = replay(log.map(night => night.map(position => Int(position))))
  expect season.reports.size == min(log.size, 5)
}
