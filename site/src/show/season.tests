import random
import ../rules/words { Word, parse_line }
import ../story/episode { Part }
import ./ending { ending_of }
import ./report { Verdict }
import ./players {
  careful_week, frantic_week, idle_week, is_dangerous, literal_week, make_move, next_show,
  nights_of, play_live, play_week,
}
import ./saved_night { replay }
import ./written_saves { otto_phoned_in }

test "with no bleeps, every secret gets out and nobody is slandered" {
  season = idle_week()
  expect season.reports.size == 5
  expect season.reports.all(report => report.fates().all(fate => fate == :aired))
  expect season.standings.reputations().is_empty()
  expect ending_of(season) == :old_news
}

test "covering the secrets and what gives them away keeps every guest safe" {
  season = careful_week()
  expect season.reports.map(report => report.verdict()) == [:safe; 5]
  expect ending_of(season) == :at_a_price
}

test "a right guess loses nothing if it's neither aired nor believed" {
  wednesday = careful_week().reports[2]
  hobbs_guesses = wednesday.stories
    .filter(story => story.said.any(said => said.word.text == "Otto"))
    .flat_map(story => story.versions.filter(version => version.teller == :hobb))
    .map(version => version.guesses().last()?.text else "")
  expect hobbs_guesses == ["Otto", "Otto", "Otto"]
  expect wednesday.fates() == [:kept, :kept, :kept]
}

test "a right guess that a caller airs loses the secret" {
  season = replay(nights_of(otto_phoned_in)).season
  expect season.reports[2].fates() == [:kept, :kept, :guessed]
  expect season.reports[2].verdict() == :exposed
}

test "covering only the secrets lets the town guess a name every night" {
  expect literal_week().reports.all(report => report.fates().has(:guessed))
}

test "covering everything keeps nobody safe" {
  expect frantic_week().reports.all(report => report.verdict() != :safe)
}

test "a covered verb is guessed to be a verb" {
  expect replay(nights_of([[97]])).season.reports[0].beliefs().map(belief => belief.rumor.text())
    == ["I just want to say that I kiss all my loaves by hand."]
}

test "the live player covers words in every way, and takes some back" {
  start = next_show(Season())
  var rng = random.new(1), changes = Set<Text>()
  for _ in 0..5 {
    var played = copy start, show = copy start
    for (move, _) in play_live(edit played, edit rng) {
      before = show.bleeps_used()
      _ = make_move(edit show, move)
      if show.bleeps_used() == before { continue }
      _ = changes.add(match move {
        :wait(_) => "wait"
        :hold(_) => "hold"
        :tap => "tap"
        :click(_) => if show.bleeps_used() > before { "cover" } else { "uncover" }
      })
    }
  }

  expect changes == Set.of<Text>(["hold", "tap", "cover", "uncover"])
}

test "a guest is notorious only past their allowance" {
  (spares, verdict) = each((4, Verdict.safe), (5, Verdict.notorious))
  decoys = ["knead", "loaves", "Maud", "clean", "worried"][..spares]
  monday = play_week(word => word.stake != :harmless or decoys.has(word.text)).reports[0]
  expect monday.bleeps() == 6 + spares and monday.verdict() == verdict
}

// Whether these extra bleeps keep the guest safe, with no secret said beyond the planned answers.
fn steers_clear(take show: Broadcast, before: Standings, decoys: [Word]) -> Bool {
  planned = show.episode.parts.flat_map(answer_words).count(word => word.stake is :secret(_))
  show.play_through((_, word) => is_dangerous(word) or decoys.has(word))
  blurted = show.said_so_far().count(said => said.word.stake is :secret(_))
  blurted == planned and Report(show, before).verdict() == :safe
}

fn answer_words(part: Part) -> List<Word> {
  part.answer.flat_map(line => parse_line(line)).filter(word => word.can_be_bleeped())
}

test "one spare bleep before each round of calls can keep the host off a guest's weak spot" {
  night = each(0..5)
  season = careful_week(nights: night)
  show = next_show(season)
  parts = show.episode.parts.map(answer_words)
  expect parts[0].any(first => parts[1].any(second => steers_clear(show, season.standings, [
    first,
    second,
  ])))
}
