import random
import ../rules/words { Word, parse_line }
import ../story/episode { Part }
import ./broadcast { Output }
import ./ending { ending_of }
import ./report { Verdict }
import ./players {
  careful_week, draw_apology, frantic_week, idle_week, literal_week, make_move, play_live,
  play_week,
}

test "with no bleeps, every secret gets out and nobody is slandered" {
  season = idle_week()
  expect season.reports.size == 5
  expect season.reports.all(report => report.fates().all(fate => fate == :aired))
  expect season.standings.reputations().is_empty()
  expect ending_of(season) == :old_news
}

test "covering the secrets and what gives them away protects every guest" {
  season = careful_week()
  expect season.reports.map(report => report.verdict()) == [:protected; 5]
  expect ending_of(season) == :at_a_price
}

test "a right guess loses nothing if it's neither aired nor believed" {
  wednesday = careful_week().reports[2]
  hobbs_guesses = wednesday.stories
    .filter(story => story.said.any(said => said.word.text == "Otto"))
    .flat_map(story => story.versions.filter(version => version.teller == :hobb))
    .map(version => version.guesses().last()?.text else "")
  expect hobbs_guesses == ["Otto", "Otto", "Otto"]
  expect wednesday.fates() == [:kept, :kept, :kept]
}

test "a right guess that a caller airs loses the secret" {
  earlier = careful_week().log()[..2]
  season = replay(earlier + [[25, 30, 41, 44, 90, 94, 98, 114, 132, 139, 144]])
  expect season.reports[2].fates() == [:kept, :kept, :guessed]
  expect season.reports[2].verdict() == :exposed
}

test "covering only the secrets lets the town guess a name every night" {
  expect literal_week().reports.all(report => report.fates().has(:guessed))
}

test "covering everything protects nobody" {
  expect frantic_week().reports.all(report => report.verdict() != :protected)
}

test "a covered verb is guessed to be a verb" {
  expect replay([[97]]).reports[0].beliefs().map(belief => belief.rumor.text())
    == ["I just want to say that I kiss all my loaves by hand."]
}

test "a week is rebuilt exactly from its log" {
  season = careful_week()
  expect replay(season.log()) == season
}

// If this fails, an edit has moved the bleeps in players' saved weeks. Changing a script can do
// that, and so can anything that changes who rings in.
test "a week that's already saved still covers the same words" {
  season = replay([
    [35, 80, 91, 94, 137, 141],
    [48, 62, 65, 80, 89, 98, 145, 149],
    [41, 44, 66, 91, 95, 99, 131, 138, 143],
    [52, 72, 75, 84, 92, 98, 103, 111, 138, 150, 156, 161],
    [29, 37, 39, 74, 77, 81, 91],
  ])

  expect season == careful_week()
}

// The positions of the bleeps among the interview's words, as someone at a radio would count them.
fn bleeps_heard(outputs: [Output]) -> List<Int> {
  var bleeps = List<Int>(), position = 0
  for output in outputs {
    :speech(:studio(_), heard) = output else continue
    if heard.signal is :bleep(_) { bleeps.push(position) }
    position += 1
  }

  bleeps
}

test "a week that was played live is rebuilt exactly from its log, up to any night" (seed: u32) {
  set_time_limit(120s)
  var rng = random.new(seed), season = Season(), heard = List<List<Int>>()
  var apologies = List<Person?>()
  for _ in 0..5 {
    apology = draw_apology(season, edit rng)
    var show = season.next_broadcast(apology: apology) else panic("the week is too short")
    history = play_live(edit show, edit rng)
    season.record(show)

    // An apology is nine words long, and the log counts from its end.
    bleeps = bleeps_heard(history.flat_map(((_, outputs)) => outputs))
    heard.push(bleeps.map(position => if apology is none { position } else { position - 9 }))
    apologies.push(apology)

    expect season.log() == heard and season.apologies() == apologies
    expect replay(heard, apologies: apologies) == season
  }
}

test "the live player covers words in every way, and takes some back" {
  start = Season().next_broadcast() else panic("no broadcast")
  var rng = random.new(1), changes = Set<Text>()
  for _ in 0..5 {
    var played = copy start, show = copy start
    for (move, _) in play_live(edit played, edit rng) {
      before = show.bleeps_used()
      _ = make_move(edit show, move)
      if show.bleeps_used() == before { continue }
      _ = changes.add(match move {
        :wait(_) => "wait"
        :hold(_) => "hold"
        :tap => "tap"
        :click(_) => if show.bleeps_used() > before { "cover" } else { "uncover" }
      })
    }
  }

  expect changes == Set.of<Text>(["hold", "tap", "cover", "uncover"])
}

test "any log can be replayed, and never gives more than five nights" (log: List<List<u8>>) {
  season = replay(log.map(night => night.map(position => Int(position))))
  expect season.reports.size == min(log.size, 5)
}

test "a guest is notorious only past their allowance" {
  (spares, verdict) = each((4, Verdict.protected), (5, Verdict.smothered))
  decoys = ["knead", "loaves", "Maud", "clean", "worried"][..spares]
  monday = play_week(word => word.stake != :harmless or decoys.has(word.text)).reports[0]
  expect monday.bleeps() == 6 + spares and monday.verdict() == verdict
}

// Whether these extra bleeps keep the guest safe, with no secret said beyond the planned answers.
fn steers_clear(take show: Broadcast, before: Standings, decoys: [Word]) -> Bool {
  planned = show.episode.parts.flat_map(answer_words).count(word => word.stake is :secret(_))
  show.play_through((_, word) => word.stake is :secret(_) | :giveaway or decoys.has(word))
  blurted = show.said_so_far().count(said => said.word.stake is :secret(_))
  blurted == planned and Report(show, before).verdict() == :protected
}

fn answer_words(part: Part) -> List<Word> {
  part.answer.flat_map(line => parse_line(line)).filter(word => word.can_be_bleeped())
}

test "one spare bleep before each round of calls can keep the host off a guest's weak spot" {
  night = each(0..5)
  season = replay(careful_week().log()[..night])
  show = season.next_broadcast() else panic("no broadcast")
  parts = show.episode.parts.map(answer_words)
  expect parts[0].any(first => parts[1].any(second => steers_clear(show, season.standings, [
    first,
    second,
  ])))
}
