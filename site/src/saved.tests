import random
import test_tabs { BrowserTab, css, open_tab, role, wait }
import ./playing {
  SilentSpeaker, cover, open_with_bleeps, open_with_save, open_with_week, save_of, save_text,
  start_monday, wait_for_morning, wait_to_hear,
}
import ./show/players { careful_nights }
import ./show/written_saves { bleeped_adjective, bleeped_name, careful_monday, careful_tuesday }
import ./sound/speaker { Speaker }
import ./story/week { episodes }

with test_tabs, Speaker = SilentSpeaker {}

test "a finished night and its gossip outlast a reload" {
  set_time_limit(120s)
  tab = start_monday()
  cover(tab, ["buns"])
  wait_for_morning(tab)
  tab.reload()
  tab.set_frame_rate(5)
  tab.click("Carry on with Tuesday")
  tab.click("Go on air")
  wait_to_hear(tab, "All day the town has talked of one word, “thugs”.")
}

test "a night that's taken back stays forgotten, and the earlier ones are kept" {
  set_time_limit(120s)
  tab = open_with_bleeps([[]])
  tab.click("Carry on with Tuesday")
  tab.click("Go on air")
  wait_for_morning(tab)
  tab.click("Do Tuesday again")
  tab.click("Start Tuesday over")
  tab.reload()
  expect tab.is_visible("Carry on with Tuesday")
}

test "a new week is started only once that's confirmed" {
  tab = open_with_bleeps([[], []])
  tab.click("Start a new week")
  tab.click("Cancel")
  expect tab.is_visible("Carry on with Wednesday")
  tab.click("Start a new week")
  tab.click("Start over")
  expect tab.is_visible("Monday · Broadcast 1 of 5")
  tab.reload()
  expect tab.is_visible("Start your shift")
}

test "a question is withdrawn if another tab changes the week while it's open" {
  set_time_limit(120s)
  left_open = open_with_bleeps([[]])
  left_open.click("Start a new week")
  expect left_open.is_visible("Start over")

  other = open_tab("/")
  other.set_frame_rate(5)
  other.click("Carry on with Tuesday")
  other.click("Go on air")
  wait_for_morning(other)

  expect not left_open.is_visible("Start over")
  expect left_open.is_visible("Carry on with Wednesday")
  expect saved_week(left_open) == [[], []]
}

test "a tab that was left open doesn't erase the nights that another has played since" {
  set_time_limit(120s)
  left_open = start_monday()
  wait_for_morning(left_open)

  other = open_tab("/")
  other.set_frame_rate(5)
  other.click("Carry on with Tuesday")
  other.click("Go on air")
  wait_for_morning(other)

  expect left_open.is_visible("Your week has changed in another tab.")
  left_open.click("Carry on with Wednesday")
  other.reload()
  expect other.is_visible("Carry on with Wednesday")
  expect not other.is_visible("Your week has changed in another tab.")
}

test "of two tabs that are on air at once, the first to finish has its night saved" {
  set_time_limit(120s)
  first = start_monday()
  second = start_monday()

  // The calls that this brings make the second show longer.
  cover(second, ["bell"])
  wait_for_morning(first)
  expect saved_week(first) == [[]]
  expect second.is_visible("Carry on with Tuesday")
}

// A frozen tab doesn't hear of another's save, so it finds out only when it tries to save.
test "whatever another tab saves, a step changes just the week that the player was shown" {
  set_time_limit(480s)
  var rng = random.new(each(0..4))
  var shown = draw_change([], edit rng), expected = copy shown
  var question: Question? = none
  tab = open_with_bleeps(shown)
  for _ in 0..30 {
    if rng.below(4) == 0 {
      expected = draw_change(expected, edit rng)
      is_heard = rng.below(2) == 0 and expected != saved_week(tab)
      tab.store(:local, "week", json.encode(Week { nights: expected }), is_heard: is_heard)
      if is_heard and shown != expected {
        shown = expected
        question = none
      }
    } else if take_step(tab, shown, edit question, edit rng) is some(asked_for) {
      if shown == expected { expected = asked_for }
      shown = expected
    }

    expect tab.is_visible("Cancel") == (question is not none)
    expect saved_week(tab) == expected
    if tab.is_visible("Go on air") {
      expect tab.is_visible("{episodes[shown.size].day} · Broadcast {shown.size + 1} of 5")
    }
  }
}

// A week of any length, or this one with a change of mind about Monday's "bell".
fn draw_change(take week: List<List<Int>>, edit rng: random.Rng) -> List<List<Int>> {
  if week.is_empty() or rng.below(2) == 0 { return List.filled(rng.below(6), List<Int>()) }
  week[0] = if week[0].is_empty() { [3] } else { [] }
  week
}

fn saved_week(tab: BrowserTab) -> List<List<Int>> {
  json.decode<Week>(tab.stored(:local, "week") else panic("nothing is saved")).nights
}

// The button that says yes, and how many nights that leaves.
data Question { yes: Text, kept: Int }

// Answers the question, sits out the show, or presses any button. If that asks for a change to the
// week, this returns what the week should become.
fn take_step(
  tab: BrowserTab,
  week: [List<Int>],
  edit question: Question?,
  edit rng: random.Rng,
) -> List<List<Int>>? {
  if question.take() is some(asked) {
    agrees = rng.below(4) > 0
    tab.click(if agrees { asked.yes[..] } else { "Cancel" })
    return if agrees { week[..asked.kept] } else { none }
  }

  if tab.is_visible(role(:button, "Bleep")) {
    wait(3m)
    return week + [List<Int>()]
  }

  buttons = tab.texts(css(".primary, .ghost:not(.icon)"))
  button = buttons[rng.below(buttons.size)]
  tab.click(button)
  if button == "Start a new week" { question = Question { yes: "Start over", kept: 0 } }
  if episodes.find_where(episode => button == "Do {episode.day} again") is some(night) {
    expect night == week.size - 1
    question = Question { yes: "Start {episodes[night].day} over", kept: night }
  }

  none
}

test "a yes never costs a night of a week that changed while the question was open" {
  set_time_limit(120s)
  (button, yes) = each(("Do Friday again", "Start Friday over"), ("Start a new week", "Start over"))
  changed: List<List<Int>> = each([[], [], [], []], [[], [], [], [], [111]])
  is_heard = each(true, false)

  tab = open_with_bleeps([[], [], [], [], []])
  tab.click("Read your clippings")
  tab.click(button)
  expect tab.is_visible(yes)
  tab.store(:local, "week", json.encode(Week { nights: changed }), is_heard: is_heard)
  if tab.is_visible(yes) { tab.click(yes) }

  expect saved_week(tab) == changed
  expect tab.is_visible("Your week has changed in another tab.")
}

test "the week goes on when the browser can't save it" {
  set_time_limit(480s)
  tab = open_with_bleeps([[]])
  tab.set_storage_full(true)
  for way_in in ["Carry on with Tuesday", "On to Wednesday", "On to Thursday"] {
    expect saved_week(tab).size == 1
    tab.hide()
    tab.show()
    tab.click(way_in)
    tab.click("Go on air")
    if way_in == "On to Thursday" { tab.set_storage_full(false) }
    wait_for_morning(tab)
  }

  expect saved_week(tab).size == 4
}

test "positions that are out of order, repeated or on no box aren't damage, and the next save tidies them" {
  set_time_limit(120s)
  untidy = `{"nights":[[141,35,35,0,80,91,94,137,999]]}`
  tab = open_with_save(untidy)
  expect tab.count(role(:alert)) == 0
  tab.click("Read Monday’s clipping")
  expect tab.is_visible("Gus is safe")
  expect tab.has_text(css(".standfirst"), "had 6 bleeps. By breakfast, the town had 4 rumors.")
  expect tab.stored(:local, "week") == untidy

  tab.click("On to Tuesday")
  tab.click("Go on air")
  wait_for_morning(tab)
  expect tab.stored(:local, "week")
    == `{"nights":[[35,80,91,94,137,141],[]],"apologies":[null,null]}`
}

test "a position on a word with no box, or past the end of the night, is ignored" {
  tab = open_with_bleeps([[0, 100_000]])
  expect tab.is_visible("Carry on with Tuesday")
}

test "a save that can't be read counts as no week" {
  tab = open_with_save("static")
  expect tab.is_visible("Start your shift") and tab.count(role(:alert)) == 0
}

test "a save that's unreadable, untidy or damaged isn't mistaken for another tab's" {
  set_time_limit(120s)
  (text, nights_after) =
    each(("static", 1), (`{"nights":[[0]]}`, 2), (save_text([[bleeped_adjective]], `[]`), 1))
  tab = open_with_save(text)
  tab.click(css(".primary"))
  tab.click("Go on air")
  wait_for_morning(tab)
  expect saved_week(tab).size == nights_after
}

test "the sound stays off after a reload" {
  tab = open_tab("/")
  tab.click("Mute")
  tab.reload()
  expect tab.is_visible("Unmute")
}

test "doing a night again takes back its apology, and keeps the earlier ones" {
  set_time_limit(120s)
  tab = open_with_week(careful_nights([none, none, :otto, :crispin, :desmond]))
  tab.click("Read your clippings")
  expect tab.count(css(".apology")) == 3
  tab.click("Do Friday again")
  tab.click("Start Friday over")
  expect tab.stored(:local, "week") == save_of(careful_nights([none, none, :otto, :crispin]))
}

test "a week that differs only in an apology is another week, whether or not this tab hears" {
  set_time_limit(120s)
  theirs = `{"nights":[[35],[]],"apologies":[null,"otto"]}`
  tab = open_with_bleeps([[35], []])
  tab.click("Start a new week")
  tab.store(:local, "week", theirs, is_heard: each(true, false))
  if tab.is_visible("Start over") { tab.click("Start over") }
  expect tab.is_visible("Your week has changed in another tab.")
  expect tab.stored(:local, "week") == theirs
}

test "a saved apology that isn't allowed counts as none, and costs no night" {
  set_time_limit(120s)

  // Monday's one rumor is about Otto.
  (apologies, count) = each(
    (`[null,"otto"]`, 1),
    (`["otto","maud"]`, 0),
    (`[null,"Old Agnes"]`, 0),
    (`[null,null,null,null,null,"otto"]`, 0),
  )
  tab = open_with_save(save_text([[35], [], [], [], []], apologies))
  tab.click("Read your clippings")
  expect tab.count(css(".pasted")) == 5 and tab.count(css(".apology")) == count
  tab.click("Do Friday again")
  tab.click("Start Friday over")
  expect tab.is_visible("Friday · Broadcast 5 of 5")
}

// Tuesday's "blameless" is covered, but Maud has no rumors to apologize for.
const damaged_tuesday =
  save_text([careful_monday, [bleeped_adjective, 62, 89, 98, 145, 149]], `[null,"maud"]`)

test "a save that has lost a bleeped apology says so, until that night is done again" {
  set_time_limit(120s)
  tab = open_with_save(damaged_tuesday)
  for _ in 0..2 {
    expect tab.texts(role(:alert)) == ["Your saved week is damaged from Tuesday on"]
    expect tab.texts(css(".choices button"))
      == ["Carry on with Tuesday", "Read Monday’s clipping", "Start a new week"]
    expect tab.stored(:local, "week") == damaged_tuesday
    tab.reload()
  }

  tab.set_frame_rate(5)
  tab.click("Carry on with Tuesday")
  tab.click("Go on air")
  wait_for_morning(tab)
  tab.reload()
  expect tab.count(role(:alert)) == 0 and tab.is_visible("Carry on with Wednesday")
}

test "a save that's damaged from Monday on says so, and the week starts afresh" {
  tab = open_with_bleeps([[bleeped_adjective, 0, 100_000]])
  expect tab.texts(role(:alert)) == ["Your saved week is damaged from Monday on"]
  expect tab.is_visible("Start your shift")
}

test "a save isn't damaged by an ignored apology that has no bleep in it" {
  tab = open_with_save(save_text([careful_monday, careful_tuesday], `[null,"maud"]`))
  expect tab.count(role(:alert)) == 0
  tab.click("Read Tuesday’s clipping")
  expect tab.is_visible("Otto is safe")
}

test "finishing a damaged night replaces the later ones too, and leaving it unfinished doesn't" {
  set_time_limit(120s)
  apologies = each(`[]`, `[null,null,"otto"]`, `[null,"Old Agnes"]`)
  text = save_text([[35], [bleeped_name], [], []], apologies)
  tab = open_with_save(text)
  expect tab.texts(role(:alert)) == ["Your saved week is damaged from Tuesday on"]
  tab.click("Carry on with Tuesday")
  tab.click("Go on air")
  wait(30s)
  expect tab.stored(:local, "week") == text
  wait_for_morning(tab)
  expect saved_week(tab) == [[35], []]
}

test "doing the night before the damage again says that the damaged nights will go too" {
  tab = open_with_save(damaged_tuesday)
  tab.click("Read Monday’s clipping")
  tab.click("Do Monday again")
  expect tab.has_text(css("dialog"), "The damaged nights, from Tuesday on, will go too.")
  expect tab.stored(:local, "week") == damaged_tuesday
  tab.click("Start Monday over")
  expect saved_week(tab).is_empty()
}

test "a new week leaves nothing of a damaged one" {
  tab = open_with_save(damaged_tuesday)
  tab.click("Start a new week")
  tab.click("Start over")
  expect tab.stored(:local, "week") == `{"nights":[],"apologies":[]}`
  tab.reload()
  expect tab.count(role(:alert)) == 0
  expect tab.texts(css(".choices button")) == ["Start your shift"]
}

test "the notice of damage follows another tab's save, and a sixth night isn't damage" {
  tab = open_with_save(damaged_tuesday)
  tab.store(:local, "week", save_text([[], [], [], [], [], [bleeped_adjective]], `[]`))
  expect tab.texts(role(:alert)) == ["Your week has changed in another tab."]
  tab.store(:local, "week", save_text([[], [], [], [], [bleeped_adjective]], `[]`))
  expect tab.texts(role(:alert))
    == ["Your week has changed in another tab.", "Your saved week is damaged from Friday on"]
}
