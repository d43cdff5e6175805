import random
import test_tabs { BrowserTab, css, open_tab, wait }
import ./playing {
  SilentSpeaker, cover, open_with_log, start_monday, wait_for_morning, wait_to_hear,
}
import ./sound/speaker { Speaker }
import ./story/week { episodes }

with test_tabs, Speaker = SilentSpeaker {}

test "a finished night and its gossip outlast a reload" {
  set_time_limit(120s)
  tab = start_monday()
  cover(tab, ["buns"])
  wait_for_morning(tab)
  tab.reload()
  tab.set_frame_rate(5)
  tab.click("Carry on with Tuesday")
  tab.click("Go on air")
  wait_to_hear(tab, "All day the town has talked of one word, “thugs”.")
}

test "a night that's taken back stays forgotten, and the earlier ones are kept" {
  set_time_limit(120s)
  tab = open_with_log([[]])
  tab.click("Carry on with Tuesday")
  tab.click("Go on air")
  wait_for_morning(tab)
  tab.click("Do Tuesday again")
  tab.reload()
  expect tab.is_visible("Carry on with Tuesday")
}

test "a new week is started only once that's confirmed" {
  tab = open_with_log([[], []])
  tab.click("Start a new week")
  tab.click("Cancel")
  expect tab.is_visible("Carry on with Wednesday")
  tab.click("Start a new week")
  tab.click("Start over")
  expect tab.is_visible("Monday · Broadcast 1 of 5")
  tab.reload()
  expect tab.is_visible("Start your shift")
}

test "a tab that was left open doesn't erase the nights that another has played since" {
  set_time_limit(120s)
  left_open = start_monday()
  wait_for_morning(left_open)

  other = open_tab("/")
  other.set_frame_rate(5)
  other.click("Carry on with Tuesday")
  other.click("Go on air")
  wait_for_morning(other)

  if left_open.is_visible("Do Monday again") { left_open.click("Do Monday again") }
  other.reload()
  expect other.is_visible("Carry on with Wednesday")
  expect left_open.is_visible("Carry on with Wednesday")
}

// A frozen tab doesn't hear of another's save, so it finds out only when it tries to save.
test "whatever another tab saves, a step changes just the week that the player was shown" {
  set_time_limit(120s)
  var rng = random.new(each(0..6))
  var shown = draw_week(edit rng), expected = copy shown
  tab = open_with_log(shown)
  for _ in 0..25 {
    if rng.below(4) == 0 {
      expected = draw_week(edit rng)
      is_heard = rng.below(2) == 0 and expected != saved_week(tab)
      tab.store(:local, "week", json.encode(Week { nights: expected }), is_heard: is_heard)
      if is_heard { shown = expected }
    } else if take_step(tab, shown, edit rng) is some(asked_for) {
      if shown == expected { expected = asked_for }
      shown = expected
    }

    expect saved_week(tab) == expected
    if tab.is_visible("Go on air") {
      expect tab.is_visible("{episodes[shown.size].day} · Broadcast {shown.size + 1} of 5")
    }
  }
}

// Two weeks of one length can differ in whether Monday's "bell" was covered.
fn draw_week(edit rng: random.Rng) -> List<List<Int>> {
  var nights = List.filled(rng.below(6), List<Int>())
  if not nights.is_empty() and rng.below(2) == 0 { nights[0].push(3) }
  nights
}

fn saved_week(tab: BrowserTab) -> List<List<Int>> {
  json.decode<Week>(tab.stored(:local, "week") else panic("nothing is saved")).nights
}

// Sits out the show, or presses any button. If that asks for a change to the week, this returns
// what the week should become.
fn take_step(tab: BrowserTab, week: [List<Int>], edit rng: random.Rng) -> List<List<Int>>? {
  if tab.is_visible("Bleep") {
    wait(3m)
    return week + [List<Int>()]
  }

  buttons = tab.texts(css(".primary, .ghost:not(.icon)"))
  button = buttons[rng.below(buttons.size)]
  tab.click(button)
  if button == "Start a new week" {
    tab.click("Start over")
    return []
  }

  night = try episodes.find_where(episode => button == "Do {episode.day} again")
  expect night == week.size - 1
  week[..night]
}

test "the week goes on when the browser can't save it" {
  set_time_limit(120s)
  tab = open_with_log([[]])
  tab.set_storage_full(true)
  for way_in in ["Carry on with Tuesday", "On to Wednesday", "On to Thursday"] {
    expect saved_week(tab).size == 1
    tab.click(way_in)
    tab.click("Go on air")
    if way_in == "On to Thursday" { tab.set_storage_full(false) }
    wait_for_morning(tab)
  }

  expect saved_week(tab).size == 4
}

test "a damaged save doesn't stop the game" {
  tab = open_with_log([[-1, 0, 100_000]])
  expect tab.is_visible("Carry on with Tuesday")
  tab.store(:local, "week", "static")
  tab.reload()
  expect tab.is_visible("Start your shift")
}

test "the sound stays off after a reload" {
  tab = open_tab("/")
  tab.click("Mute")
  tab.reload()
  expect tab.is_visible("Unmute")
}
