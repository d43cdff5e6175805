import test_tabs { open_tab }
import ./playing {
  SilentSpeaker, cover, open_with_log, start_monday, wait_for_morning, wait_to_hear,
}
import ./sound/speaker { Speaker }

with test_tabs, Speaker = SilentSpeaker {}

test "a finished night and its gossip outlast a reload" {
  set_time_limit(120s)
  tab = start_monday()
  cover(tab, ["buns"])
  wait_for_morning(tab)
  tab.reload()
  tab.set_frame_rate(5)
  tab.click("Carry on with Tuesday")
  tab.click("Go on air")
  wait_to_hear(tab, "All day the town has talked of one word, “thugs”.")
}

test "a night that's taken back stays forgotten, and the earlier ones are kept" {
  set_time_limit(120s)
  tab = open_with_log([[]])
  tab.click("Carry on with Tuesday")
  tab.click("Go on air")
  wait_for_morning(tab)
  tab.click("Do Tuesday again")
  tab.reload()
  expect tab.is_visible("Carry on with Tuesday")
}

test "a new week is started only once that's confirmed" {
  tab = open_with_log([[], []])
  tab.click("Start a new week")
  tab.click("Cancel")
  expect tab.is_visible("Carry on with Wednesday")
  tab.click("Start a new week")
  tab.click("Start over")
  expect tab.is_visible("Monday · Broadcast 1 of 5")
  tab.reload()
  expect tab.is_visible("Start your shift")
}

test "a tab that was left open doesn't erase the nights that another has played since" {
  set_time_limit(120s)
  left_open = start_monday()
  wait_for_morning(left_open)

  other = open_tab("/")
  other.set_frame_rate(5)
  other.click("Carry on with Tuesday")
  other.click("Go on air")
  wait_for_morning(other)

  if left_open.is_visible("Do Monday again") { left_open.click("Do Monday again") }
  other.reload()
  expect other.is_visible("Carry on with Wednesday")
  expect left_open.is_visible("Carry on with Wednesday")
}

test "a damaged save doesn't stop the game" {
  tab = open_with_log([[-1, 0, 100_000]])
  expect tab.is_visible("Carry on with Tuesday")
  tab.store(:local, "week", "static")
  tab.reload()
  expect tab.is_visible("Start your shift")
}

test "the sound stays off after a reload" {
  tab = open_tab("/")
  tab.click("Mute")
  tab.reload()
  expect tab.is_visible("Unmute")
}
