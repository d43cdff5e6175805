import test_tabs { becomes_true, css, open_tab, role, wait }
import ./playing { open_with_log, open_with_week, start_monday, wait_for_word }
import ./show/players { frantic_week }

// These use the real speaker. A reload hushes it, and a page that's unloading can't reach a fake.
with test_tabs

test "P pauses and M mutes, once however long they're held" {
  tab = start_monday()
  tab.key_down("p")
  tab.key_repeat("p")
  tab.key_up("p")
  tab.press("m")
  expect tab.is_visible("Paused") and tab.is_visible("Unmute")
  tab.press("p")
  expect tab.is_visible("On air")
}

test "a reload during a show takes its apology back" {
  set_time_limit(120s)

  // Monday's one rumor is about Otto.
  tab = open_with_log([[35]])
  tab.click("Carry on with Tuesday")
  board = tab.screen()
  tab.click(role(:radio, "Otto"))
  tab.click("Go on air")
  wait(15s)
  tab.reload()
  tab.click("Carry on with Tuesday")
  expect tab.screen() == board and tab.is_checked(role(:radio, "Nobody"))
}

test "the screens fit a phone" {
  set_time_limit(120s)
  tab = open_with_week(frantic_week())
  tab.resize(360, 700)
  for step in ["Read your clippings", "Do Friday again", "Start Friday over", "Go on air"] {
    expect not tab.overflows_horizontally(css("html"))
    tab.click(step)
  }

  wait(10s)
  expect not tab.overflows_horizontally(css("html"))
}

test "on a small phone, the last word of a long part can be reached in time" {
  set_time_limit(120s)
  tab = open_with_week(frantic_week(nights: 3))
  tab.resize(360, 640)
  tab.click("Carry on with Thursday")
  tab.click("Go on air")
  wait(20s)
  wait_for_word(tab, "bell")
  tab.click("Pause")
  expect becomes_true(
    5s,
    () => tab.bounding_box("bell").y + 30.0 < tab.bounding_box(css(".desk")).y,
  )
}

test "random clicks and reloads don't break the page" {
  set_time_limit(120s)
  tab = open_tab("/")
  tab.set_frame_rate(5)
  tab.run_random_steps(40)
}
