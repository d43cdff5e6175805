import test_tabs { css, open_tab, role, wait }
import ./playing { open_with_bleeps, open_with_week, start_monday }
import ./show/players { frantic_week }

// These use the real speaker. A reload hushes it, and a page that's unloading can't reach a fake.
with test_tabs

test "P pauses and M mutes, once however long they're held" {
  tab = start_monday()
  tab.key_down("p")
  tab.key_repeat("p")
  tab.key_up("p")
  tab.press("m")
  expect tab.is_visible("Paused") and tab.is_visible("Unmute")
  tab.press("p")
  expect tab.is_visible("On air")
}

test "a reload during a show takes its apology back" {
  set_time_limit(120s)

  // Monday's one rumor is about Otto.
  tab = open_with_bleeps([[35]])
  tab.click("Carry on with Tuesday")
  board = tab.screen()
  tab.click(role(:radio, "Otto"))
  tab.click("Go on air")
  wait(15s)
  tab.reload()
  tab.click("Carry on with Tuesday")
  expect tab.screen() == board and tab.is_checked(role(:radio, "Nobody"))
}

test "the screens between shows fit a phone" {
  set_time_limit(120s)
  tab = open_with_week(frantic_week())
  tab.resize(360, 700)
  expect not tab.overflows_horizontally(css("html"))
  for step in ["Read your clippings", "Do Friday again", "Start Friday over"] {
    tab.click(step)
    expect not tab.overflows_horizontally(css("html"))
  }
}

test "random clicks and reloads don't break the page" {
  set_time_limit(120s)
  tab = open_tab("/")
  tab.set_frame_rate(5)
  tab.run_random_steps(40)
}
