// Measures the booth in a laptop's window and on a phone. site/booth_layouts.css has its
// arrangements.
import random
import test_tabs { BrowserTab, becomes_true, css, role, wait }
import ../playing { SilentSpeaker, open_with_week, wait_for_word }
import ../show/players { frantic_week }
import ../sound/speaker { Speaker }

with test_tabs, Speaker = SilentSpeaker {}

// Starts a night after a week that has left the town with plenty to say.
fn go_on_air(night: Int, width: Int = 1024, height: Int = 540) -> BrowserTab {
  tab = open_with_week(frantic_week(nights: night))
  tab.resize(width, height)
  tab.click(css(".primary"))
  tab.click("Go on air")
  tab
}

// The button, what the town hears, the secrets, the count of bleeps and the listeners.
const always_shown = ".bleep, .monitor, .note ul, .allowance, .listener"

// How many of those, of the words in the delay and of the callers are out of sight in this window.
fn out_of_sight(tab: BrowserTab, width: Int, height: Int) -> Int {
  tab.resize(width, height)
  expect tab.bounding_boxes(css(always_shown)).size == 8
  boxes = tab.bounding_boxes(css("{always_shown}, .delayed, .caller"))
  boxes.count(
    box => box.x < 0.0
      or box.y < 0.0
      or box.x + box.width > F64(width)
      or box.y + box.height > F64(height)
      or boxes.count(other => other.overlaps(box)) > 1
  )
}

test "a short window shows all that the player needs, in the interview and during a call" {
  set_time_limit(120s)
  tab = go_on_air(each(0, 3))
  tab.key_down("space")
  for moment in [".thought", ".caller"] {
    expect becomes_true(90s, () => tab.count(css(moment)) > 0 and tab.count(css(".delayed")) > 10)
    for (width, height) in [(1024, 600), (1280, 560), (1024, 540)] {
      expect out_of_sight(tab, width, height) == 0
    }
  }
}

// The least room that each arrangement of the booth gets, at its narrowest and at its widest.
const tightest_windows = [
  (1024, 540), (1265, 540), (1920, 540), (1024, 609), (1920, 609), (1024, 761), (1920, 761),
]

// Holding Space fills the listeners' heads and brings the detours. With no bleeps, every secret is
// stamped.
test "any window from 1024 by 540 shows all that the player needs, all through every night" {
  set_time_limit(600s)
  (night, is_frantic) = each((0, true), (1, true), (2, true), (3, true), (4, true), (3, false))
  var rng = random.new(night)
  tab = go_on_air(night)
  if is_frantic { tab.key_down("space") }
  while tab.is_visible("Bleep") {
    drawn = (1024 + rng.below(500), 540 + rng.below(360))
    for (width, height) in [tightest_windows[0], tightest_windows[1 + rng.below(6)], drawn] {
      expect (width, height, out_of_sight(tab, width, height)) == (width, height, 0)
    }

    wait(3s)
  }
}

test "an apology's extra line leaves all that the player needs in sight" {
  set_time_limit(240s)
  tab = open_with_week(frantic_week(nights: each(1..5)))
  tab.resize(1024, 540)
  tab.click(css(".primary"))
  tab.click(role(:radio, tab.texts(css(".suspect:not(.fallen) b"))[0]))
  tab.click("Go on air")
  expect tab.bounding_box(css(".booth")).y == 0.0

  // The paper is at its fullest when the first part's last word has been printed.
  expect becomes_true(
    60s,
    () => tab.count(css(".delayed")) > 0
      and tab.attribute(css(".line:last-child .word:last-child"), "class") == "word delayed",
  )
  expect tab.texts(css(".line"))[0].contains("apologizes")
  for (width, height) in tightest_windows {
    expect (width, height, out_of_sight(tab, width, height)) == (width, height, 0)
  }
}

test "the booth fits a phone's width" {
  set_time_limit(120s)
  tab = go_on_air(4, width: 360, height: 700)
  wait(10s)
  expect tab.is_visible("Bleep") and not tab.overflows_horizontally(css("html"))
}

test "on a small phone, the last word of a long part can be reached in time" {
  set_time_limit(120s)
  tab = go_on_air(3, width: 360, height: 640)
  wait(20s)
  wait_for_word(tab, "bell")
  tab.click("Pause")
  expect becomes_true(
    5s,
    () => tab.bounding_box("bell").y + 30.0 < tab.bounding_box(css(".desk")).y,
  )
}
