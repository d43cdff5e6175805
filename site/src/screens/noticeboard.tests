import test_tabs { BrowserTab, css, role, wait }
import ../playing { SilentSpeaker, finish_tuesday_carefully, open_briefing, save_of, wait_to_hear }
import ../show/players { careful_nights, careful_week, frantic_week, idle_week, nights_of }
import ../show/saved_night { replay }
import ../show/season { Season }
import ../sound/speaker { Speaker }

with test_tabs, Speaker = SilentSpeaker {}

fn suspects(tab: BrowserTab) -> List<Text> {
  standings = tab.texts(css(".suspect .standing"))
  names = tab.texts(css(".suspect b"))
  List.filled_by(names.size, i => "{names[i]}: {standings[i]}")
}

// Each listener's row, from Mrs Pym's to Nan Crake's.
fn forecast(tab: BrowserTab) -> List<Text> {
  tab.texts(css(".forecast .name")).chunks(3).map(names => names.join(", "))
}

fn expect_board_after_careful_monday(tab: BrowserTab) {
  expect suspects(tab)
    == ["Gus", "Otto", "Desmond", "Crispin"].map(name => "{name}: 1 rumor, 5 from ruin")
  expect tab.count(css(".suspect input:enabled")) == 4 and tab.is_checked(role(:radio, "Nobody"))
  expect forecast(tab) == [
    "Finch, Crispin, Marigold",
    "Maud, Crispin, Barnaby",
    "Finch, Desmond, Winifred",
    "Maud, Crispin, Barnaby",
  ]
  expect tab.count(css("mark")) == 0
}

test "there's no board on Monday" {
  tab = open_briefing(Season())
  expect tab.is_visible("Go on air") and tab.count(css(".noticeboard")) == 0
}

test "with no rumors standing, the board says so and offers nobody" {
  set_time_limit(120s)
  tab = open_briefing(idle_week(nights: 1))
  expect tab.has_text(css(".noticeboard"), "No rumors are standing")
  expect tab.count(role(:radio)) == 0
  expect forecast(tab) == [
    "Finch, Crispin, Marigold",
    "Maud, Otto, Barnaby",
    "Finch, Desmond, Winifred",
    "Maud, Crispin, Barnaby",
  ]
}

test "the board has the worst off first, and doesn't offer the ruined" {
  set_time_limit(120s)
  tab = open_briefing(frantic_week(nights: 1))
  expect suspects(tab) == [
    "Gus: 10 rumors, ruined",
    "Otto: 2 rumors, 4 from ruin",
    "Crispin: 2 rumors, 4 from ruin",
    "Finch: 1 rumor, 5 from ruin",
  ]
  expect tab.count(css(".made")) == 6 + 2 + 2 + 1
  expect tab.is_disabled(role(:radio, "Gus")) and tab.count(css(".suspect input:enabled")) == 3
}

test "Crispin can't be chosen on a careful Friday" {
  set_time_limit(120s)
  tab = open_briefing(careful_week(nights: 4))
  expect suspects(tab)[0] == "Crispin: 8 rumors, ruined"
  expect tab.is_disabled(role(:radio, "Crispin"))
}

test "the last choice goes on air and is saved, and doing the night again takes it back" {
  set_time_limit(120s)
  tab = open_briefing(careful_week(nights: 1))
  expect_board_after_careful_monday(tab)
  tab.click(role(:radio, "Otto"))
  tab.click(role(:radio, "Crispin"))
  tab.click("Go on air")
  wait(2s)
  expect tab.texts(css(".delayed"))[..2] == ["Radio", "Muttering"]
    and tab.count(css(".monitor p", showing: "Radio")) == 0
  wait_to_hear(tab, "Radio Muttering apologizes to Crispin, who is perfectly blameless.")
  finish_tuesday_carefully(tab, :crispin)

  expect tab.stored(:local, "week") == save_of(careful_nights([none, :crispin]))
  expect tab.is_visible("Otto is ruined") and not tab.screen().contains("left you a kipper")
  expect tab.count(css(".fates .kept")) == 3
  expect tab.has_text(css(".apology"), "Crispin the vicar, and withdrawn 1 rumor.")
  expect tab.has_text(css(".ruin"), "Otto the ferryman is ruined, with 6 rumors standing.")

  tab.click("Do Tuesday again")
  tab.click("Start Tuesday over")
  expect_board_after_careful_monday(tab)
}

test "another tab's change takes the choice back" {
  set_time_limit(120s)
  tab = open_briefing(careful_week(nights: 1))
  tab.click(role(:radio, "Crispin"))
  tab.store(:local, "week", save_of(careful_nights([none, none])))
  tab.store(:local, "week", save_of(careful_nights([none])))
  tab.click("Carry on with Tuesday")
  expect_board_after_careful_monday(tab)
}

test "the board works by keyboard, and the arrows skip the ruined" {
  set_time_limit(120s)
  tab = open_briefing(frantic_week(nights: 1))
  tab.press("tab")
  expect tab.is_focused(role(:radio, "Nobody"))
  tab.press("down")
  tab.press("down")
  expect tab.is_checked(role(:radio, "Crispin"))
  tab.press("tab")
  expect tab.is_focused(role(:region, "Forecast"))
  tab.press("tab")
  expect tab.is_focused("Go on air")
  tab.press("enter")
  wait_to_hear(tab, "Radio Muttering apologizes to Crispin, who is perfectly blameless.")
}

test "the forecast follows the choice at once, and marks the names that it changes" {
  set_time_limit(120s)
  tab = open_briefing(careful_week(nights: 1))
  expect tab.texts(css(".who")) == ["Mrs Pym", "Sgt Hobb", "Mr Farthing", "Nan Crake"]
  tab.click(role(:radio, "Crispin"))
  expect forecast(tab) == [
    "Finch, Desmond, Marigold",
    "Maud, Otto, Barnaby",
    "Finch, Desmond, Winifred",
    "Maud, Desmond, Barnaby",
  ]
  expect tab.texts(css("td:has(mark)"))
    == ["Desmond was Crispin", "Otto was Crispin", "Desmond was Crispin"]
  expect tab.is_visible("An apology to Crispin changes 3 names.")
  expect tab.has_text(
    css(".forecast"),
    "Bleep the name in the apology, and they’ll guess as if you’d chosen nobody.",
  )
  tab.click(role(:radio, "Nobody"))
  expect_board_after_careful_monday(tab)
}

test "an apology that changes nothing in the forecast is said to change no names" {
  set_time_limit(120s)
  tab = open_briefing(careful_week(nights: 4))
  tab.click(role(:radio, "Otto"))
  expect tab.is_visible("An apology to Otto changes no names.") and tab.count(css("mark")) == 0
}

test "the board fits a phone, with no word cut off, and a choice moves nothing" {
  set_time_limit(120s)
  tab = open_briefing(each(careful_week(nights: 4), frantic_week(nights: 4)))
  for width in [360, 600, 970, 1280] {
    tab.resize(width, 700)
    height = tab.bounding_box(css(".noticeboard")).height
    for name in tab.texts(css(".choice:not(.fallen) b")) {
      tab.click(role(:radio, name))
      expect not tab.overflows_horizontally(css("html, .sheet, .choice b, .data-table, th, td"))
      expect tab.bounding_box(css(".noticeboard")).height == height
    }
  }
}

test "the longest name fits the forecast on a phone, even when it's marked" {
  set_time_limit(120s)
  nights = nights_of([
    [17, 61, 88, 96, 100, 126],
    [12, 55, 65, 69, 82],
    [15, 25, 48, 63, 84, 112, 137, 142],
    [69, 79, 137],
  ])
  tab = open_briefing(replay(nights).season)
  tab.resize(360, 700)
  tab.click(role(:radio, "Marigold"))
  expect tab.texts(css("mark")).has("Pemberton")
  expect not tab.overflows_horizontally(css("html, .sheet, .data-table, th, td, td *"))
}
