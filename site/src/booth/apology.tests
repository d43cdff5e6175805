// Plays Tuesday's apology to Gus on the page, after a careful Monday.
import test_tabs { BrowserTab, becomes_true, css, role, wait }
import ../playing {
  SilentSpeaker, cover, finish_tuesday_carefully, open_briefing, save_of, wait_for_word,
  wait_to_hear,
}
import ../show/players { careful_nights, spoil_apology }
import ../sound/speaker { Speaker }

with test_tabs, Speaker = SilentSpeaker {}

fn apologize(tab: BrowserTab) {
  tab.click(role(:radio, "Gus"))
  tab.click("Go on air")
}

test "the apology has two boxed words, and the pencil circles neither" {
  set_time_limit(120s)
  tab = open_briefing(careful_nights([none]))
  tab.click("Circle the dangerous words for me")
  apologize(tab)
  wait_for_word(tab, "blameless")
  expect tab.texts(css(".line:first-child button")) == ["Gus", "blameless"]
  expect tab.count(css(".line:first-child .circled")) == 0
  expect becomes_true(60s, () => tab.count(css(".circled")) > 0)
}

test "a tap of the button covers the apology's name, and holding it covers both words" {
  set_time_limit(120s)
  is_held = each(false, true)
  tab = open_briefing(careful_nights([none]))
  apologize(tab)
  expect becomes_true(60s, () => tab.texts(css(".target")) == ["Gus"])
  if is_held { tab.key_down("space") } else { tab.click("Bleep") }
  adjective = if is_held { "██" } else { "blameless" }
  wait_to_hear(tab, "Radio Muttering apologizes to █, who is perfectly {adjective}.")
}

test "a change of mind about “blameless” leaves the night as if it had been left alone" {
  set_time_limit(240s)
  tab = open_briefing(careful_nights([none]))
  apologize(tab)
  cover(tab, ["blameless"])
  wait(2s)
  tab.click("blameless")
  wait_to_hear(tab, "Radio Muttering apologizes to Gus, who is perfectly blameless.")
  finish_tuesday_carefully(tab, :gus)
  expect tab.stored(:local, "week") == save_of(careful_nights([none, :gus]))
  expect tab.has_text(css(".standfirst"), "had 8 bleeps")
}

test "a spoiled apology is guessed at, printed and saved, and goes when the night is done again" {
  set_time_limit(240s)
  tab = open_briefing(careful_nights([none]))
  apologize(tab)
  cover(tab, ["blameless"])
  wait_to_hear(tab, "Radio Muttering apologizes to Gus, who is perfectly ██.")
  expect tab.texts(css(".thought")) == ["naked?!", "deadly?!", "bankrupt?!", "undead?!"]
  finish_tuesday_carefully(tab, :gus)

  expect tab.is_visible("Otto is safe") and tab.has_text(css(".standfirst"), "had 9 bleeps")
  expect tab.has_text(css(".apology"), "Gus the baker, and withdrawn 1 rumor.")
  expect tab.texts(css(".believed"))[0]
    .starts_with("Radio Muttering apologizes to Gus, who is perfectly deadly.")
  expect tab.stored(:local, "week")
    == save_of(spoil_apology(careful_nights([none]), :gus, ["blameless"]))

  morning = tab.screen()
  tab.click("On to Wednesday")
  expect tab.texts(css(".suspect b")) == ["Otto", "Crispin", "Gus", "Desmond"]
  expect tab.texts(css(".suspect .standing")).map(text => text.cut(' ').0) == ["5", "2", "1", "1"]
  board = tab.screen()

  tab.reload()
  tab.click("Carry on with Wednesday")
  expect tab.screen() == board
  tab.reload()
  tab.set_frame_rate(5)
  tab.click("Read Tuesday’s clipping")
  expect tab.screen() == morning

  tab.click("Do Tuesday again")
  tab.click("Start Tuesday over")
  expect tab.stored(:local, "week") == save_of(careful_nights([none]))
  apologize(tab)
  wait_to_hear(tab, "Radio Muttering apologizes to Gus, who is perfectly blameless.")
  expect tab.count(css(".line button[aria-pressed=true]")) == 0
}
