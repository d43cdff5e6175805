import test_tabs { css, wait }
import ../playing {
  SilentSpeaker, cover, open_with_bleeps, start_monday, wait_for_word, wait_to_hear,
}
import ../sound/speaker { Speaker }

with test_tabs, Speaker = SilentSpeaker {}

test "after a night when nobody rang, Desmond still opens with the last call of the night before" {
  set_time_limit(120s)
  tab = open_with_bleeps([[28], []])
  tab.click("Carry on with Wednesday")
  tab.click("Go on air")
  wait_to_hear(tab, "All day the town has talked of one word, “thugs”.")
}

test "the note is stamped once a secret has gone out" {
  tab = start_monday()
  wait_for_word(tab, "Tilly")
  expect tab.texts(css(".note li")) == ["Who I saw at the tower", "What I lent her"]
  wait_to_hear(tab, "Then I saw Tilly creep out of the tower in the dark.")
  expect tab.texts(css(".note li")) == ["Who I saw at the tower aired", "What I lent her"]
}

test "the count of bleeps runs on from part to part, and drops when one is taken back" {
  set_time_limit(120s)
  tab = start_monday()
  cover(tab, ["baking", "Tilly", "worried"])
  expect tab.texts(css(".allowance p")) == ["3 of 10 bleeps"]
  tab.click("worried")
  expect tab.texts(css(".allowance p")) == ["2 of 10 bleeps"]
  expect tab.count(css(".bulbs .used")) == 2
}

test "the guest is seen talking while the town still hears the host" {
  tab = start_monday()
  wait_for_word(tab, "baking")
  expect tab.count(css("figure:last-child .talking")) == 1
  expect tab.is_visible("The town hears Desmond")
}

test "a covered word's syllables reach the mast as it's bleeped" {
  tab = start_monday()
  cover(tab, ["baking"])
  wait(1s)
  expect tab.count(css(".tape .covered")) == 2
  tab.click("baking")
  cover(tab, ["buns"])
  wait_to_hear(tab, "I had just glazed the █")

  // The mast is at 605, the mark is 10 wide, and the tape moves 23 before the next word.
  x = tab.attribute(css(".tape .covered"), "x")?.to_float() else panic("there's no mark")
  expect 595.0 <= x < 618.0
}

test "the warning comes with the first bleep past the allowance" {
  set_time_limit(120s)
  tab = start_monday()
  cover(tab, ["bell", "baking", "kitchen", "glazed", "buns", "Tilly", "tower"])
  cover(tab, ["worried", "wheelbarrow", "clean"])
  expect tab.is_visible("Go over, and the town fears the worst.")
  cover(tab, ["postbag"])
  expect tab.is_visible("11 of 10 bleeps") and tab.is_visible("Too many! The town fears the worst.")
}
