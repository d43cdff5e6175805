import test_tabs { becomes_true, css }
import ../playing { SilentSpeaker, cover, start_monday, wait_to_hear }
import ../sound/speaker { Speaker }

with test_tabs, Speaker = SilentSpeaker {}

test "listeners guess only once the bleep has gone out, and calm down two lines later" {
  tab = start_monday()
  cover(tab, ["baking"])
  wait_to_hear(tab, "Well, I was")
  expect tab.count(css(".thought")) == 0
  wait_to_hear(tab, "Well, I was ██ in my")
  expect tab.texts(css(".thought")) == ["smooching?!", "looting?!", "cheating?!", "howling?!"]
  wait_to_hear(tab, "Then I saw Tilly creep out of the tower in the dark.")
  expect tab.count(css(".thought")) == 0
}

test "they change their minds when the rest of the line gives a name away" {
  set_time_limit(120s)
  tab = start_monday()
  wait_to_hear(tab, "So I said, take my wheelbarrow, dear,")
  cover(tab, ["Tilly"])
  wait_to_hear(tab, "You can always tell ██ by")
  expect tab.texts(css(".thought")) == ["Crispin?!", "Otto?!", "Desmond?!", "Crispin?!"]
  wait_to_hear(tab, "You can always tell ██ by the postbag.")
  expect tab.texts(css(".thought")) == ["Tilly?!", "Tilly?!", "Tilly?!", "Tilly?!"]
}

test "the listener with the fullest meter rings first, and the host takes up their word" {
  set_time_limit(120s)
  tab = start_monday()
  cover(tab, ["baking"])
  wait_to_hear(tab, "I had just")

  // Each guess has a scandal of 4, and "night" gives Nan Crake 4 more.
  urges = Listener.all.map(
    it => tab.attribute(css(".theme-{it.obsession.name} [role=meter]"), "aria-valuenow") else ""
  )
  expect urges == ["4", "4", "4", "8"]
  expect tab.count(css("[role=meter] [style*='20%']")) == 3
  expect tab.count(css(".theme-occult [role=meter] [style*='40%']")) == 1

  expect becomes_true(30s, () => tab.is_visible("The town hears Nan Crake"))
  expect tab.texts(css(".caller p"))
    == ["The cat heard it too.", "Well, I was howling in my kitchen, as I do every night."]
  expect tab.has_text(css(".calling"), "Nan Crake")
  expect becomes_true(15s, () => tab.is_visible("The town hears Mrs Pym"))
  wait_to_hear(tab, "Nan Crake heard “howling”. Do you dabble in the black arts, Gus?")
}
