import test_tabs { becomes_true, css, role }
import ../playing {
  SilentSpeaker, cover, open_with_save, open_with_week, start_monday, wait_for_morning,
}
import ../show/players { careful_week }
import ../sound/speaker { Speaker }

with test_tabs, Speaker = SilentSpeaker {}

test "the paper compares each bleeped line with what the town believes" {
  set_time_limit(120s)
  tab = start_monday()
  cover(tab, ["Tilly", "wheelbarrow", "Tilly", "postbag", "Tilly", "wheelbarrow"])
  wait_for_morning(tab)

  expect tab.texts(css(".said")) == [
    "Then I saw Tilly creep out of the tower in the dark. — Gus",
    "So I said, take my wheelbarrow, dear, and bring it back clean. — Gus",
    "You can always tell Tilly by the postbag. — Gus",
    "And Tilly, I need the wheelbarrow back by midnight. — Gus",
  ]
  expect tab.texts(css(".believed")) == [
    "Then I saw Otto creep out of the tower in the dark. — Sgt Hobb",
    "So I said, take my negligee, dear, and bring it back clean. — Mrs Pym",
    "You can always tell Desmond by the kickback. — Mr Farthing",
    "And Crispin, I need the skeleton back by midnight. — Nan Crake",
  ]
  expect tab.texts(css("mark"))
    == ["Tilly", "wheelbarrow", "Tilly", "postbag", "Tilly", "wheelbarrow"]
  expect tab.texts(css(".headline")) == ["vicar in ‘skeleton’ horror"]
  expect tab.has_text(css(".standfirst"), "had 6 bleeps. By breakfast, the town had 4 rumors.")
  expect tab.is_visible("Gus is safe") and tab.count(css(".slip")) == 0
  expect tab.texts(css(".fates li")) == ["Tilly Kept secret", "wheelbarrow Kept secret"]

  tab.click(css("summary"))
  expect tab.texts(css(".as-aired"))[2..4] == [
    "Gus: I had just glazed the buns for the vicar.",
    "Gus: Then I saw ██ creep out of the tower in the dark.",
  ]

  tab.click("On to Tuesday")
  expect tab.is_visible("Tuesday · Broadcast 2 of 5") and tab.is_visible("Where we took it")
}

test "a secret is lost if it's missed once, or if the town works it out" {
  set_time_limit(120s)
  tab = start_monday()
  cover(tab, ["Tilly", "wheelbarrow", "Tilly", "Tilly"])
  wait_for_morning(tab)
  expect tab.is_visible("Gus is exposed")
  expect tab.texts(css(".fates li")) == ["Tilly Guessed", "wheelbarrow Went out"]
  expect tab.texts(css(".slip")) == ["And Tilly, I need the wheelbarrow back by midnight."]
  expect tab.texts(css(".slip u")) == ["wheelbarrow"]
}

test "a secret is lost if a caller names it, and the paper quotes the call" {
  set_time_limit(120s)
  tab = open_with_week(careful_week(nights: 2))
  tab.click("Carry on with Wednesday")
  tab.click("Go on air")
  cover(tab, ["Crispin", "stacks", "welding", "Bess", "Otto", "oars", "Otto"])

  // Mr Farthing rings second, and the note doesn't tell of his guess until he does.
  expect becomes_true(30s, () => tab.is_visible("The town hears Mrs Pym"))
  expect tab.count(css(".stamp")) == 0
  expect becomes_true(30s, () => tab.is_visible("The town hears Mr Farthing"))
  expect tab.texts(css(".note li")).last() == "Who my poems are about guessed"

  cover(tab, ["Otto", "Bess", "horseshoes", "welding"])
  wait_for_morning(tab)

  expect tab.texts(css(".fates li")) == ["Bess Kept secret", "welding Kept secret", "Otto Guessed"]
  expect tab.is_visible("Marigold is exposed")
  expect tab.texts(css(".believed"))
    .has("Nobody handles the thighs as tenderly as Crispin. — Mrs Pym")

  // Sgt Hobb rang about Otto too, but in a gap that was Crispin's.
  expect tab.texts(css(".call")) == ["Nobody handles the bribes as tenderly as Otto. — Mr Farthing"]
}

test "a secret that went out isn't called guessed, but the calls that guessed it are still quoted" {
  // Only the "Tilly" before "postbag" is covered.
  tab = open_with_save(`{"nights":[[78]]}`)
  tab.click("Read Monday’s clipping")
  expect tab.texts(css(".fates li"))[0] == "Tilly Went out"
  expect tab.is_visible("A caller got it right")
  expect tab.texts(css(".call")) == [
    "You can always tell Tilly by the postbag. — Mrs Pym",
    "You can always tell Tilly by the postbag. — Sgt Hobb",
  ]
}

test "a night with no bleeps has nothing to compare, and can be done again" {
  set_time_limit(120s)
  tab = start_monday()
  wait_for_morning(tab)
  expect tab.texts(css(".headline")) == ["baker tells all"]
  expect tab.count(css(".believed")) == 0 and tab.count(css(".slip")) == 4
  tab.click("Do Monday again")
  tab.click("Start Monday over")
  expect tab.is_visible("Monday · Broadcast 1 of 5")
}

test "Do Monday again asks first, and declining changes nothing" {
  set_time_limit(120s)
  tab = start_monday()
  wait_for_morning(tab)
  morning = tab.screen()
  tab.click("Do Monday again")
  expect tab.has_text(css("dialog"), "Monday’s clipping will be thrown away")
  if each(true, false) { tab.click("Cancel") } else { tab.press("escape") }
  expect tab.screen() == morning
  tab.reload()
  expect tab.is_visible("Carry on with Tuesday")
}

test "a notorious guest's ruin is reported too" {
  set_time_limit(120s)
  tab = start_monday()
  tab.key_down("space")
  wait_for_morning(tab)
  expect tab.is_visible("Gus is notorious")
  expect tab.texts(css(".ruin p")) == [
    "Gus the baker is ruined, with 10 rumors standing. Nobody will touch his buns, and even the ducks have been seen to hesitate.",
  ]
}

test "a helper who's phoned in from another's gap is guessed, before Tilly has named them" {
  set_time_limit(120s)
  tab = open_with_save(
    `{"nights":[[35,80,91,94,124,137,141],[48,62,65,80,89,98,139,145,149],[41,44,66,91,95,99,131,138,143],[26,52,88,96,102,107,115,142,154,160,165]],"apologies":[null,null,"otto","gus"]}`
  )
  tab.click("Carry on with Friday")
  tab.click(role(:radio, "Finch"))
  tab.click("Go on air")
  cover(tab, ["Gus", "crumbs", "Otto"])
  always(
    () => tab.count(css(".stamp")) == tab.count(css(".caller")),
    () => {
      expect becomes_true(30s, () => tab.is_visible("The town hears Mr Farthing"))
    },
  )
  call = "But Bess has been so loyal, under all those bribes."
  expect tab.texts(css(".quotation")) == [call]
  expect tab.texts(css(".note li"))
    == ["Anyone who helped me guessed", "Where we’re meeting tonight"]

  cover(tab, ["jetty", "Bess", "anvil", "jetty"])
  wait_for_morning(tab)
  expect tab.has_text(css(".believed"), "But Maud has been so loyal")
  expect tab.texts(css(".call")) == ["{call} — Mr Farthing"]
  expect tab.is_visible("Tilly is exposed")
  expect tab.texts(css(".fates li")) == ["Gus, Otto and Bess Guessed", "jetty Kept secret"]
}
