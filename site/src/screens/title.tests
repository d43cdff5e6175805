import test_tabs { css, open_tab, wait }
import ../playing { SilentSpeaker, open_with_bleeps }
import ../sound/speaker { Speaker }

with test_tabs, Speaker = SilentSpeaker {}

test "the sound check shows what each listener makes of the covered words" {
  tab = open_tab("/")
  expect tab.texts(css(".thought"))
    == ["underpants?!", "explosives?!", "racehorses?!", "tentacles?!"]
  tab.click("begonias")
  expect tab.count(css(".thought")) == 0
  tab.click("water")
  expect tab.texts(css(".thought")) == ["seduce?!", "poison?!", "launder?!", "exhume?!"]
}

test "with all three of its words covered, each listener guesses at each" {
  tab = open_tab("/")
  tab.click("water")
  tab.click("greenhouse")
  expect tab.texts(css(".thought")) == [
    "seduce?! underpants?! boudoir?!",
    "poison?! explosives?! hideout?!",
    "launder?! racehorses?! pawnshop?!",
    "exhume?! tentacles?! graveyard?!",
  ]
}

test "the page is silent until a click, and the sound check stops when it's left" {
  tab = open_tab("/")
  wait(5s)
  expect Speaker.play.calls.size == 0
  tab.click("water")
  tab.click("Start your shift")
  wait(5s)
  expect Speaker.play.calls.size == 1
}

test "the latest clipping is offered only in mid-week" {
  (nights, offers): (Int, List<Text>) = each(
    (0, ["Start your shift"]),
    (1, ["Carry on with Tuesday", "Read Monday’s clipping", "Start a new week"]),
    (5, ["Read your clippings", "Start a new week"]),
  )
  tab = open_with_bleeps(List.filled(nights, List<Int>()))
  expect tab.texts(css(".choices button")) == offers
}
