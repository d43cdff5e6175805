import random
import test_tabs { css }
import ../playing {
  SilentSpeaker, open_with_bleeps, open_with_nights, open_with_save, open_with_week, save_of,
  save_text, wait_for_morning,
}
import ../rules/heard { Heard, transcript }
import ../show/players {
  careful_nights, careful_week, frantic_week, heard_from_studio, is_dangerous, nights_of,
  play_night, play_night_live, play_week, spoil_apology,
}
import ../show/saved_night { SavedNight, replay, saved_nights }
import ../show/season { Season }
import ../show/written_saves { bleeped_adjective, bleeped_name, careful_bleeps, otto_phoned_in }
import ../sound/speaker { Speaker }

with test_tabs, Speaker = SilentSpeaker {}

test "the fifth broadcast leads to Saturday's paper, and all five clippings" {
  set_time_limit(120s)
  tab = open_with_week(careful_week(nights: 4))
  tab.click("Carry on with Friday")
  tab.click("Go on air")
  wait_for_morning(tab)
  tab.click("See how the week ends")

  expect tab.is_visible("Agnes rings, but at a price")
  expect tab.texts(css(".tally li"))[..2] == ["4 of 5 guests safe", "11 of 13 secrets kept"]
  expect tab.texts(css(".tally li"))[2] == "{tab.count(css(".believed"))} rumors started"
  expect tab.texts(css(".pasted .standfirst")).map(text => text[..3])
    == ["Mon", "Tue", "Wed", "Thu", "Fri"]
}

test "a saved week's clippings print what the radio played, and what the town believed then" {
  set_time_limit(120s)
  var rng = random.new(1), season = Season(), played = List<Heard>()
  for _ in 0..5 {
    played.extend(heard_from_studio(play_night_live(edit season, none, edit rng)))
  }

  tab = open_with_week(season)
  tab.click("Read your clippings")
  for night in 1..=5 { tab.click(css(":nth-child({night} of .pasted) summary")) }

  // Each line begins with its speaker's name.
  printed = tab.texts(css(".as-aired")).map(line => "{line.cut_text(": ").1 else ""}")
  expect printed.join(" ") == transcript(played)

  beliefs = season.reports.flat_map(report => report.beliefs())
  expect beliefs.size > 20
  expect tab.texts(css(".believed"))
    == beliefs.map(it => "{it.rumor.text()} — {it.rumor.teller.label}")
}

test "a caller's right guess in a saved week counts toward the tally, and is quoted" {
  set_time_limit(120s)
  tab = open_with_bleeps(otto_phoned_in + [[], []])
  tab.click("Read your clippings")
  expect tab.texts(css(".tally li"))[..2] == ["2 of 5 guests safe", "7 of 13 secrets kept"]
  expect tab.texts(css(":nth-child(3 of .pasted) .call"))
    == ["Nobody handles the bribes as tenderly as Otto. — Mr Farthing"]
  expect tab.count(css(".call")) == 1
}

test "a rumor is counted against those it names, or else its speaker" {
  set_time_limit(120s)

  // Gus says "baking" by night and "worried" in the fog. Bess says "polished" of Tilly.
  season = play_week(word => word.text is "baking" | "worried" | "polished")
  tab = open_with_week(season)
  tab.click("Read your clippings")
  expect tab.texts(css("tbody td, tbody th"))
    == ["Gus the baker", "witchcraft", "2", "Tilly the postwoman", "embezzlement", "1"]

  tab.resize(360, 700)
  count = tab.bounding_box(css("td", text: "2"))
  expect count.x + count.width <= 345.0
}

test "when two themes tie, the table goes by the older rumor" {
  set_time_limit(120s)
  (monday, tellers, scandal): (List<Int>, List<Text>, Text) = each(
    ([3, 14], ["— Sgt Hobb", "— Nan Crake"], "smuggling"),
    ([14, 26], ["— Nan Crake", "— Mrs Pym"], "witchcraft"),
  )
  tab = open_with_bleeps([monday, [], [], [], []])
  tab.click("Read your clippings")
  expect tab.texts(css(".believed cite")) == tellers
  expect tab.texts(css("tbody td, tbody th")) == ["Gus the baker", scandal, "2"]
}

test "no word in the table is cut off, and no name wraps where there's room" {
  set_time_limit(120s)
  tab = open_with_week(frantic_week())
  tab.click("Read your clippings")

  // These are the longest name and the longest scandal.
  cells = tab.texts(css("tbody td, tbody th"))
  expect cells.has("Winifred the headmistress") and cells.has("embezzlement")

  for width in [1280, 768, 360, 320] {
    tab.resize(width, 900)
    expect not tab.overflows_horizontally(css("th, td, th *, td *"))

    // The tally is as wide as the paper's column.
    (table, column) = (tab.bounding_box(css("table")), tab.bounding_box(css(".tally")))
    expect (table.x - column.x).abs() < 1.0 and (table.width - column.width).abs() < 1.0

    // A row is about 36 high with one line, and 54 with two.
    expect width < 768 or tab.bounding_boxes(css("tbody tr")).all(row => row.height < 45.0)
  }
}

test "a week with no bleeps leaves nobody under suspicion" {
  set_time_limit(120s)
  tab = open_with_bleeps([[], [], [], [], []])
  tab.click("Read your clippings")
  expect tab.texts(css(".tally li"))
    == ["0 of 5 guests safe", "0 of 13 secrets kept", "0 rumors started"]
  expect tab.is_visible("Nobody was suspected of anything.")
  tab.click("Do Friday again")
  tab.click("Start Friday over")
  expect tab.is_visible("Friday · Broadcast 5 of 5")
}

test "Do Friday again asks first, and declining changes nothing" {
  set_time_limit(120s)
  tab = open_with_bleeps([[], [], [], [], []])
  tab.click("Read your clippings")
  saturday = tab.screen()
  tab.click("Do Friday again")
  expect tab.has_text(css("dialog"), "Friday’s clipping will be thrown away")
  tab.click("Cancel")
  expect tab.screen() == saturday
  tab.reload()
  expect tab.is_visible("Read your clippings")
}

test "a ruined guest doesn't count as safe" {
  set_time_limit(120s)
  tab = open_with_nights(saved_nights(careful_nights([none, :crispin])) + nights_of([[], [], []]))
  tab.click("Read your clippings")
  expect tab.texts(css(".tally li"))[..2] == ["1 of 5 guests safe", "5 of 13 secrets kept"]
}

test "a ruin is reported once, in that night's clipping" {
  set_time_limit(120s)
  tab = open_with_week(careful_week())
  tab.click("Read your clippings")
  expect tab.count(css(".ruin")) == 1
  expect tab.has_text(
    css(":nth-child(4 of .pasted) .ruin"),
    "Crispin the vicar is ruined, with 8 rumors standing.",
  )
}

test "a careful week that was saved before there was ruin ends at a price" {
  set_time_limit(120s)

  // Saves had no list of apologies then.
  tab = open_with_bleeps(careful_bleeps)
  tab.click("Read your clippings")
  expect tab.is_visible("Agnes rings, but at a price")
  expect tab.texts(css(".standfirst"))[0].ends_with("expense. Crispin ends the week ruined.")
  expect tab.texts(css(".tally li"))
    == ["5 of 5 guests safe", "13 of 13 secrets kept", "29 rumors started"]
  expect tab.texts(css("tbody td, tbody th"))[..6]
    == ["Crispin the vicar Ruined", "witchcraft", "9", "Otto the ferryman", "smuggling", "5"]
  expect tab.count(css("table .ruined")) == 1
}

test "two apologies in time bring the happiest ending, and a reload changes none of it" {
  set_time_limit(120s)

  // This was saved before an apology could be bleeped.
  tab = open_with_save(save_text(careful_bleeps, `[null,null,"otto","crispin",null]`))
  expect tab.stored(:local, "week") == save_of(careful_nights([none, none, :otto, :crispin, none]))
  tab.click("Read your clippings")
  expect tab.is_visible("Agnes rings, postwoman forgiven")
  expect tab.texts(css(".tally li"))
    == ["5 of 5 guests safe", "13 of 13 secrets kept", "29 rumors started"]
  cells = tab.texts(css("tbody td, tbody th"))
  expect cells[0] == "Desmond the radio host" and cells[2] == "5"
  expect not cells.any(cell => cell.contains("Otto") or cell.contains("Crispin"))
  expect tab.count(css(".ruin, .ruined")) == 0 and tab.count(css(".apology")) == 2
  expect tab.texts(css(":nth-child(3 of .pasted) .apology p, :nth-child(4 of .pasted) .apology p"))
    == [
      "Radio Muttering has apologized to Otto the ferryman, and withdrawn 5 rumors.",
      "Radio Muttering has apologized to Crispin the vicar, and withdrawn 5 rumors.",
    ]

  saturday = tab.screen()
  tab.reload()
  tab.click("Read your clippings")
  expect tab.screen() == saturday

  tab.click(css(":nth-child(3 of .pasted) summary"))
  expect tab.texts(css(".as-aired"))[0]
    == "Desmond: Radio Muttering apologizes to Otto, who is perfectly blameless."
}

test "a rumor from Thursday's apology still stands on Saturday" {
  set_time_limit(120s)
  var season = spoil_apology(careful_nights([none, none, :otto]), :crispin, ["blameless"])
  thursday = copy season.reports[3]
  expect thursday.verdict() == :safe and thursday.bleeps() == 13
  play_night(edit season, none, (_, word) => is_dangerous(word))

  tab = open_with_week(season)
  tab.click("Read your clippings")
  expect tab.is_visible("Agnes rings, postwoman forgiven")
  expect tab.texts(css(".tally li"))[2] == "30 rumors started"
  expect tab.texts(css(":nth-child(4 of .pasted) .believed"))[0]
    .starts_with("Radio Muttering apologizes to Crispin, who is perfectly undead.")
  rows = tab.texts(css("tbody td, tbody th")).chunks(3).map(row => "{row[0]}: {row[2]}")
  expect rows.has("Crispin the vicar: 1")
}

test "if every rumor was withdrawn, the table doesn't say that there were none" {
  set_time_limit(120s)
  tab = open_with_save(`{"nights":[[35],[],[],[],[]],"apologies":[null,"otto"]}`)
  tab.click("Read your clippings")
  expect tab.texts(css(".tally li"))[2] == "1 rumor started"
  expect tab.is_visible("Every rumor has been withdrawn.")
}

test "a helper who's believed in another's gap is guessed, in a saved week too" {
  set_time_limit(120s)
  friday: List<Int> = [bleeped_name, bleeped_adjective, 29, 37, 39, 64, 74, 77, 81, 91]
  tab = open_with_save(save_text(careful_bleeps[..4] + [friday], `[null,null,null,"finch","otto"]`))
  tab.click("Read your clippings")
  expect tab.has_text(
    css(":nth-child(5 of .pasted) .believed"),
    "Gus is bringing the garter and six strong nephews.",
  )
  expect tab.texts(css(".tally li"))
    == ["4 of 5 guests safe", "12 of 13 secrets kept", "31 rumors started"]
  expect tab.is_visible("Agnes rings, but at a price")
}

test "a helper who's only thought of in another's gap loses nothing" {
  set_time_limit(120s)
  var nights = nights_of(careful_bleeps)
  nights[1].apology = :gus
  nights[3] = SavedNight {
    bleeps: [26, 52, 88, 96, 102, 107, 115, 142, 154, 160, 165],
    apology: :finch,
  }

  season = replay(nights).season
  versions = season.reports[4].stories.flat_map(story => story.versions)
  expect versions.count(version => version.text().starts_with("But Bess has been so loyal")) == 2

  tab = open_with_week(season)
  tab.click("Read your clippings")
  expect tab.texts(css(".tally li"))
    == ["5 of 5 guests safe", "13 of 13 secrets kept", "29 rumors started"]
}
