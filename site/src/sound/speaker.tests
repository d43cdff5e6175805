import test_tabs { wait }
import ../playing { SilentSpeaker, cover, start_monday, wait_to_hear }

test "a covered word is played as a tone, with no voice under it"
    with test_tabs, Speaker = SilentSpeaker {} {
  tab = start_monday()
  cover(tab, ["bell"])
  wait_to_hear(tab, "Good evening! Our █ has")

  // The signature tune comes first, and then a sound for each word.
  sounds = Speaker.play.calls.map(call => call.args.notes)
  expect sounds.map(notes => notes.any(note => note.timbre is :vowel(_)))
    == [false, true, true, true, false, true]
  expect sounds[4].map(note => note.timbre) == [:tone(1000.0)]
}

test "muting cuts the sound off until it's turned back on"
    with test_tabs, Speaker = SilentSpeaker {} {
  tab = start_monday()
  tab.click("Mute")
  wait(9s)
  expect Speaker.hush.calls.size == 1 and Speaker.play.calls.size == 1
  tab.click("Unmute")
  wait(2s)
  expect Speaker.play.calls.size > 1
}

test "sounds don't pile up while the browser has them suspended"
    with test_tabs, Speaker = SilentSpeaker { is_suspended: true } {
  tab = start_monday()
  wait_to_hear(tab, "Good evening! Our bell has")

  // The tune and five words have each cut off whatever was waiting.
  expect (Speaker.play.calls.size, Speaker.hush.calls.size) == (6, 6)
}

test "Web Audio accepts the tune, the voices and a bleep, before and after a pause" with test_tabs {
  set_time_limit(120s)
  tab = start_monday()
  cover(tab, ["bell"])
  tab.click("Pause")
  tab.click("Resume")
  wait_to_hear(tab, "Good evening! Our █ has vanished.")
}
