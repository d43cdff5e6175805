import ./censor { air }
import ./heard { transcript }
import ./words { parse_line }

// The words are spoken at 0, 320, 830, 1150 and 1470.
fn reel_at(time: Size) -> Reel {
  var reel = Reel([parse_line("So name:Til-ly past:cracked the noun:bell.")], 0)
  reel.advance(time, false)
  reel
}

fn played_out(take reel: Reel) -> Text {
  reel.advance(60_000, false)
  transcript(air(reel.aired_part(0)))
}

test "a word goes out exactly seven seconds after it's spoken" {
  expect reel_at(319).spoken_count() == 1 and reel_at(320).spoken_count() == 2
  expect reel_at(7319).aired_count() == 1 and reel_at(7320).aired_count() == 2
  expect not reel_at(8469).has_aired(0) and reel_at(8470).has_aired(0)
}

test "a word can be covered only while it's in the delay" {
  (time, is_in_time) = each((319, false), (320, true), (7319, true), (7320, false))
  var reel = reel_at(time)
  reel.toggle(1)
  expect played_out(reel)
    == if is_in_time { "So ██ cracked the bell." } else { "So Tilly cracked the bell." }
}

test "a second click uncovers a word, and a small word can't be covered" {
  var reel = reel_at(5000)
  for position in [0, 1, 1, 3, 4, 99, -1] { reel.toggle(position) }
  expect played_out(reel) == "So Tilly cracked the █."
}

test "taps catch just the next word, once it's in reach" {
  (time, aired) = each(
    (5819, "So Tilly cracked the bell."),
    (5820, "So ██ cracked the bell."),
    (7320, "So Tilly █ the bell."),
  )
  var reel = reel_at(time)
  reel.press()
  reel.press()
  expect played_out(reel) == aired
}

test "holding the button covers what goes out meanwhile" {
  var reel = reel_at(6000)
  reel.advance(2469, true)
  expect played_out(reel) == "So ██ █ the bell."
}
