import random
import test_tabs { BrowserTab, becomes_true, css, open_tab, wait }
import ../playing {
  SilentSpeaker, cover, start_monday, wait_for_morning, wait_for_word, wait_to_hear,
}
import ../sound/speaker { Speaker }

with test_tabs, Speaker = SilentSpeaker {}

fn wait_for_target(tab: BrowserTab, word: Str) {
  expect becomes_true(60s, () => tab.texts(css(".target")) == [word])
}

test "words are printed seven seconds before the town hears them" {
  tab = start_monday()
  wait(6500ms)
  expect tab.is_visible("bell") and not tab.is_visible("Tilly")
  expect tab.texts(css(".monitor p")) == ["♪ The signature tune ♪"]
  wait(1200ms)
  expect tab.texts(css(".monitor p")) == ["Good evening!"]
}

test "at one frame a second the show slows down, so that no word slips out unseen" {
  tab = open_tab("/")
  tab.set_frame_rate(1)
  tab.click("Start your shift")
  tab.click("Go on air")
  wait(20s)
  expect tab.texts(css(".monitor p")) == ["♪ The signature tune ♪"]
  expect tab.texts(css(".delayed button")).has("bell")
  wait(11s)
  expect tab.texts(css(".monitor p")) == ["Good evening!"]
}

test "a clicked word is bleeped, unless it's clicked again" {
  tab = start_monday()
  cover(tab, ["baking", "kitchen"])
  tab.click("baking")
  wait_to_hear(tab, "Well, I was baking in my ██, as I do every night.")
  expect tab.is_disabled("baking") and tab.is_disabled("kitchen")
}

test "a tap of the button or a key covers the word that the button names" {
  tab = start_monday()
  wait_for_target(tab, "baking")
  match each(0..3) {
    0 => tab.click("Bleep")
    1 => tab.press("space")
    else => tab.press_in("Bleep", "enter")
  }

  wait_to_hear(tab, "Well, I was ██ in my kitchen, as I do every night.")
}

test "Space doesn't uncover the word that was last clicked" {
  tab = start_monday()
  cover(tab, ["bell"])
  tab.press("space")
  wait_to_hear(tab, "Good evening! Our █ has vanished.")
}

test "holding Space covers every word until it's let go" {
  tab = start_monday()
  tab.key_down("space")
  wait_to_hear(tab, "Well, I was ██ in my ██,")
  tab.key_up("space")
  wait_to_hear(tab, "I had just glazed the buns for the vicar.")
}

test "the button comes up even if the pointer has slid off it" {
  tab = start_monday()
  tab.point_at("Bleep", 50, 50)
  tab.pointer_down()
  expect tab.count(css(".held")) == 1
  tab.point_at(css("h1"), 5, 5)
  tab.pointer_up()
  expect tab.count(css(".held")) == 0
}

test "a click on the button doesn't end a hold of Space" {
  tab = start_monday()
  tab.key_down("space")
  tab.click("Bleep")
  wait_to_hear(tab, "Good evening! Our █ has vanished.")
}

test "Space works in the morning, though the mouse held the button as the show ended" {
  set_time_limit(120s)
  tab = start_monday()
  wait_to_hear(tab, "That’s all we have time for.")
  tab.point_at("Bleep", 50, 50)
  tab.pointer_down()
  wait_for_morning(tab)
  tab.pointer_up()
  tab.press_in("On to Tuesday", "space")
  expect tab.is_visible("Go on air")
}

type Grip = space | mouse | finger(Int)

test "the button is down just while a key, the mouse or a finger is holding it" {
  set_time_limit(120s)
  grips: List<Grip> = [:space, :mouse, :finger(1), :finger(2)]
  var rng = random.new(1), holding = Set<Grip>()
  tab = start_monday()
  tab.point_at("Bleep", 50, 50)
  for _ in 0..80 {
    if grips.get(rng.below(grips.size + 1)) is some(grip) {
      if holding.add(grip) {
        take_hold(tab, grip)
      } else {
        _ = holding.swap_remove(grip)
        let_go(tab, grip)
      }
    } else {
      tab.press_in("Bleep", "enter")
    }

    expect tab.count(css(".held")) == min(1, holding.size)
  }
}

fn take_hold(tab: BrowserTab, grip: Grip) {
  match grip {
    :space => tab.key_down("space")
    :mouse => tab.pointer_down()
    :finger(number) => tab.finger_down("Bleep", 35.0 * F64(number), 50, finger: number)
  }
}

fn let_go(tab: BrowserTab, grip: Grip) {
  match grip {
    :space => tab.key_up("space")
    :mouse => tab.pointer_up()
    :finger(number) => tab.finger_up(finger: number)
  }
}

test "a pause stops the tape, and words can still be covered" {
  tab = start_monday()
  wait(4s)
  tab.click("Pause")
  wait(1m)
  tab.click("bell")
  tab.click("Resume")
  wait_to_hear(tab, "Good evening! Our █ has vanished.")
}

test "leaving the tab pauses the show and lets go of the button" {
  tab = start_monday()
  tab.key_down("space")
  tab.hide()
  tab.show()
  expect tab.is_visible("Paused")
  tab.click("Resume")
  wait_to_hear(tab, "Good evening! Our bell has vanished.")
}

test "in a pause, Space covers the yellow word and leaves the focused control alone" {
  tab = start_monday()
  cover(tab, ["Tilly"])
  wait_for_target(tab, "buns")
  if each(true, false) { tab.press("p") } else { tab.click("Pause") }
  tab.press("space")
  wait(5s)
  expect tab.is_visible("Paused")
  expect tab.texts(css(".word [aria-pressed=true]")) == ["buns", "Tilly"]

  tab.press("p")
  wait_to_hear(tab, "I had just glazed the █ for the vicar.")
  wait_to_hear(tab, "Then I saw ██ creep out of the tower in the dark.")
}

test "Space that's held down in a pause goes on bleeping when the show resumes" {
  tab = start_monday()
  wait_for_word(tab, "Tilly")
  tab.press("p")
  tab.key_down("space")
  expect tab.count(css(".held")) == 1
  tab.press("p")
  always(
    () => tab.count(css(".held")) == 1,
    () => wait_to_hear(tab, "Then I saw ██ creep out of the ██"),
  )
  expect tab.texts(css(".word [aria-pressed=true]")) == ["glazed", "buns", "Tilly", "tower"]
}

test "in a pause, Enter still works the focused control" {
  tab = start_monday()
  wait_for_word(tab, "bell")
  tab.press_in("Pause", "enter")
  tab.press_in("bell", "enter")
  expect tab.is_visible("Paused")
  tab.press_in("Resume", "enter")
  wait_to_hear(tab, "Good evening! Our █ has vanished.")
}

// Pauses or resumes, changes a word in the delay, moves the focus, or lets time pass.
fn meddle(tab: BrowserTab, edit rng: random.Rng) {
  words = tab.texts(css(".delayed button"))
  word = words.get(rng.below(words.size + 1)).map(text => css(".delayed button", text: text))
  pause = css("header .ghost:not(.icon)")
  match rng.below(6) {
    0 => tab.press("p")
    1 => tab.press_in(pause, "enter")
    2 => tab.press_in(word else "Bleep", "enter")
    3 => tab.focus([pause, css("header .icon"), css(".bleep"), css("h1")][rng.below(4)])
    else => wait(200ms * rng.below(10))
  }
}

// Plays the start of Monday with drawn presses of this grip, and returns what the booth shows
// after each step.
fn play_with(grip: Grip, seed: Int) -> List<Text> {
  var rng = random.new(seed), is_down = false, seen = List<Text>()
  tab = start_monday()
  wait(7s)
  tab.point_at("Bleep", 50, 50)
  for _ in 0..100 {
    if rng.below(3) > 0 {
      meddle(tab, edit rng)
    } else {
      if is_down { let_go(tab, grip) } else { take_hold(tab, grip) }
      is_down = not is_down
    }

    shown = tab.texts(css(".lamp, .held b, .word [aria-pressed=true], .monitor p"))
    seen.push("{shown.join(" | ")} | {tab.name_of(css("header .icon"))}")
  }

  if is_down { let_go(tab, grip) }

  // Closing a running show would hush the speaker, and a page that's unloading can't reach a fake.
  if tab.is_visible("On air") { tab.press("p") }
  tab.close()
  seen
}

test "Space does just what the red button does, paused or not, whatever has the focus" {
  set_time_limit(240s)
  seed = each(0..3)
  by_button = play_with(:mouse, seed)
  expect by_button.any(it => it.starts_with("Paused") and it.contains("Bleep"))
  for step, by_space in play_with(:space, seed) {
    expect (step, by_space) == (step, by_button[step])
  }
}
