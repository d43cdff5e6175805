// Steps that the page tests share.
import json
import test_tabs { BrowserTab, becomes_true, css, open_tab, wait }
import ./show/players { careful_nights }
import ./show/saved_night { SavedNight, saved_nights }
import ./show/season { Season }
import ./sound/notes { Note }
import ./sound/speaker { Speaker }
import ./town/topics { Person }

// With this in place of Web Audio, a test can run in the simulated browser.
pub data SilentSpeaker { is_suspended: Bool = false }

pub SilentSpeaker is Speaker {
  fn play(self, _notes: [Note]) {}
  fn hush(self) {}
  fn is_asleep(self) -> Bool { @is_suspended }
}

// Opens the page and starts Monday's show. Few frames are drawn, so that a test can play a whole
// night.
pub fn start_monday() -> BrowserTab {
  tab = open_tab("/")
  tab.set_frame_rate(5)
  tab.click("Start your shift")
  tab.click("Go on air")
  tab
}

pub fn wait_for_word(tab: BrowserTab, word: Str) {
  expect becomes_true(
    90s,
    () => tab.count(css(".delayed button[aria-pressed=false]", text: word)) == 1,
  )
}

// Clicks each of these words as it's printed.
pub fn cover(tab: BrowserTab, words: [Str]) {
  for word in words {
    wait_for_word(tab, word)
    tab.click(css(".delayed button[aria-pressed=false]", text: word))
  }
}

pub fn wait_to_hear(tab: BrowserTab, line: Str) {
  expect becomes_true(90s, () => tab.texts(css(".monitor p")) == [line])
}

pub fn wait_for_morning(tab: BrowserTab) {
  wait(3m)
  expect tab.is_visible("The morning after")
}

// Covers what a careful player would on a Tuesday with this apology, and sits out the show.
pub fn finish_tuesday_carefully(tab: BrowserTab, apology: Person) {
  said = careful_nights([none, apology]).reports[1].stories.flat_map(story => story.said)
  cover(tab, said.filter(it => it.is_covered).map(it => it.word.text))
  wait_for_morning(tab)
}

// Opens the page in a browser that has this week saved.
pub fn open_with_save(text: Str) -> BrowserTab {
  tab = open_tab("/")
  tab.store(:local, "week", text)
  tab.reload()
  tab.set_frame_rate(5)
  tab
}

// A week with these bleeps on each night. It has no apologies, so its save leaves that list out.
pub fn open_with_bleeps(nights: [List<Int>]) -> BrowserTab {
  open_with_save("\{\"nights\":{json.encode(copy nights)}}")
}

// The tests spell a save out for themselves, as a check on saved.stet. `apologies` is JSON, so that
// it can be of any length, and name anyone.
pub fn save_text(bleeps: [List<Int>], apologies: Str) -> Text {
  "\{\"nights\":{json.encode(copy bleeps)},\"apologies\":{apologies}}"
}

fn spell(nights: [SavedNight]) -> Text {
  names = nights.map(night => night.apology.map(person => "{person.name}"))
  save_text(nights.map(night => night.bleeps), json.encode(names))
}

pub fn save_of(season: Season) -> Text { spell(saved_nights(season)) }

pub fn open_with_nights(nights: [SavedNight]) -> BrowserTab { open_with_save(spell(nights)) }
pub fn open_with_week(season: Season) -> BrowserTab { open_with_save(save_of(season)) }

// Opens the briefing for the night after these, which has the noticeboard unless it's Monday's.
pub fn open_briefing(season: Season) -> BrowserTab {
  tab = open_with_week(season)
  tab.click(css(".primary"))
  tab
}
