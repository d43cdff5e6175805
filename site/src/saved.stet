// What the browser keeps between visits.
import json { Json }
import storage

// The week is saved as a Season's log.
data Week { nights: List<List<Int>> = [] }
Week is Json

data Settings { is_muted: Bool = false, wants_pencil: Bool = false }
Settings is Json

live week = storage.slot("week", Week {})
live settings = storage.slot("settings", Settings {})

// The log as this tab last loaded or saved it. Another tab may have saved since.
pub var log = @week.value.nights
pub live is_out_of_date = @log != @week.value.nights

pub live wants_pencil = @settings.value.wants_pencil
pub live is_muted = @settings.value.is_muted

pub fn load_log() { @log = @week.value.nights }

// Each night depends on the ones before it, so two tabs' weeks can't be merged. If another tab has
// changed the week, this leaves it alone and returns false.
pub fn save_log(nights: List<List<Int>>) -> Bool {
  known = copy @log
  was_current = @week.change(it => {
    if it.nights != known { return false }
    it.nights = nights
    true
  })

  if was_current { @log = nights }
  was_current
}

pub fn toggle_mute() { @settings.change(it => it.is_muted = not it.is_muted) }
pub fn set_pencil(is_wanted: Bool) { @settings.change(it => it.wants_pencil = is_wanted) }
