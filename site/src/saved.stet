// What the browser keeps between visits.
import json { Json }
import storage

// The week is saved as a Season's log.
data Week { nights: List<List<Int>> = [] }
Week is Json

data Settings { is_muted: Bool = false, wants_pencil: Bool = false }
Settings is Json

live week = storage.slot("week", Week {})
live settings = storage.slot("settings", Settings {})

pub live log = @week.value.nights
pub live wants_pencil = @settings.value.wants_pencil
pub live is_muted = @settings.value.is_muted

// Each night depends on the ones before it, so two tabs' weeks can't be merged. The later one wins.
pub fn set_log(nights: List<List<Int>>) { @week.set(Week { nights }) }

pub fn toggle_mute() { @settings.change(it => it.is_muted = not it.is_muted) }
pub fn set_pencil(is_wanted: Bool) { @settings.change(it => it.wants_pencil = is_wanted) }
