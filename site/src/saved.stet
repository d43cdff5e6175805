// What the browser keeps between visits.
import json { Json }
import storage
import ./town/topics { Person }

// The week is saved as a Season's log and its apologies, night by night. They're saved as text, so
// that an unknown name doesn't make the whole week unreadable.
data Week { nights: List<List<Int>> = [], apologies: List<Text?> = [] }
Week is Json

// A saved week as the game reads it, with one apology or none for each night.
pub data Log { nights: List<List<Int>>, apologies: List<Person?> }

fn Week.log(self) -> Log {
  Log {
    nights: @nights,
    apologies: List.filled_by(
      @nights.size,
      night => Person.from_name(try try @apologies.get(night)),
    ),
  }
}

data Settings { is_muted: Bool = false, wants_pencil: Bool = false }
Settings is Json

live week = storage.slot("week", Week {})
live settings = storage.slot("settings", Settings {})

// The log as this tab last loaded or saved it. Another tab may have saved since.
pub var log = @week.value.log()
pub live is_out_of_date = @log != @week.value.log()

pub live wants_pencil = @settings.value.wants_pencil
pub live is_muted = @settings.value.is_muted

pub fn load_log() { @log = @week.value.log() }

// Each night depends on the ones before it, so two tabs' weeks can't be merged. If another tab has
// changed the week, this leaves it alone and returns false.
pub fn save_log(changed: Log) -> Bool {
  known = copy @log
  was_current = @week.change(it => {
    if it.log() != known { return false }
    it.nights = changed.nights
    it.apologies = changed.apologies.map(apology => apology.map(person => "{person.name}"))
    true
  })

  if was_current { @log = changed }
  was_current
}

pub fn toggle_mute() { @settings.change(it => it.is_muted = not it.is_muted) }
pub fn set_pencil(is_wanted: Bool) { @settings.change(it => it.wants_pencil = is_wanted) }
