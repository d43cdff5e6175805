// What the browser keeps between visits.
import json { Json }
import storage
import ./show/saved_night { SavedNight }
import ./town/topics { Person }

// The saved nights as they're spelled in storage. An apology is kept as text, so that an unknown
// name doesn't make the whole week unreadable.
data Week { nights: List<List<Int>> = [], apologies: List<Text?> = [] }
Week is Json

fn encode(nights: [SavedNight]) -> Week {
  Week {
    nights: nights.map(night => night.bleeps),
    apologies: nights.map(night => night.apology.map(person => "{person.name}")),
  }
}

// A night has no apology if the list stops short of it, or its name is nobody's.
fn decode(week: Week) -> List<SavedNight> {
  List.filled_by(week.nights.size, night => SavedNight {
    bleeps: week.nights[night],
    apology: if week.apologies.get(night) is some(some(name)) {
      Person.from_name(name)
    } else {
      none
    },
  })
}

data Settings { is_muted: Bool = false, wants_pencil: Bool = false }
Settings is Json

live week = storage.slot("week", Week {})
live settings = storage.slot("settings", Settings {})

// The nights as this tab last loaded or saved them. Another tab may have saved since.
pub var nights = decode(@week.value)
pub live is_out_of_date = @nights != decode(@week.value)

pub live wants_pencil = @settings.value.wants_pencil
pub live is_muted = @settings.value.is_muted

pub fn load_nights() { @nights = decode(@week.value) }

// Each night depends on the ones before it, so two tabs' weeks can't be merged. If another tab has
// changed the week, this leaves it alone and returns false.
pub fn save_nights(changed: [SavedNight]) -> Bool {
  known = copy @nights
  was_current = @week.change(it => {
    if decode(it) != known { return false }
    it = encode(changed)
    true
  })

  if was_current { @nights = changed }
  was_current
}

pub fn toggle_mute() { @settings.change(it => it.is_muted = not it.is_muted) }
pub fn set_pencil(is_wanted: Bool) { @settings.change(it => it.wants_pencil = is_wanted) }
