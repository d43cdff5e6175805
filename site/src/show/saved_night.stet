// What a save keeps of each night, and how a week is rebuilt from that.
import ../story/week { episodes }
import ../town/topics { Person }
import ./broadcast { Story }
import ./interview { apology_to }
import ./season { Season }

// Nothing in the game is random, so this is all that has to be saved. `bleeps` has the positions of
// the covered words. They count from the end of any apology, so those within it are negative, and
// the others don't shift if an apology with no bleep in it has to be ignored.
pub data SavedNight { bleeps: List<Int> = [], apology: Person? = none }

pub fn saved_nights(season: Season) -> List<SavedNight> {
  season.reports.map(report => SavedNight {
    bleeps: bleeps_in(report.stories, report.apology),
    apology: report.apology,
  })
}

fn bleeps_in(stories: [Story], apology: Person?) -> List<Int> {
  start = apology_length(apology)
  var bleeps = List<Int>()
  for position, said in stories.flat_map(story => story.said) {
    if said.is_covered { bleeps.push(position - start) }
  }

  bleeps
}

fn apology_length(apology: Person?) -> Int { apology_to(apology else return 0).words.size }

// The nights that opened, and the day of the first that was too damaged to.
pub data OpenedWeek { season: Season, damaged_day: Text? = none }

// A night is damaged if its apology can't be bleeped as it was saved. Other listeners might then
// ring in, so there's no telling which words the later positions mean.
pub fn replay(nights: [SavedNight]) -> OpenedWeek {
  claim result.season.reports.size <= nights.size
  claim has_apology_bleeps(result.season, nights)

  // The player is told whenever one of the week's nights was saved but hasn't opened.
  claim (result.damaged_day is none)
    == (result.season.reports.size >= min(nights.size, episodes.size))

  var season = Season()
  for done, night in nights {
    invariant season.reports.size == done and has_apology_bleeps(season, nights)

    var show = season.next_broadcast(apology: night.apology) else break
    start = apology_length(show.apology)
    show.play_through((position, _) => night.bleeps.has(position - start))
    replayed = bleeps_in(show.stories, show.apology)
    if night.bleeps.any(position => position < 0 and not replayed.has(position)) {
      return OpenedWeek { season, damaged_day: show.episode.day }
    }

    season.record(show)
  }

  OpenedWeek { season }
}

// No night has opened without a bleep that was saved in its apology.
spec fn has_apology_bleeps(season: Season, nights: [SavedNight]) -> Bool {
  every night, report in season.reports {
    every position in nights[night].bleeps {
      position >= 0 or bleeps_in(report.stories, report.apology).has(position)
    }
  }
}
