// The week so far: its broadcasts, whose name has suffered, and the town as they left it.
import ../story/week { episodes }
import ../town/topics { Person }
import ../town/town { Town }
import ./broadcast { Broadcast }
import ./interview { apology_to }
import ./report { Report }
import ./standings { Standings }

pub type Season {
  pub readonly reports: List<Report> = [],
  pub readonly standings: Standings,
  town: Town,
}

pub fn Season.new() -> Season { Season { standings: Standings(), town: Town() } }

// An apology that isn't allowed counts as none.
pub fn Season.next_broadcast(self, apology: Person? = none) -> Broadcast? {
  claim if result is some(show) {
    identical(show.town, @town)
      and if apology is some(person) and 1 <= @standings.against(person) <= 5 {
        show.apology == person
      } else {
        show.apology is none
      }
  }

  is_allowed = apology is some(person) and @standings.can_apologize_to(person)
  Broadcast(
    try episodes.get(@reports.size),
    @town,
    apology: if is_allowed { apology } else { none },
  )
}

// The town as it will be once it has heard tonight's apology, name and all.
pub fn Season.town_after(self, apology: Person?) -> Town {
  var town = @town
  if apology is some(person) { town.hear_apology(person) }
  town
}

pub fn Season.record(edit self, show: Broadcast) {
  claim identical(@town, show.town)
  claim @reports.last() is some(report)
    and @reports == old @reports + [report]
    and report.episode == show.episode
    and report.stories == show.stories
    and report.calls == show.calls_so_far()
    and report.apology == show.apology
    and report.before == old @standings
    and @standings == report.after()

  // A ruin lasts for the rest of the week.
  claim every person: Person {
    if (old @standings).is_ruined(person) { @standings.is_ruined(person) }
  }

  report = Report(show, @standings)
  @standings = report.after()
  @reports.push(report)
  @town = show.town
}

// The positions of the words that were covered on each night. Nothing in the game is random, so
// these and the apologies are all that has to be saved.
pub fn Season.log(self) -> List<List<Int>> { @reports.map(covered_positions) }

pub fn Season.apologies(self) -> List<Person?> { @reports.map(report => report.apology) }

// A log's positions count from the end of any apology, so those within it are negative. If one with
// no bleep in it has to be ignored, the others don't shift.
fn apology_length(apology: Person?) -> Int { apology_to(apology else return 0).words.size }

fn covered_positions(report: Report) -> List<Int> {
  var positions = List<Int>()
  for position, said in report.stories.flat_map(story => story.said) {
    if said.is_covered { positions.push(position - apology_length(report.apology)) }
  }

  positions
}

// Stops before a night whose apology can't be bleeped as it was saved. Other listeners might then
// ring in, so there's no telling which words the rest of the log means.
pub fn replay(log: [List<Int>], apologies: [Person?] = []) -> Season {
  // No night is opened without a bleep that was saved in its apology.
  claim result.reports.size <= log.size and every night, report in result.reports {
    every position in log[night] { position >= 0 or covered_positions(report).has(position) }
  }

  var season = Season()
  for night, covered in log {
    invariant season.reports.size == night and every earlier, report in season.reports {
      every position in log[earlier] { position >= 0 or covered_positions(report).has(position) }
    }

    var show = season.next_broadcast(apology: apologies.get(night) else none) else break
    start = apology_length(show.apology)
    show.play_through((position, _) => covered.has(position - start))
    replayed = covered_positions(Report(show, season.standings))
    if covered.any(position => position < 0 and not replayed.has(position)) { break }
    season.record(show)
  }

  season
}
