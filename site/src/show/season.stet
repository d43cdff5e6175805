// The week so far: its broadcasts, whose name has suffered, and the town as they left it.
import ../story/week { episodes }
import ../town/topics { Person }
import ../town/town { Town }
import ./broadcast { Broadcast }
import ./report { Report }
import ./standings { Standings }

pub type Season {
  pub readonly reports: List<Report> = [],
  pub readonly standings: Standings,
  town: Town,
}

pub fn Season.new() -> Season { Season { standings: Standings(), town: Town() } }

// An apology that isn't allowed counts as none.
pub fn Season.next_broadcast(self, apology: Person? = none) -> Broadcast? {
  claim if result is some(show) {
    identical(show.town, @town)
      and if apology is some(person) and 1 <= @standings.against(person) <= 5 {
        show.apology == person
      } else {
        show.apology is none
      }
  }

  is_allowed = apology is some(person) and @standings.can_apologize_to(person)
  Broadcast(
    try episodes.get(@reports.size),
    @town,
    apology: if is_allowed { apology } else { none },
  )
}

// The town as it will be once it has heard tonight's apology, name and all.
pub fn Season.town_after(self, apology: Person?) -> Town {
  var town = @town
  if apology is some(person) { town.hear_apology(person) }
  town
}

pub fn Season.record(edit self, show: Broadcast) {
  claim identical(@town, show.town)
  claim @reports.last() is some(report)
    and @reports == old @reports + [report]
    and report.episode == show.episode
    and report.stories == show.stories
    and report.calls == show.calls_so_far()
    and report.apology == show.apology
    and report.before == old @standings
    and @standings == report.after()

  // A ruin lasts for the rest of the week.
  claim every person: Person {
    if (old @standings).is_ruined(person) { @standings.is_ruined(person) }
  }

  report = Report(show, @standings)
  @standings = report.after()
  @reports.push(report)
  @town = show.town
}
