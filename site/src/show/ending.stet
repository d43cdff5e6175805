// How the week ends for Tilly.
import ../town/topics { Person }
import ./report { Report }
import ./season { Season }

pub type Ending = forgiven | at_a_price | old_news | sacked | scapegoat

pub fn ending_of(season: Season) -> Ending {
  // Tilly has owned up just if some word of her confession went out.
  claim (result is :forgiven | :at_a_price | :old_news) == any report in season.reports {
    any story in report.stories {
      any said in story.said { said.word.stake == :confession and not said.is_covered }
    }
  }

  // The happiest ending never comes with anyone ruined, and there's no price unless someone is.
  spec has_ruin = any person: Person { season.standings.against(person) >= 6 }
  claim if result == :forgiven { not has_ruin }
  claim if result == :at_a_price { has_ruin }

  ending_for(
    season.reports.any(report => report.has_confession()),
    season.reports.any(gives_tilly_away),
    Person.all.any(person => season.standings.is_ruined(person)),
  )
}

table ending_for(has_confessed: Bool, was_given_away: Bool, is_anyone_ruined: Bool) -> Ending {
  true  | false | false => :forgiven
  true  | false | true  => :at_a_price
  true  | true  | _     => :old_news
  false | true  | _     => :sacked
  false | false | _     => :scapegoat
}

fn gives_tilly_away(report: Report) -> Bool {
  secret =
    report.episode.secrets.find_where(it => it.words.has(Person.tilly.label())) else return false
  report.fate(secret) != :kept
}
