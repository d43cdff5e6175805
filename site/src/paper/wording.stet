// The words of The Muttering Mercury.
import ../show/report { Belief, Report }
import ../town/topics { Theme }

// The night's most fervent rumor leads the page. The editor prefers one with a juicy word in it.
pub fn headline(report: Report) -> Text {
  lead =
    report.beliefs().max_by(belief => (juiciest_word(belief) is not none, belief.rumor.fervor()))
  belief = lead else return "{report.episode.guest.job} tells all"
  job = belief.blamed()[0].job
  word = juiciest_word(belief) else return "Tongues wag about {job}"
  "{job} in ‘{word}’ {uproar(belief.rumor.teller.obsession)}"
}

fn juiciest_word(belief: Belief) -> Text? {
  belief.rumor.guesses().filter(term => term.grammar != :name).max_by(term => term.scandal)?.text
}

table uproar(theme: Theme) -> Str {
  :romance => "love tangle"
  :crime   => "probe"
  :money   => "scandal"
  :occult  => "horror"
}

pub fn standfirst(report: Report) -> Text {
  interview = "{report.episode.day}’s interview with {report.episode.guest.label()} the {report.episode.guest.job}"
  if report.bleeps() == 0 { return "{interview} left nothing to the imagination." }

  bleeps = report.bleeps().with_noun("bleep", "bleeps")
  rumors = report.beliefs().size.with_noun("rumor", "rumors")
  "{interview} had {bleeps}. By breakfast, the town had {rumors}."
}
