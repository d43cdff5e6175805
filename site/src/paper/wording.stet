// The words of The Muttering Mercury.
import ../show/ending { Ending, ending_of }
import ../show/report { Belief, Report }
import ../show/season { Season }
import ../show/standings { Reputation, Standings }
import ../town/topics { Person, Theme }

// The night's most fervent rumor leads the page. The editor prefers one with a juicy word in it.
pub fn headline(report: Report) -> Text {
  beliefs = report.beliefs()
  lead: read Belief? =
    beliefs.max_by(belief => (juiciest_word(belief) is not none, belief.rumor.fervor()))
  belief = lead else return "{report.episode.guest.job} tells all"
  job = belief.blamed()[0].job
  word = juiciest_word(belief) else return "Tongues wag about {job}"
  "{job} in ‘{word}’ {uproar(belief.rumor.teller.obsession)}"
}

fn juiciest_word(belief: Belief) -> Text? {
  belief.rumor.guesses().filter(term => term.grammar != :name).max_by(term => term.scandal)?.text
}

table uproar(theme: Theme) -> Str {
  :romance => "love tangle"
  :crime   => "probe"
  :money   => "scandal"
  :occult  => "horror"
}

pub fn standfirst(report: Report) -> Text {
  interview = "{report.episode.day}’s interview with {report.episode.guest.label()} the {report.episode.guest.job}"
  if report.bleeps() == 0 { return "{interview} left nothing to the imagination." }

  bleeps = report.bleeps().with_noun("bleep", "bleeps")
  rumors = report.beliefs().size.with_noun("rumor", "rumors")
  "{interview} had {bleeps}. By breakfast, the town had {rumors}."
}

pub fn apology_notice(report: Report) -> Text? {
  person = try report.apology
  rumors = report.before.against(person).with_noun("rumor", "rumors")
  "Radio Muttering has apologized to {person.label()} the {person.job}, and withdrawn {rumors}."
}

pub fn ruin_notice(ruin: Reputation) -> Text {
  person = ruin.person
  "{person.label()} the {person.job} is ruined, with {ruin.rumors} rumors standing. {downfall(person)}"
}

// Nobody leaves town or loses their post, since they may still be needed on the air or on Saturday.
table downfall(person: Person) -> Str {
  :tilly     => "Curtains close ahead of her all down the street, and her letters are taken in with tongs."
  :gus       => "Nobody will touch his buns, and even the ducks have been seen to hesitate."
  :otto      => "Passengers now go eleven miles round by the bridge, and one has swum."
  :marigold  => "Every book in town has come back overnight, and she has been shushed in the street."
  :bess      => "The horses are going barefoot, and say that they prefer it."
  :pemberton => "His portrait has been turned to the wall, and ribbons are being cut without him."
  :desmond   => "He keeps his show, but people now listen with their backs to the set."
  :crispin   => "Evensong was attended by one moth, which left before the sermon."
  :finch     => "All of his patients have recovered at once, and won’t be needing him again."
  :maud      => "Her regulars have taken up fresh air, and the darts team has changed its name."
  :barnaby   => "Several of the oldest residents have resolved to go on living."
  :winifred  => "The governors have had her stand in the corner, and think about what she’s done."
}

pub table last_headline(ending: Ending) -> Str {
  :forgiven   => "Agnes rings, postwoman forgiven"
  :at_a_price => "Agnes rings, but at a price"
  :old_news   => "Postwoman admits what we all knew"
  :sacked     => "Bell back, postwoman sacked"
  :scapegoat  => "Bell returns, nobody knows how"
}

pub fn last_word(season: Season) -> Text { closing_words(ending_of(season), season.standings) }

fn closing_words(ending: Ending, standings: Standings) -> Text {
  var text: Text = tillys_story(ending, standings.is_ruined(:tilly))
  if ending == :scapegoat { text.add(" {scapegoat(standings)}") }

  ruined = standings.reputations().filter(it => it.is_ruined).map(it => it.person.label())
  last = ruined.last() else return text
  if ruined.size == 1 { return "{text} {last} ends the week ruined." }
  "{text} {ruined[..ruined.size - 1].join(", ")} and {last} end the week ruined."
}

table tillys_story(ending: Ending, is_she_ruined: Bool) -> Str {
  :forgiven   | _     => "Tilly told the truth in her own time, and the mayor has asked her to ring the first peal. The town is a little ashamed of itself, and a little disappointed."
  :at_a_price | false => "Tilly told the truth in her own time, and the mayor has asked her to ring the first peal. But her secret was kept at her neighbors’ expense."
  :at_a_price | true  => "Tilly told the truth in her own time, but the town prefers the rumors. Somebody else has been asked to ring the first peal."
  :old_news   | false => "Tilly’s secret was out days before she found the courage to tell it. She keeps her round, but your letters have started arriving damp."
  :old_news   | true  => "Tilly’s secret was out days before she found the courage to tell it, and by now it’s the least of what’s said about her."
  :sacked     | _     => "The whole town had Tilly’s name, and when she tried to own up, it heard a bleep. She hands in her bicycle on Monday."
  :scapegoat  | false => "Tilly’s secret is safe for ever, whether she likes it or not."
  :scapegoat  | true  => "The bell is the one thing that nobody holds against Tilly."
}

fn scapegoat(standings: Standings) -> Text {
  reputations = standings.reputations()
  worst = reputations.first_where(it => it.person != :tilly)
    else return "The town is still looking for someone to blame."
  "The town has settled on {worst.person.label()} the {worst.person.job}, and something to do with {worst.theme.scandal}."
}
