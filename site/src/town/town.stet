// The listeners together: what they make of each line, who rings in, and how their gossip spreads.
import ../rules/heard { Gap, Heard }
import ./listeners { Listener, first_suspicion }
import ./mind { Context, Mind }
import ./rumor { Rumor, is_chosen_by, is_retelling, retell }
import ./topics { Person, Topic }
import ./vocabulary { vocabulary }

const phone_lines = 2
const calls_in_gossip = 4

pub type Town {
  minds: List<Mind>,
  // Every call that has gone out on the air this week, oldest first.
  pub readonly calls: List<Rumor> = [],
  // What listeners have imagined since the phones were last answered.
  untold: List<Rumor> = [],
  // The names that have had an apology since a call last guessed them.
  cleared: Set<Text> = Set(),
}
  // Each listener has one mind, which stays theirs.
  claim @minds.size == Listener.all.size
  claim every i, mind in @minds { mind.listener == Listener.all[i] }

pub fn Town.new() -> Town {
  claim every mind in result.minds {
    every topic: Topic {
      mind.suspicion(topic) == first_suspicion(mind.listener, topic)
    }
  }

  Town { minds: Listener.all.map(listener => Mind { listener }) }
}

// Each listener's version of a line, or of as much of it as has aired. Without a bleep there's
// nothing to imagine.
pub fn Town.imagine(self, line: [Heard]) -> List<Rumor> {
  claim result.size == if any heard in line { heard.signal is :bleep(_) } { @minds.size } else { 0 }
  claim every rumor in result { is_retelling(rumor, line) }
  claim every i, rumor in result { rumor.teller == Listener.all[i] }
  claim every rumor in result { @is_tellers_choice(rumor, line) }

  if not line.any(heard => heard.signal is :bleep(_)) { return [] }
  gossip = @gossip()
  @minds.map(mind => retell(mind, line, gossip, vocabulary))
}

// The guesses were chosen by the teller's own mind, as it is in this town.
pub spec fn Town.is_tellers_choice(self, rumor: Rumor, line: [Heard]) -> Bool {
  any mind in @minds {
    mind.listener == rumor.teller and is_chosen_by(mind, rumor.pieces, line, @gossip(), vocabulary)
  }
}

// The words that the latest callers put in everyone's head.
pub fn Town.gossip(self) -> List<Text> {
  claim every name in @cleared { not result.has(name) }

  latest = @calls[max(0, @calls.size - calls_in_gossip)..]
  words = latest.flat_map(call => call.guesses()).map(term => term.text)
  words.filter(word => not @cleared.has(word))
}

// The name that a listener would put in a gap, if nothing else in the line pointed to anyone.
pub fn Town.forecast(self, listener: Listener, syllables: Int) -> Text {
  gap = Gap { grammar: :name, syllables }
  guess = @minds[Int(listener)].guess(gap, Context { gossip: @gossip() }, vocabulary)
  guess?.text else panic("no name fits the gap")
}

// Listeners know an apology only by what they hear of it, so with its name bleeped it's to nobody.
pub fn apology_in(line: [Heard]) -> Person? {
  claim if result is some(person) {
    any heard in line { heard.signal == :clear(person.label()) }
  }

  claim (result is not none)
    == ((any heard in line { heard.signal == :clear("apologizes") }) and any person: Person {
      any heard in line { heard.signal == :clear(person.label()) }
    })

  if not line.any(heard => heard.signal == :clear("apologizes")) { return none }
  Person.all.first_where(person => line.any(heard => heard.signal == :clear(person.label())))
}

pub fn Town.hear_apology(edit self, person: Person) {
  // Nothing changes about anyone else, or about any theme.
  claim @calls == old @calls and @untold == old @untold
  claim every i, mind in @minds {
    mind.recent_guesses == (old @minds)[i].recent_guesses and every topic: Topic {
      mind.suspicion(topic)
        == if topic == :person(person) { 1 } else { (old @minds)[i].suspicion(topic) }
    }
  }

  claim every word: Text {
    @gossip().has(word) == ((old self).gossip().has(word) and word != person.label())
  }

  for edit mind in @minds { mind.hear_apology(person) }
  _ = @cleared.add(person.label())
}

// Takes in a whole line, and returns everyone's version. The first is the one that the town comes
// to believe.
pub fn Town.hear(edit self, line: [Heard]) -> List<Rumor> {
  claim is_permutation(result, (old self).imagine(line))
  claim every rumor in result { is_retelling(rumor, line) }
  claim every rumor in result { (old self).is_tellers_choice(rumor, line) }
  claim @untold == old @untold + (old self).imagine(line)

  // A guess doesn't feed the gossip or the suspicion that chose it.
  claim @calls == old @calls and identical(@cleared, old @cleared)
  claim every i, mind in @minds {
    identical(mind.changed_suspicions, (old @minds)[i].changed_suspicions)
  }

  versions = @imagine(line)
  for i, version in versions {
    for guess in version.guesses() { @minds[i].remember(guess) }
  }

  @untold.extend(versions)
  versions.sorted_by(version => (-version.fervor(), @calls_from(version.teller)))
}

pub fn Town.urge_to_call(self, listener: Listener) -> Int {
  @untold.sum(rumor => if rumor.teller == listener { rumor.fervor() } else { 0 })
}

// Ties go to whoever has had the least airtime.
fn Town.calls_from(self, listener: Listener) -> Int {
  @calls.count(call => call.teller == listener)
}

// How many times this week the phones have rung. Every listener imagines something at a bleep, so
// a round of calls fills all the lines.
pub fn Town.rounds_of_calls(self) -> Int { @calls.size / phone_lines }

// Puts the most worked-up listeners on the air, the keenest first, each with their best story.
pub fn Town.take_calls(edit self) -> List<Rumor> {
  // A caller tells only what they've imagined since the last calls.
  claim every call in result { (old @untold).has(call) }
  claim @untold.is_empty() and @calls == old @calls + result

  // No suspicion ever falls, and one rises only if a caller brought it up.
  claim is_swayed_only_by(old @minds, @minds, result)

  // A name stays out of the gossip until a call has it as a guess.
  claim every name: Text {
    @cleared.has(name)
      == ((old @cleared).has(name) and every call in result {
        every guess in call.guesses() { guess.text != name }
      })
  }

  queue = Listener.all.sorted_by(listener => (-@urge_to_call(listener), @calls_from(listener)))
  calls = queue[..phone_lines].filter_map(caller => @best_story(caller))
  @untold.clear()
  for call in calls { @spread(call) }
  calls
}

spec fn is_swayed_only_by(before: [Mind], after: [Mind], calls: [Rumor]) -> Bool {
  before.size == after.size and every i, mind in after {
    every topic: Topic {
      mind.suspicion(topic) == before[i].suspicion(topic)
        or (mind.suspicion(topic) > before[i].suspicion(topic)
          and any call in calls { brings_up(call, topic) })
    }
  }
}

spec fn brings_up(call: Rumor, topic: Topic) -> Bool {
  match topic {
    :theme(theme) => theme == call.teller.obsession
    :person(person) => call.people().has(person)
  }
}

fn Town.best_story(self, listener: Listener) -> Rumor? {
  @untold.filter(rumor => rumor.teller == listener).max_by(rumor => rumor.fervor())
}

fn Town.spread(edit self, call: Rumor) {
  for edit mind in @minds {
    mind.hear_talk_of(:theme(call.teller.obsession))
    for person in call.people() { mind.hear_talk_of(:person(person)) }
  }

  for guess in call.guesses() { _ = @cleared.swap_remove(guess.text) }
  @calls.push(call)
}
