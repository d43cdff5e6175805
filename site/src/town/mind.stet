// How one listener fills one gap.
import ../rules/heard { Gap }
import ./listeners { Listener, first_suspicion }
import ./topics { Person, Topic }
import ./vocabulary { Term }

// Other people's talk can raise a suspicion this far, which is short of a listener's own pet ideas.
const most_from_hearsay = 4

const remembered_guesses = 24
const theme_cue_appeal = 4
const person_cue_appeal = 20
const gossip_appeal = 4
const boredom = 8
const echo_penalty = 12

pub data Mind {
  listener: Listener,
  changed_suspicions: Map<Topic, u8> = Map(),
  recent_guesses: List<Text> = [],
}

// What there is to go on besides the gap: the rest of its sentence, and what callers have been
// saying.
pub data Context { sentence: List<Text> = [], gossip: List<Text> = [] }

pub fn Mind.suspicion(self, topic: Topic) -> u8 {
  claim if @changed_suspicions.is_empty() { result == first_suspicion(@listener, topic) }

  @changed_suspicions.get(topic) else first_suspicion(@listener, topic)
}

// Of the terms that fit the gap, picks the one that this listener most wants to have heard.
pub fn Mind.guess(self, gap: Gap, context: Context, terms: [Term]) -> Term? {
  claim (result is none) == every term in terms {
    term.grammar != gap.grammar or term.syllables != gap.syllables
  }

  claim if result is some(guess) {
    guess.grammar == gap.grammar and guess.syllables == gap.syllables and terms.has(guess)
  }

  claim if result is some(guess) { @likes_best(guess, context, terms) }

  // With all else equal, a listener never passes over what they suspect more.
  claim if result is some(guess) {
    every term in terms {
      if term.fits(gap)
          and term.scandal == guess.scandal
          and @nudge(term, context) == @nudge(guess, context) {
        @suspicion(term.topic) <= @suspicion(guess.topic)
      }
    }
  }

  // Left to themselves, they never pass over a fresh word that has more suspicion times scandal.
  claim if result is some(guess) and not is_prompted(guess, context) {
    every term in terms {
      if term.fits(gap)
          and not context.sentence.has(term.text)
          and not @recent_guesses.has(term.text) {
        Int(@suspicion(term.topic)) * term.scandal <= Int(@suspicion(guess.topic)) * guess.scandal
      }
    }
  }

  terms.filter(term => term.fits(gap)).max_by(term => @appeal(term, context))
}

spec fn is_prompted(term: Term, context: Context) -> Bool {
  context.gossip.has(term.text) or any word in context.sentence { term.topic.is_suggested_by(word) }
}

// The guess is one of the terms, and no other of its grammar and length has more appeal.
pub spec fn Mind.likes_best(self, guess: Term, context: Context, terms: [Term]) -> Bool {
  terms.has(guess) and every term in terms {
    if term.grammar == guess.grammar and term.syllables == guess.syllables {
      @appeal(term, context) <= @appeal(guess, context)
    }
  }
}

// This is why a name can be forecast. Neither the guesses that a listener has made since, nor a
// sentence that points to nobody, has any bearing on it.
pub fn names_are_foreseeable(
  mind: Mind,
  later: Mind,
  gap: Gap,
  context: Context,
  terms: [Term],
) -> Bool {
  proved require identical(later, Mind { ..mind, recent_guesses: later.recent_guesses })
  proved require every term in terms {
    if term.fits(gap) {
      term.topic is :person(_)
        and not context.sentence.has(term.text)
        and every word in context.sentence { not term.topic.is_suggested_by(word) }
    }
  }

  claim result

  later.guess(gap, context, terms) == mind.guess(gap, Context { gossip: context.gossip }, terms)
}

fn Mind.appeal(self, term: Term, context: Context) -> Int {
  Int(@suspicion(term.topic)) * term.scandal + @nudge(term, context)
}

// How far the sentence, the gossip and the listener's own last guesses push for a term or against
// it.
fn Mind.nudge(self, term: Term, context: Context) -> Int {
  is_name = term.topic is :person(_)
  var nudge = 0
  if context.sentence.any(word => term.topic.is_suggested_by(word)) {
    nudge += if is_name { person_cue_appeal } else { theme_cue_appeal }
  }

  if context.gossip.has(term.text) { nudge += gossip_appeal }
  if context.sentence.has(term.text) { nudge -= echo_penalty }

  // People tire of a word, but never of accusing the same neighbor.
  if not is_name and @recent_guesses.has(term.text) { nudge -= boredom }
  nudge
}

pub fn Mind.remember(edit self, guess: Term) {
  claim identical(self, Mind { ..old self, recent_guesses: @recent_guesses })

  @recent_guesses.push(guess.text)
  if @recent_guesses.size > remembered_guesses { _ = @recent_guesses.remove(0) }
}

pub fn Mind.hear_talk_of(edit self, topic: Topic) {
  spec before = (old self).suspicion(topic)
  claim identical(self, Mind { ..old self, changed_suspicions: @changed_suspicions })
  claim @suspicion(topic) == max(before, min(before + 1, 4))
  claim every other: Topic {
    other == topic or @suspicion(other) == (old self).suspicion(other)
  }

  suspicion = @suspicion(topic)
  if suspicion < most_from_hearsay { @changed_suspicions[topic] = suspicion + 1 }
}

// Even a pet suspicion falls to where Tilly's begins.
pub fn Mind.hear_apology(edit self, person: Person) {
  claim identical(self, Mind { ..old self, changed_suspicions: @changed_suspicions })
  claim every topic: Topic {
    @suspicion(topic) == if topic == :person(person) { 1 } else { (old self).suspicion(topic) }
  }

  @changed_suspicions[:person(person)] = first_suspicion(@listener, :person(:tilly))
}
