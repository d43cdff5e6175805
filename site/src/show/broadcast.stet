// One night's show. This is where the studio meets the town, and all that crosses is what
// censor.air returns.
import ../rules/censor { Said, air, air_word }
import ../rules/heard { Heard }
import ../rules/reel { Reel, delay, seven_seconds, speaking_time }
import ../rules/words { Word }
import ../story/episode { Episode }
import ../town/listeners { Listener }
import ../town/rumor { Rumor, is_retelling }
import ../town/topics { Person }
import ../town/town { Town, apology_in }
import ./calls { Call, schedule }
import ./interview { Line, apology_to, lines_for, recap }

part secrecy

// A guess stays on a listener's face for this many lines.
const lines_in_mind = 2

// A line that has gone out, and each listener's version of it, with the most believed first.
pub data Story { speaker: Person, said: List<Said>, versions: List<Rumor> }

pub type Voice = studio(Person) | phone(Listener)

// Something for the radio to play.
pub type Output = speech(Voice, Heard) | ring | music

pub type Broadcast {
  pub readonly episode: Episode,
  // Whom the show opened by apologizing to.
  pub readonly apology: Person?,
  pub readonly town: Town,
  pub readonly part: Int = 0,
  // The calls that came just before this part, and tonight's before those.
  pub readonly calls: List<Call> = [],
  earlier_calls: List<Rumor> = [],
  pub readonly lines: List<Line>,
  pub readonly reel: Reel,
  pub readonly lines_aired: Int = 0,
  pub readonly stories: List<Story> = [],
  // The host follows each caller's lead only once a night.
  followed: List<Listener> = [],
}
  // The tape holds this part's lines, and the latest stories are those that have gone out.
  claim every n, line in @lines { @reel.words_of(n) == line.words }
  claim every cue in @reel.cues { 0 <= cue.line < @lines.size }
  claim 0 <= @lines_aired <= min(@lines.size, @stories.size)
  claim every n in 0..@lines_aired {
    story = @stories[@stories.size - @lines_aired + n]
    @reel.is_past(n) and story.said == @reel.gone_out(n) and story.speaker == @lines[n].speaker
  }

  // Every version of a story is a retelling of that same line, as it aired.
  claim every story in @stories {
    every version in story.versions { is_retelling(version, air(story.said)) }
  }

pub fn Broadcast.new(episode: Episode, town: Town, apology: Person? = none) -> Broadcast {
  claim result.apology == apology and result.reel.covered.is_empty()

  // The town learns of an apology only as it airs.
  claim identical(result.town, town)

  var lines = lines_for(episode, 0, none)
  if town.calls.last() is some(call) { lines.insert(0, recap(call)) }
  if apology is some(person) { lines.insert(0, apology_to(person)) }
  Broadcast { episode, apology, town, reel: Reel(lines.map(line => line.words), 0), lines }
}

pub fn Broadcast.is_over(self) -> Bool {
  @part == @episode.parts.size and @reel.now >= @reel.ends_at
}

pub fn Broadcast.toggle(edit self, position: Int) {
  claim identical(self, Broadcast { ..old self, reel: @reel })
  claim @reel.cues == old @reel.cues and @reel.now == old @reel.now
  claim every i: Int {
    (@reel.covered.has(i) != (old @reel).covered.has(i))
      == (i == position and (old @reel).can_change(i))
  }

  @reel.toggle(position)
}

pub fn Broadcast.press(edit self) {
  claim identical(self, Broadcast { ..old self, reel: @reel })
  claim @reel.cues == old @reel.cues and @reel.now == old @reel.now
  claim every i: Int {
    @reel.covered.has(i) == ((old @reel).covered.has(i) or (old @reel).in_reach() == i)
  }

  @reel.press()
}

// Runs the show on, as far as the start of the next part, and returns what went out meanwhile.
pub fn Broadcast.advance(edit self, elapsed: Size, is_held: Bool) -> List<Output> {
  spec tape = old @reel

  // Each word is played once, when its seven seconds are up. It's a bleep just if the player had
  // covered it, or it's boxed and the button is down.
  claim studio_words(result) == due(tape, tape.now, tape.now + elapsed).map(i => air_word(Said {
    word: tape.cues[i].word,
    is_covered: tape.covered.has(i) or (is_held and tape.cues[i].word.grammar != :small),
  }))

  // Until the tape is changed, it keeps its words and covers, and gains only those that were held.
  claim if @part == old @part {
    @reel.cues == tape.cues and @reel.now == tape.now + elapsed and every i, cue in tape.cues {
      @reel.covered.has(i)
        == (tape.covered.has(i)
          or (is_held
            and cue.word.grammar != :small
            and tape.now < cue.spoken_at + seven_seconds <= @reel.now))
    }
  }

  claim @stories.size >= old @stories.size and @stories[..old @stories.size] == old @stories

  // All that happens to the town is that it hears the new lines as they aired, and rings in at the
  // end of a part.
  claim after_stories(old @town, @stories[old @stories.size..]) is some(town)
    and identical(some(@town), if @part == old @part { some(town) } else { after_calls(town) })

  before = @reel.now
  @reel.advance(elapsed, is_held)
  var outputs = @outputs_since(before)
  while @lines_aired < @lines.size and @reel.has_aired(@lines_aired) {
    invariant @stories.size >= old @stories.size and @stories[..old @stories.size] == old @stories
    invariant identical(some(@town), after_stories(old @town, @stories[old @stories.size..]))

    @finish_line()
  }

  if @reel.now >= @reel.ends_at and not @is_over() {
    @start_next_part()
    outputs.push(if @calls.is_empty() { :music } else { :ring })
  }

  outputs
}

spec fn studio_words(outputs: [Output]) -> [Heard] {
  outputs.flat_map(output => if output is :speech(:studio(_), heard) { [heard] } else { [] })
}

// The positions of the words that reach the air after `from`, and no later than `to`.
spec fn due(tape: Reel, from: Int, to: Int) -> [Int] {
  range_list(0, tape.cues.size).filter(i => from < tape.cues[i].spoken_at + seven_seconds <= to)
}

spec fn Broadcast.speech_at(self, position: Int) -> Output {
  cue = @reel.cues[position]
  said = Said { word: cue.word, is_covered: @reel.covered.has(position) }
  :speech(:studio(@lines[cue.line].speaker), air_word(said))
}

fn Broadcast.outputs_since(self, before: Int) -> List<Output> {
  // The first claim follows from the second, but the prover can't make that step, and `advance`
  // needs it in this form. The second is for secrecy.stet, which compares the callers' words too.
  claim studio_words(result) == due(@reel, before, @reel.now)
    .map(i => air_word(Said { word: @reel.cues[i].word, is_covered: @reel.covered.has(i) }))
  claim result
    == phone_outputs(@calls, before, @reel.now)
      + due(@reel, before, @reel.now).map(i => @speech_at(i))

  var outputs = phone_outputs(@calls, before, @reel.now)
  for position, cue in @reel.cues {
    invariant studio_words(outputs)
      == range_list(0, position)
        .filter(i => before < @reel.cues[i].spoken_at + seven_seconds <= @reel.now)
        .map(i => air_word(Said { word: @reel.cues[i].word, is_covered: @reel.covered.has(i) }))
    invariant outputs
      == phone_outputs(@calls, before, @reel.now)
        + range_list(0, position)
          .filter(i => before < @reel.cues[i].spoken_at + seven_seconds <= @reel.now)
          .map(i => @speech_at(i))

    if before < cue.airs_at() <= @reel.now {
      outputs.push(:speech(:studio(@lines[cue.line].speaker), air_word(@reel.said(position))))
    }
  }

  outputs
}

fn phone_outputs(calls: [Call], before: Int, now: Int) -> List<Output> {
  claim studio_words(result).is_empty()

  var outputs = List<Output>()
  for call in calls {
    if before < call.rings_at <= now { outputs.push(:ring) }
    for (time, word) in call.words {
      if before < time <= now {
        outputs.push(:speech(:phone(call.rumor.teller), air_word(Said { word })))
      }
    }
  }

  outputs
}

fn Broadcast.finish_line(edit self) {
  proved require @lines_aired < @lines.size and @reel.is_past(@lines_aired)
  claim @stories.last() is some(story)
    and @stories == old @stories + [story]
    and story.said.map(said => said.word) == @lines[old @lines_aired].words
    and is_permutation(story.versions, (old @town).imagine(air(story.said)))

  // The town hears that line as it aired, and is told nothing else.
  claim @stories.last() is some(story)
    and identical(some((@town, story.versions)), after_hearing(old @town, air(story.said)))
  claim identical(self, Broadcast {
    ..old self,
    town: @town,
    stories: @stories,
    lines_aired: @lines_aired,
  })

  claim @lines_aired == old @lines_aired + 1

  said = @reel.aired_part(@lines_aired)
  line = air(said)
  versions = @town.hear(line)
  if apology_in(line) is some(person) { @town.hear_apology(person) }
  @stories.push(Story { speaker: @lines[@lines_aired].speaker, said, versions })
  @lines_aired += 1
}

fn Broadcast.start_next_part(edit self) {
  // No line is dropped when the tape is changed.
  proved require @lines_aired == @lines.size
  claim @reel.covered.is_empty()
  claim identical(some(@town), after_calls(old @town))
  claim @part == old @part + 1 and @stories == old @stories
  claim @earlier_calls == old @earlier_calls + (old @calls).map(call => call.rumor)

  turn = @town.rounds_of_calls()
  rumors = @town.take_calls()
  lead = copy rumors.first_where(rumor => not @followed.has(rumor.teller))
  if lead is some(rumor) { @followed.push(rumor.teller) }

  @part += 1
  @earlier_calls.extend(@calls.map(call => call.rumor))
  @calls = schedule(rumors, turn)
  @lines = lines_for(@episode, @part, lead)
  @lines_aired = 0

  // The host starts talking early enough to reach the air just as the last caller hangs up.
  calls_end = @calls.last()?.ends_at else 0
  @reel = Reel(@lines.map(line => line.words), max(0, calls_end - delay))
}

// A claim can't call what edits the town, so the claims on a show call these instead. To a proof,
// their result is none if the call doesn't return.
fn after_hearing(take town: Town, line: [Heard]) -> (Town, List<Rumor>)? {
  versions = town.hear(line)
  if apology_in(line) is some(person) { town.hear_apology(person) }
  (town, versions)
}

fn after_calls(take town: Town) -> Town? {
  _ = town.take_calls()
  town
}

spec fn after_stories(town: Town, stories: [Story]) -> Town? {
  last = stories.last() else return town
  before = try after_stories(town, stories[..stories.size - 1])
  (try after_hearing(before, air(last.said))).0
}

pub fn Broadcast.talking_in_studio(self) -> Person? {
  cue = try @reel.cues.get(@reel.spoken_count() - 1)
  if @reel.now > cue.spoken_at + speaking_time(cue.word.syllables, "") { return none }
  @lines[cue.line].speaker
}

pub fn Broadcast.call_on_air(self) -> read Call? {
  @calls.first_where(call => call.rings_at <= @reel.now < call.ends_at)
}

// Tonight's calls, less any that is still waiting its turn.
pub fn Broadcast.calls_so_far(self) -> List<Rumor> {
  @earlier_calls + @calls.filter(call => call.rings_at <= @reel.now).map(call => call.rumor)
}

// The line that's going out, as far as it has got, or else the last one that did.
pub fn Broadcast.line_on_air(self) -> (Person, List<Heard>)? {
  cue = try @reel.cues.get(@reel.aired_count() - 1)
  (@lines[cue.line].speaker, air(@reel.aired_part(cue.line)))
}

// What each listener makes of the latest bleeps. They guess as soon as they hear one, and may
// change their minds as the rest of the line arrives.
pub fn Broadcast.thoughts(self) -> List<Rumor> {
  spec line = air(@reel.aired_part(@lines_aired))
  claim if any heard in line { heard.signal is :bleep(_) } {
    result.map(rumor => rumor.teller) == Listener.all and every rumor in result {
      is_retelling(rumor, line) and @town.is_tellers_choice(rumor, line)
    }
  } else {
    result.is_empty() or any story in @stories { story.versions == result }
  }

  so_far = @town.imagine(air(@reel.aired_part(@lines_aired)))
  if not so_far.is_empty() { return so_far }
  @stories[max(0, @stories.size - lines_in_mind)..].last_where(
    story => not story.versions.is_empty()
  )?.versions else []
}

// Every word of the interview that has gone out, in order.
pub fn Broadcast.said_so_far(self) -> List<Said> {
  @stories.flat_map(story => story.said) + @reel.aired_part(@lines_aired)
}

// The bleeps that have gone out, and those that are on their way.
pub fn Broadcast.bleeps_used(self) -> Int {
  earlier_parts = @stories[..@stories.size - @lines_aired]
  earlier_parts.sum(story => story.said.count(said => said.is_covered)) + @reel.covered.size
}

// Plays a new broadcast to its end at once. `covers` is asked about each word, with its position
// in the night.
pub fn Broadcast.play_through(edit self, covers: fn(Int, Word) -> Bool) {
  while not @is_over() {
    first = @said_so_far().size
    for position, cue in copy @reel.cues {
      _ = @advance(cue.spoken_at - @reel.now, false)
      if covers(first + position, cue.word) { @toggle(position) }
    }

    _ = @advance(@reel.ends_at - @reel.now, false)
  }
}
