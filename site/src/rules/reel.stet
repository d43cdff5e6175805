// The delay machine. It holds one stretch of the interview, and each word goes out seven seconds
// after it's spoken. Times are in milliseconds from the start of the reel.
import ./censor { Said }
import ./words { Word }

pub const delay = 7000
pub const syllable_time = 190

// How close to the air a word has to be for a tap of the button to catch it.
const reach = 1500

// Only claims use this. They have their own figures, so that a slip in `delay` or `reach` breaks a
// proof.
pub const seven_seconds = 7000

// The time from the start of a word to the start of the next.
pub fn speaking_time(syllables: Int, punctuation: Str) -> Int {
  pause = if punctuation.is_empty() { 130 } else if punctuation == "," { 330 } else { 750 }
  syllables * syllable_time + pause
}

// A word on the tape, with the number of its line.
pub data Cue { word: Word, line: Int, spoken_at: Int }

pub fn Cue.airs_at(self) -> Int { @spoken_at + delay }

pub type Reel {
  pub readonly cues: List<Cue>,
  // The positions of the cues that the player has covered.
  pub readonly covered: Set<Int> = Set(),
  pub readonly now: Int = 0,
  pub readonly ends_at: Int,
}
  // Only a boxed word that has been spoken is ever covered.
  claim every i in @covered {
    0 <= i < @cues.size and @cues[i].word.grammar != :small and @cues[i].spoken_at <= @now
  }

  // The tape doesn't end with a word still in the delay.
  claim every cue in @cues { cue.spoken_at + seven_seconds <= @ends_at }

pub spec fn Reel.words_of(self, line: Int) -> [Word] {
  @cues.filter(cue => cue.line == line).map(cue => cue.word)
}

pub fn Reel.new(lines: [List<Word>], starts_at: Int) -> Reel {
  claim result.covered.size == 0
  claim result.cues.map(cue => cue.word) == lines.flat_map(words => words)
  claim every line, words in lines { result.words_of(line) == words }
  claim every cue in result.cues { 0 <= cue.line < lines.size }

  // The pace gives away only a word's length and its punctuation.
  claim every i, cue in result.cues {
    cue.spoken_at
      == if i == 0 {
        starts_at
      } else {
        last = result.cues[i - 1]
        last.spoken_at + speaking_time(last.word.syllables, last.word.marks.after)
      }
  }

  var cues = List<Cue>(), time = starts_at
  for line, words in lines {
    invariant every n in 0..lines.size {
      cues.filter(cue => cue.line == n).map(cue => cue.word)
        == if n < line { lines[n][..] } else { [] }
    }

    for at, word in words {
      invariant cues.map(cue => cue.word) == lines[..line].flat_map(done => done) + words[..at]
      invariant every n in 0..lines.size {
        cues.filter(cue => cue.line == n).map(cue => cue.word)
          == if n < line { lines[n][..] } else if n == line { words[..at] } else { [] }
      }

      cues.push(Cue { word, line, spoken_at: time })
      time += speaking_time(word.syllables, word.marks.after)
    }
  }

  Reel { cues, ends_at: time + delay }
}

pub fn Reel.spoken_count(self) -> Int { @cues.count(cue => cue.spoken_at <= @now) }
pub fn Reel.aired_count(self) -> Int { @cues.count(cue => cue.airs_at() <= @now) }

pub fn Reel.can_change(self, position: Int) -> Bool {
  claim result
    == (0 <= position < @cues.size
      and @cues[position].word.grammar != :small
      and @cues[position].spoken_at <= @now < @cues[position].spoken_at + seven_seconds)

  cue = @cues.get(position) else return false
  cue.word.can_be_bleeped() and cue.spoken_at <= @now < cue.airs_at()
}

// Covers a word that's still in the delay, or uncovers it.
pub fn Reel.toggle(edit self, position: Int) {
  claim identical(self, Reel { ..old self, covered: @covered })
  claim every i: Int {
    (@covered.has(i) != (old @covered).has(i)) == (i == position and (old self).can_change(i))
  }

  if not @can_change(position) { return }
  if @covered.has(position) {
    _ = @covered.swap_remove(position)
  } else {
    _ = @covered.add(position)
  }
}

// The next word that can be bleeped, once it's close to the air.
pub fn Reel.in_reach(self) -> Int? {
  claim every i, cue in @cues {
    if cue.word.grammar != :small and 0 < cue.spoken_at + seven_seconds - @now <= 1500 {
      result is some(first) and first <= i
    } else {
      result != i
    }
  }

  @cues.find_where(cue => cue.word.can_be_bleeped() and @now < cue.airs_at() <= @now + reach)
}

pub fn Reel.press(edit self) {
  claim identical(self, Reel { ..old self, covered: @covered })
  claim every i: Int {
    @covered.has(i) == ((old @covered).has(i) or (old self).in_reach() == i)
  }

  claim every i: Int {
    @covered.has(i) == (old @covered).has(i) or (old self).can_change(i)
  }

  if @in_reach() is some(position) { _ = @covered.add(position) }
}

// Runs the tape on. While the button is held, it covers each word that reaches the air.
pub fn Reel.advance(edit self, elapsed: Size, is_held: Bool) {
  claim @cues == old @cues and @now == old @now + elapsed
  claim every i, cue in @cues {
    @covered.has(i)
      == ((old @covered).has(i)
        or (is_held
          and cue.word.can_be_bleeped()
          and old @now < cue.spoken_at + seven_seconds <= @now))
  }

  // A line that has gone out can't be changed afterward.
  claim every line: Int {
    if (old self).is_past(line) {
      @is_past(line) and @gone_out(line) == (old self).gone_out(line)
    }
  }

  for i, cue in @cues {
    if is_held and cue.word.can_be_bleeped() and @now < cue.airs_at() <= @now + elapsed {
      _ = @covered.add(i)
    }
  }

  @now += elapsed
  prove every line: Int {
    if (old self).is_past(line) { @gone_out(line) == (old self).gone_out(line) }
  } by {
    past_line_is_fixed(old self, self, line)
  }
}

proof fn past_line_is_fixed(before: Reel, after: Reel, line: Int) {
  require before.cues == after.cues and before.now <= after.now and before.is_past(line)
  require every i, cue in before.cues {
    cue.line != line or before.covered.has(i) == after.covered.has(i)
  }

  claim after.gone_out(line) == before.gone_out(line)

  positions = range_list(0, before.cues.size)
  filter_same(
    positions,
    i => before.cues[i].line == line and before.cues[i].spoken_at + seven_seconds <= before.now,
    i => after.cues[i].line == line and after.cues[i].spoken_at + seven_seconds <= after.now,
  )
}

pub fn Reel.said(self, position: Int) -> Said {
  claim result.word == @cues[position].word and result.is_covered == @covered.has(position)

  Said { word: @cues[position].word, is_covered: @covered.has(position) }
}

// The words of a line that were spoken at least seven seconds ago, each with its own cover.
pub spec fn Reel.gone_out(self, line: Int) -> [Said] {
  range_list(0, @cues.size)
    .filter(i => @cues[i].line == line and @cues[i].spoken_at + seven_seconds <= @now)
    .map(i => Said { word: @cues[i].word, is_covered: @covered.has(i) })
}

// As much of a line as has gone out.
pub fn Reel.aired_part(self, line: Int) -> List<Said> {
  claim result == @gone_out(line)

  // No word of a finished line is lost, added or moved.
  claim if @is_past(line) { result.map(said => said.word) == @words_of(line) }

  var part = List<Said>()
  for i, cue in @cues {
    if cue.line == line and cue.airs_at() <= @now { part.push(@said(i)) }
  }

  part
}

pub spec fn Reel.is_past(self, line: Int) -> Bool {
  every cue in @cues { cue.line != line or cue.spoken_at + seven_seconds <= @now }
}

pub fn Reel.has_aired(self, line: Int) -> Bool {
  claim result == @is_past(line)

  @cues.all(cue => cue.line != line or cue.airs_at() <= @now)
}
