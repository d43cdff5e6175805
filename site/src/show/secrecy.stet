// Listeners never have access to a bleeped word. Each proof here takes two shows that may differ in
// every word that hasn't been heard, and finds that the town and the radio can't tell them apart.
part of broadcast

// The two have the same town and callers, and their tapes have the same covers, pace and gaps.
// Nothing is asked of their scripts or notes, or of what was said in their earlier lines.
spec fn are_twins(one: Broadcast, other: Broadcast) -> Bool {
  identical(one.town, other.town)
    and one.calls == other.calls
    and one.part == other.part
    and one.episode.parts.size == other.episode.parts.size
    and one.lines_aired == other.lines_aired
    and one.lines.map(line => line.speaker) == other.lines.map(line => line.speaker)
    and one.stories.map(story => story.versions) == other.stories.map(story => story.versions)
    and sound_alike(one.reel, other.reel)
}

// A word has to be the same on both tapes only if it has gone out uncovered.
spec fn sound_alike(one: Reel, other: Reel) -> Bool {
  one.now == other.now
    and one.ends_at == other.ends_at
    and one.cues.size == other.cues.size
    and every i, cue in one.cues {
      twin = other.cues[i]
      twin.line == cue.line
        and twin.spoken_at == cue.spoken_at
        and twin.word.grammar == cue.word.grammar
        and twin.word.syllables == cue.word.syllables
        and twin.word.marks == cue.word.marks
        and other.covered.has(i) == one.covered.has(i)
        and (twin.word.text == cue.word.text
          or one.covered.has(i)
          or one.now < cue.spoken_at + seven_seconds)
    }
}

proof fn lines_air_alike(one: Reel, other: Reel, line: Int) {
  require sound_alike(one, other)

  claim one.gone_out(line).map(said => air_word(said))
    == other.gone_out(line).map(said => air_word(said))

  filter_same(
    range_list(0, one.cues.size),
    i => one.cues[i].line == line and one.cues[i].spoken_at + seven_seconds <= one.now,
    i => other.cues[i].line == line and other.cues[i].spoken_at + seven_seconds <= other.now,
  )
}

pub fn twins_think_alike(one: Broadcast, other: Broadcast) -> Bool {
  proved require are_twins(one, other)
  claim result

  proof lines_air_alike(one.reel, other.reel, one.lines_aired)
  heard = air(one.reel.aired_part(one.lines_aired))
  twin_heard = air(other.reel.aired_part(other.lines_aired))
  prove heard == twin_heard
  prove one.stories.size == other.stories.size
  prove every i, story in one.stories { other.stories[i].versions == story.versions }
  heard == twin_heard and one.thoughts() == other.thoughts()
}

pub fn twins_play_alike(one: Broadcast, other: Broadcast, since: Int) -> Bool {
  proved require are_twins(one, other)
  claim result

  proof filter_same(
    range_list(0, one.reel.cues.size),
    i => since < one.reel.cues[i].spoken_at + seven_seconds <= one.reel.now,
    i => since < other.reel.cues[i].spoken_at + seven_seconds <= other.reel.now,
  )
  proof map_same(due(one.reel, since, one.reel.now), i => one.speech_at(i), i => other.speech_at(i))
  one.outputs_since(since) == other.outputs_since(since)
}

pub fn twins_hear_alike(edit one: Broadcast, edit other: Broadcast) {
  proved require are_twins(one, other)
  proved require one.lines_aired < one.lines.size and one.reel.is_past(one.lines_aired)
  claim are_twins(one, other)

  proof lines_air_alike(one.reel, other.reel, one.lines_aired)
  one.finish_line()
  other.finish_line()
  prove air(one.stories[one.stories.size - 1].said)
    == air(other.stories[other.stories.size - 1].said)
}

// Between two parts, the same calls go out at the same times, and the host follows the same caller.
pub fn twins_ring_alike(edit one: Broadcast, edit other: Broadcast) {
  proved require are_twins(one, other) and one.followed == other.followed
  proved require one.lines_aired == one.lines.size
  claim identical(one.town, other.town)
  claim one.calls == other.calls and one.followed == other.followed

  one.start_next_part()
  other.start_next_part()
}
