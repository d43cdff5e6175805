// Prints each word as it's spoken. The words to come already take up their room, so a line never
// wraps afresh under the player's finger.
import ../game
import ../rules/reel { Reel }
import ../rules/words { Word }
import ../show/interview { Line }

type Stage = unspoken | delayed | aired

pub view Teleprinter(lines: [Line], reel: Reel) {
  live spoken = reel.spoken_count()
  live aired = reel.aired_count()
  live next = reel.in_reach()

  <section class="paper" class.paused={game.is_paused} aria-label="Teleprinter">
    for number, line in lines key number {
      <p class="line">
        <span class="speaker eyebrow">{line.speaker.label()}</span>
        <span class="words">
          for position, cue in reel.cues key position {
            if cue.line != number { continue }
            <PrintedWord
              word={cue.word}
              stage={
                if position < @aired {
                  :aired
                } else if position < @spoken {
                  :delayed
                } else {
                  :unspoken
                }
              }
              is_covered={reel.covered.has(position)}
              is_next={@next == position}
              on.toggle={game.toggle_word(position)}
            />
            " "
          }
        </span>
      </p>
    }
  </section>
}

view PrintedWord(word: Word, stage: Stage, is_covered: Bool, is_next: Bool, on.toggle) {
  <span class="word {stage.name}">
    {word.marks.before}
    if word.can_be_bleeped() {
      // A disabled button would swallow the Space key if it had the focus.
      <button
        class="plain boxed"
        class.coverable={stage == :delayed}
        class.circled={game.has_pencil and word.stake is :secret(_) | :giveaway}
        class.next={is_next}
        aria-pressed={is_covered}
        aria-disabled={stage != :delayed}
        tabindex={if stage == :delayed { 0 } else { -1 }}
        on.click={on.toggle()}
      >
        {word.text}
      </button>
    } else {
      {word.text}
    }
    {word.marks.after}
  </span>
}
