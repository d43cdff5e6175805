// One line to bleep at leisure. It goes through the same censor and listeners as a real show.
import ../booth/street { ListenerCard }
import ../game
import ../rules/censor { Said, air, air_word }
import ../rules/reel { speaking_time }
import ../rules/words { parse_line }
import ../sound/score { notes_for }
import ../town/listeners { Listener }
import ../town/town { Town }

const sample = "I saw the vicar verb:wa-ter the plural:be-go-nias in the place:green-house."

pub view SoundCheck() {
  var line = parse_line(sample).map(word => Said { word, is_covered: word.grammar == :plural })
  var was_tried = false
  live thoughts = Town().imagine(air(@line))

  fn toggle(position: Int) {
    @line[position].is_covered = not @line[position].is_covered
    @was_tried = true
  }

  task read_aloud {
    run while @was_tried
    restart on @line

    for said in copy @line {
      game.play(notes_for(:speech(:studio(:gus), air_word(said))))
      await sleep(Duration.from_ms(speaking_time(said.word.syllables, "")))
    }
  }

  <section aria-label="Sound check">
    <div class="strip">
      <p class="eyebrow">"Sound check: click a word"</p>
      <p class="sample">
        for position, said in @line key position {
          if said.word.can_be_bleeped() {
            <button
              class="plain boxed coverable"
              aria-pressed={said.is_covered}
              on.click={toggle(position)}
            >
              {said.word.text}
            </button>
          } else {
            {said.word.text}
          }
          "{said.word.marks.after} "
        }
      </p>
    </div>
    <div class="audience">
      for listener in Listener.all {
        <ListenerCard listener={listener} thoughts={@thoughts}/>
      }
    </div>
  </section>
}
