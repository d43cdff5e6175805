// The bleep button, beside a monitor of what's going out.
import ../game
import ../rules/heard { transcript }
import ../show/broadcast { Broadcast }

pub view Desk(show: Broadcast) {
  live target = show.reel.in_reach().map(position => show.reel.cues[position].word.text)

  <section class="desk" aria-label="Desk">
    <Monitor show={show}/>

    // Having a pointermove handler, even an empty one, makes the button follow a pointer that
    // slides off it, so that it still hears the release. A long press mustn't open the browser's
    // menu. Enter and screen readers send only a click, with a count of 0.
    <button
      class="plain bleep"
      class.held={game.is_held}
      aria-label="Bleep"
      on.pointerdown={if event.button == 0 { game.hold_button(:pointer(event.id)) }}
      on.pointermove={}
      on.pointerup={game.release_button(:pointer(event.id))}
      on.pointercancel={game.release_button(:pointer(event.id))}
      on.contextmenu.prevent={}
      on.click={if event.click_count == 0 { game.tap_button() }}
    >
      <b>"Bleep"</b>
      <small class="target">{@target else "Space"}</small>
    </button>
  </section>
}

view Monitor(show: Broadcast) {
  if show.call_on_air() is some(call) {
    <div class="monitor theme-{call.rumor.teller.obsession.name}">
      <h2 class="eyebrow">"The town hears {call.rumor.teller.label}"</h2>
      <p>"Phone calls go straight to air. You can’t bleep this."</p>
    </div>
  } else if show.line_on_air() is some((speaker, line)) {
    <div class="monitor">
      <h2 class="eyebrow">"The town hears {speaker.label()}"</h2>
      <p>{transcript(line)}</p>
    </div>
  } else {
    <div class="monitor">
      <h2 class="eyebrow">"The town hears"</h2>
      <p>"♪ The signature tune ♪"</p>
    </div>
  }
}
