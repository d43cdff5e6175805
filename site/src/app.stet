import ./booth/booth { Booth }
import ./game
import ./sound/speaker { Speaker, WebSpeaker }

with Speaker = WebSpeaker {}

view Page() {
  <main class="dark" on.keydown={key_down(event)} on.keyup={key_up(event)}>
    if game.show is some(show) {
      <Booth show={show}/>
    } else {
      <button class="primary" on.click={game.go_on_air()}>"Go on air"</button>
    }
  </main>
}

// While the tape runs, Space is the bleep button, whichever control has the focus.
fn key_down(event: KeyEvent) {
  if event.key == " " and game.is_running {
    event.prevent_default()
    if not event.repeat { game.press_button() }
  }
}

fn key_up(event: KeyEvent) {
  if event.key == " " and game.is_held {
    event.prevent_default()
    game.release_button()
  }
}
