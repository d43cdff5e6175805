import widgets/dialog
import ./booth/booth { Booth }
import ./game
import ./screens/briefing { Briefing }
import ./screens/morning { Morning }
import ./screens/scrapbook { Scrapbook }
import ./screens/title { Title }
import ./sound/speaker { Speaker, WebSpeaker }

with Speaker = WebSpeaker {}

view Page() {
  <main class="dark" on.keydown={key_down(event)} on.keyup={key_up(event)}>
    match game.screen {
      :title => <Title/>
      :briefing => if game.next_episode is some(episode) { <Briefing episode={episode}/> }
      :on_air(show) => <Booth show={show}/>
      :morning(report) => <Morning report={report}/>
      :scrapbook => <Scrapbook season={game.season}/>
    }
    <dialog.ConfirmDialog/>
  </main>
}

// While the tape runs, Space is the bleep button, whichever control has the focus.
fn key_down(event: KeyEvent) {
  if event.key == " " and game.is_running {
    event.prevent_default()
    if not event.repeat { game.press_button() }
  }
}

fn key_up(event: KeyEvent) {
  if event.key == " " and game.is_held {
    event.prevent_default()
    game.release_button()
  }
}
