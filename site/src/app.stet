import widgets/dialog
import ./booth/booth { Booth }
import ./game
import ./keys { key_down, key_up }
import ./saved
import ./screens/briefing { Briefing }
import ./screens/morning { Morning }
import ./screens/scrapbook { Scrapbook }
import ./screens/title { Title }
import ./sound/speaker { Speaker, WebSpeaker }

with Speaker = WebSpeaker {}

// Only game.play makes a sound, so its claims hold for the whole page.
claim never uses Speaker.play except [game.play]

// The week is saved only after a yes, or with more nights than it had.
claim never uses saved.save_nights except [game.change_season]

claim before game.change_season(changed) {
  dialog.confirm returned true or changed.reports.size > game.season.reports.size
}

view Page() {
  <main class="dark" on.keydown={key_down(event)} on.keyup={key_up(event)}>
    match game.screen {
      :title => <Title/>
      :briefing => if game.next_episode is some(episode) { <Briefing episode={episode}/> }
      :on_air(show) => <Booth show={show}/>
      :morning(report) => <Morning report={report}/>
      :scrapbook => <Scrapbook season={game.season}/>
    }
    <dialog.ConfirmDialog/>
  </main>
}
