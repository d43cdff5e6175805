// The screen for a live broadcast.
import icons { Icon }
import ../game
import ../mute_button { MuteButton }
import ../show/broadcast { Broadcast }
import ./caller { Caller }
import ./desk { Desk }
import ./street { Street }
import ./studio { Studio }
import ./tape { Tape }
import ./teleprinter { Teleprinter }

pub view Booth(show: Broadcast) {
  <div class="booth">
    <header>
      <p class="lamp eyebrow" class.lit={not game.is_paused} role="status">
        if game.is_paused { "Paused" } else { "On air" }
      </p>
      <h1 tabindex="-1" autofocus>"{show.episode.day}: {show.episode.title}"</h1>
      <button class="ghost" on.click={game.toggle_pause()}>
        if game.is_paused {
          <Icon name={icons.play}/>"Resume"
        } else {
          <Icon name={icons.pause}/>"Pause"
        }
      </button>
      <MuteButton/>
    </header>
    <Studio show={show}/>
    <div class="machine">
      <Tape reel={show.reel}/>
      <div class="platen">
        <Teleprinter key={show.part} lines={show.lines} reel={show.reel}/>
        if show.call_on_air() is some(call) { <Caller key={call.rings_at} call={call}/> }
      </div>
      <Desk show={show}/>
    </div>
    <Street show={show}/>
  </div>
}
