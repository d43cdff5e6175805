// The first screen, with a line to try the idea on before there's any clock.
import ../game
import ../mute_button { MuteButton }
import ../pictures/skyline { Skyline }
import ./sound_check { SoundCheck }

pub view Title() {
  <div class="title">
    <div class="corner"><MuteButton/></div>
    <div class="middle">
      <hgroup>
        <p class="eyebrow">"Radio Muttering presents"</p>
        <h1>"Seven Seconds " <i>"of"</i> " " <span>"Delay"</span></h1>
        <p class="pitch">
          "You work the bleep button. Whatever you cover, the town will imagine something worse."
        </p>
      </hgroup>
      <SoundCheck/>
      if game.was_overtaken {
        <p class="news" role="alert">"Your week has changed in another tab."</p>
      }
      if game.damaged_day is some(day) {
        <p class="news" role="alert">"Your saved week is damaged from {day} on"</p>
      }
      <div class="choices">
        <button class="primary" on.click={game.carry_on()}>{way_in()}</button>
        if game.next_episode is not none and game.season.reports.last() is some(report) {
          <button class="ghost" on.click={game.read_latest_clipping()}>
            "Read {report.episode.day}’s clipping"
          </button>
        }
        if not game.is_first_night {
          <button class="ghost" on.click={game.start_new_week()}>"Start a new week"</button>
        }
      </div>
    </div>
    <Skyline has_bell={false}/>
  </div>
}

fn way_in() -> Text {
  if game.is_first_night { return "Start your shift" }
  if game.next_episode is some(episode) {
    "Carry on with {episode.day}"
  } else {
    "Read your clippings"
  }
}
