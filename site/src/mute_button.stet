import icons { Icon }
import ./game

pub view MuteButton() {
  <button
    class="ghost icon"
    aria-label={if game.is_muted { "Unmute" } else { "Mute" }}
    on.click={game.toggle_mute()}
  >
    <Icon name={if game.is_muted { icons.volume_x } else { icons.volume_2 }}/>
  </button>
}
