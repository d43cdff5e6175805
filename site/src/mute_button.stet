import icons { Icon }
import ./game
import ./saved

pub view MuteButton() {
  <button
    class="ghost icon"
    aria-label={if saved.is_muted { "Unmute" } else { "Mute" }}
    on.click={game.toggle_mute()}
  >
    <Icon name={if saved.is_muted { icons.volume_x } else { icons.volume_2 }}/>
  </button>
}
