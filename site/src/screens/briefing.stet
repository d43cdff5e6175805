// The minute before a broadcast, when the player meets the guest and reads their note.
import widgets/shortcuts { KeyCaps }
import ../booth/note { Note }
import ../game
import ../pictures/portrait { Portrait }
import ../saved
import ../show/standings { rumors_to_ruin }
import ../story/episode { Episode }
import ../story/week { episodes }
import ../town/topics { Person }
import ./noticeboard { Noticeboard }

pub view Briefing(episode: Episode) {
  var apology: Person? = none

  <div class="briefing">
    <div class="story">
      <p class="eyebrow">
        "{episode.day} · Broadcast {game.season.reports.size + 1} of {episodes.size}"
      </p>
      <h1 tabindex="-1" autofocus>{episode.title}</h1>
      <p class="setting">{episode.setting}</p>
    </div>
    <div class="guest">
      <div class="cameo"><Portrait who={:studio(episode.guest)}/></div>
      <p class="eyebrow">"Tonight: {episode.guest.label()}, the {episode.guest.job}"</p>
      <Note episode={episode}/>
    </div>
    <div class="story">
      <ol>
        <li><b>"Read ahead. "</b>"Each word is printed seven seconds before the town hears it."</li>
        <li>
          <b>"Click a boxed word to cover it. "</b>
          "Or hit the red button, or Space, as it turns yellow."
        </li>
        <li>
          <b>"Mind who you provoke. "</b>
          "The host takes up the keenest caller’s pet subject. A spare bleep near a word like “night” or “heart” can get someone else to the phone first."
        </li>
        if game.is_first_night {
          <li>
            <b>"Rumors ruin people. "</b>
            "Each sticks to whoever it names, or else to the speaker. Anyone with {rumors_to_ruin} or more standing when a show ends is ruined for the rest of the week."
          </li>
        }
        <li>
          <b>"Take your time. "</b>
          <KeyCaps keys="p"/>
          " pauses, and you can still cover words. "
          <KeyCaps keys="m"/>
          " mutes."
        </li>
      </ol>
    </div>
    if not game.is_first_night {
      <div class="board"><Noticeboard season={game.season} apology={edit @apology}/></div>
    }
    <div class="start">
      <button class="primary" on.click={game.go_on_air(@apology)}>"Go on air"</button>
      if game.is_first_night {
        <p>"It’s your first night, so the dangerous words are circled."</p>
      } else {
        <label>
          <input
            type="checkbox"
            role="switch"
            checked={saved.wants_pencil}
            on.change={saved.set_pencil(checked)}
          />
          "Circle the dangerous words for me"
        </label>
      }
    </div>
  </div>
}
