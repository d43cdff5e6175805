// The listeners at their windows, and what each thinks was under the latest bleeps.
import icons { Icon }
import ../game
import ../pictures/portrait { Mood, Portrait }
import ../show/broadcast { Broadcast }
import ../town/listeners { Listener }
import ../town/rumor { Rumor }

// The meters keep this scale until somebody goes off the end of it.
const usual_top_urge = 20

pub view Street(show: Broadcast) {
  live thoughts = show.thoughts()
  live caller = show.call_on_air()?.rumor.teller
  live urges = Listener.all.map(listener => show.town.urge_to_call(listener))
  live top_urge = max(usual_top_urge, @urges.max() else 0)

  <section class="street" aria-label="Listeners">
    for i, listener in Listener.all key i {
      <ListenerCard
        listener={listener}
        thoughts={@thoughts}
        is_calling={@caller == listener and not game.is_paused}
      >
        <div class="urge">
          <Icon name={icons.phone}/>
          <div
            role="meter"
            aria-label="{listener.label}’s urge to ring in"
            aria-valuenow={@urges[i]}
            aria-valuemax={@top_urge}
          >
            <div style.width="{@urges[i] * 100 / @top_urge}%"></div>
          </div>
        </div>
      </ListenerCard>
    }
  </section>
}

pub view ListenerCard(
  listener: Listener,
  thoughts: [Rumor],
  is_calling: Bool = false,
  children: view(),
) {
  live guesses =
    thoughts.filter(rumor => rumor.teller == listener).flat_map(rumor => rumor.guesses())
  live thought = @guesses.map(guess => "{guess.text}?!").join(" ")
  live mood: Mood = if is_calling {
    :talking
  } else if @guesses.is_empty() {
    :calm
  } else {
    :shocked
  }

  <article class="listener theme-{listener.obsession.name}" class.calling={is_calling}>
    <div class="window"><Portrait who={:phone(listener)} mood={@mood}/></div>
    <div class="about">
      <h2>
        {listener.label} <small>
          if is_calling { "On the line" } else { {listener.about} }
        </small>
      </h2>
      <div class="mind">
        if not @guesses.is_empty() { <p class="thought" key={@thought}>{@thought}</p> }
      </div>
      children()
    </div>
  </article>
}
