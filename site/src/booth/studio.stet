// The host and his guest behind the glass, and how the guest's secrets are faring.
import ../game
import ../pictures/portrait { Portrait }
import ../show/broadcast { Broadcast }
import ../show/interview { host }
import ../show/report { Report }
import ./note { Note }

pub view Studio(show: Broadcast) {
  live talker = if game.is_paused { none } else { show.talking_in_studio() }
  live fates = Report(show, game.season.standings).fates()

  <section class="studio" aria-label="Studio">
    <div class="glass">
      for person in [host, show.episode.guest] {
        <figure>
          <Portrait who={:studio(person)} mood={if @talker == person { :talking } else { :calm }}/>
          <figcaption class="eyebrow">{person.label()}</figcaption>
        </figure>
      }
    </div>
    <Note episode={show.episode} fates={@fates}/>
    <Allowance used={show.bleeps_used()} allowance={show.episode.allowance}/>
  </section>
}

view Allowance(used: Int, allowance: Int) {
  <div class="allowance" class.over={used > allowance}>
    <p class="eyebrow">"{used} of {allowance} bleeps"</p>
    <div class="bulbs">
      for bulb in 0..allowance { <i class.used={bulb < used}></i> }
    </div>
    <small>
      if used > allowance {
        "Too many! The town fears the worst."
      } else {
        "Go over, and the town fears the worst."
      }
    </small>
  </div>
}
