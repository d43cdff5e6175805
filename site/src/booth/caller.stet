// A listener on the telephone, telling the whole town what they're sure they heard.
import ../game
import ../paper/retelling { Retelling }
import ../pictures/portrait { Portrait }
import ../show/calls { Call }

pub view Caller(call: Call) {
  teller = call.rumor.teller

  <figure class="caller theme-{teller.obsession.name}">
    <div class="cameo">
      <Portrait who={:phone(teller)} mood={if game.is_paused { :shocked } else { :talking }}/>
    </div>
    <figcaption>
      <p class="opener">{call.opener}</p>
      <p class="quotation"><Retelling rumor={call.rumor}/></p>
    </figcaption>
  </figure>
}
