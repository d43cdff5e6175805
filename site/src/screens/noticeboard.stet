// The parish noticeboard, where the player sees who is suspected, and may choose an apology.
import ../show/season { Season }
import ../show/standings { Reputation, rumors_to_ruin }
import ../town/topics { Person }
import ./forecast { Forecast }

pub view Noticeboard(season: Season, edit apology: Person?) {
  live reputations = season.standings.reputations()

  <section class="noticeboard" aria-labelledby="parish-notices">
    <h2 id="parish-notices">"Parish Notices"</h2>
    <div class="baize light">
      <div class="sheet rules">
        <p>
          <b>"Ruin. "</b>
          "Anyone with {rumors_to_ruin} or more rumors standing when a show ends is ruined for the rest of the week."
        </p>
        <p>
          <b>"Apologies. "</b>
          "Desmond can open tonight with one, to someone who isn’t ruined. Their rumors are withdrawn, and listeners look elsewhere for a name."
        </p>
      </div>
      if @reputations.is_empty() {
        <p class="sheet quiet">"No rumors are standing, so nobody is owed an apology."</p>
      } else {
        <fieldset>
          <legend class="eyebrow">"Tonight, apologize to"</legend>
          <div class="cards">
            for reputation in @reputations {
              <Suspect
                reputation={reputation}
                is_offered={season.standings.can_apologize_to(reputation.person)}
                is_chosen={@apology == reputation.person}
                on.choose={@apology = reputation.person}
              />
            }
            <label class="sheet choice nobody">
              <input
                type="radio"
                name="apology"
                aria-label="Nobody"
                checked={@apology is none}
                on.change={@apology = none}
              />
              <b>"Nobody"</b>
              <small>"Let them talk"</small>
            </label>
          </div>
        </fieldset>
      }
      <div class="sheet"><Forecast season={season} apology={@apology}/></div>
    </div>
  </section>
}

view Suspect(reputation: Reputation, is_offered: Bool, is_chosen: Bool, on.choose) {
  person = reputation.person

  <label class="sheet choice suspect" class.fallen={reputation.is_ruined}>
    <input
      type="radio"
      name="apology"
      aria-label={person.label()}
      aria-describedby="standing-{person.name}"
      disabled={not is_offered}
      checked={is_chosen}
      on.change={on.choose()}
    />
    <b>{person.label()}</b>
    <small>"the {person.job}"</small>
    <span class="marks" aria-hidden="true">
      for mark in 0..rumors_to_ruin { <i class.made={mark < reputation.rumors}></i> }
    </span>
    <span class="standing" id="standing-{person.name}">
      "{reputation.rumors.with_noun("rumor", "rumors")}, "
      if reputation.is_ruined {
        <strong class="eyebrow">"ruined"</strong>
      } else {
        "{rumors_to_ruin - reputation.rumors} from ruin"
      }
    </span>
  </label>
}
