// The morning after a broadcast: the paper, and how the guest came out of it.
import ../game
import ../paper/clipping { Clipping }
import ../pictures/portrait { Portrait }
import ../show/report { Fate, Report }

pub view Morning(report: Report) {
  <div class="morning">
    <h1 tabindex="-1" autofocus>"The morning after"</h1>
    <Clipping report={report}/>
    <aside>
      <Outcome report={report}/>
      <button class="primary" on.click={game.carry_on()}>
        if game.next_episode is some(episode) {
          "On to {episode.day}"
        } else {
          "See how the week ends"
        }
      </button>
      <button class="ghost" on.click={game.retake()}>"Do {report.episode.day} again"</button>
    </aside>
  </div>
}

view Outcome(report: Report) {
  live verdict = report.verdict()

  <div class="cameo">
    <Portrait
      who={:studio(report.episode.guest)}
      mood={if @verdict == :safe { :calm } else { :shocked }}
    />
  </div>

  guest = report.episode.guest.label()

  match @verdict {
    :safe => {
      <h2>"{guest} is safe"</h2>
      <p>{report.episode.thanks}</p>
    }
    :ruined => {
      <h2>"{guest} is ruined"</h2>
      <p>"The secrets held, but the town believes so much else that it hardly matters."</p>
    }
    :notorious => {
      <h2>"{guest} is notorious"</h2>
      <p>
        "The secrets held, but nobody innocent needs more than {report.episode.allowance} bleeps."
      </p>
    }
    :exposed => {
      <h2>"{guest} is exposed"</h2>
      <p>"The town knows something true, for once. The curtains are staying shut today."</p>
    }
  }
  <ul class="fates">
    for i, secret in report.episode.secrets key i {
      <li>
        "{secret.label} " <b class="eyebrow {report.fate(i).name}">{describe(report.fate(i))}</b>
      </li>
    }
  </ul>
  if report.fates().has(:guessed) {
    <small>
      "Listeners work out a bleeped name from the words round it, and from who’s being talked about."
    </small>
  }
}

table describe(fate: Fate) -> Str {
  :kept    => "Kept secret"
  :aired   => "Went out"
  :guessed => "Guessed"
}
