// The end of the week: Saturday's front page, and the clippings from all five nights.
import ../game
import ../paper/clipping { Banner, Clipping, Newsprint }
import ../paper/reputations { Reputations }
import ../paper/wording { last_headline, last_word }
import ../pictures/skyline { Skyline }
import ../show/ending { ending_of }
import ../show/report { Report }
import ../show/season { Season }

pub view Scrapbook(season: Season) {
  <h1 tabindex="-1" autofocus>"Saturday"</h1>
  <Skyline has_bell={true}/>
  <div class="scrapbook">
    <Newsprint>
      <Banner headline={last_headline(ending_of(season))} standfirst={last_word(season)}/>
      <Tally reports={season.reports}/>
      <Reputations
        reputations={season.standings.reputations()}
        were_any_withdrawn={season.reports.any(report => report.apology is not none)}
      />
    </Newsprint>
    <div class="divider">
      <h2>"Your week in clippings"</h2>
      <button class="ghost" on.click={game.retake()}>"Do Friday again"</button>
      <button class="primary" on.click={game.start_new_week()}>"Start a new week"</button>
    </div>
    for night, report in season.reports key night {
      <div class="pasted"><Clipping report={report}/></div>
    }
  </div>
}

view Tally(reports: [Report]) {
  fates = reports.flat_map(report => report.fates())

  <ul class="tally">
    <li>
      <b>"{reports.count(report => report.verdict() == :safe)} of {reports.size}"</b>
      " guests safe"
    </li>
    <li><b>"{fates.count(fate => fate == :kept)} of {fates.size}"</b>" secrets kept"</li>
    rumors = reports.sum(report => report.beliefs().size)
    <li>
      <b>"{rumors}"</b> if rumors == 1 { " rumor started" } else { " rumors started" }
    </li>
  </ul>
}
