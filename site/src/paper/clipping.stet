// A cutting from the morning paper, which sets what was said beside what the town believes.
import ../rules/censor { Said, air }
import ../rules/heard { transcript }
import ../show/report { Belief, Report }
import ./retelling { Retelling }
import ./wording { apology_notice, headline, ruin_notice, standfirst }

pub view Newsprint(children: view()) {
  <div class="shadow">
    <article class="clipping light">
      <p class="masthead">"The Muttering Mercury"</p>
      children()
    </article>
  </div>
}

pub view Banner(headline: Str, standfirst: Str) {
  <h2 class="headline">{headline}</h2>
  <p class="standfirst">{standfirst}</p>
}

pub view Clipping(report: Report) {
  live beliefs = report.beliefs()
  live slips = report.slips()
  live lucky_calls = report.lucky_calls()

  <Newsprint>
    <Banner headline={headline(report)} standfirst={standfirst(report)}/>
    if apology_notice(report) is some(notice) {
      <section class="notice apology">
        <h3 class="eyebrow">"An apology"</h3>
        <p>{notice}</p>
      </section>
    }
    for ruin in report.ruins() {
      <section class="notice ruin">
        <h3 class="eyebrow">"A reputation in ruins"</h3>
        <p>{ruin_notice(ruin)}</p>
      </section>
    }
    if not @beliefs.is_empty() {
      <div class="pair headings eyebrow">
        <h3>"What was said"</h3><h3>"What the town believes"</h3>
      </div>
      for i, belief in @beliefs key i { <Comparison belief={belief}/> }
    }
    if not @slips.is_empty() {
      <div class="headings eyebrow"><h3>"Heard loud and clear"</h3></div>
      for i, slip in @slips key i { <p class="slip"><Original line={slip.said}/></p> }
    }
    if not @lucky_calls.is_empty() {
      <div class="headings eyebrow"><h3>"A caller got it right"</h3></div>
      for i, call in @lucky_calls key i {
        <p class="call theme-{call.teller.obsession.name}">
          <Retelling rumor={call}/>
          <cite>"— {call.teller.label}"</cite>
        </p>
      }
    }
    <details>
      <summary>"The whole broadcast, as it aired"</summary>
      for i, story in report.stories key i {
        <p class="as-aired"><b>"{story.speaker.label()}: "</b>{transcript(air(story.said))}</p>
      }
    </details>
  </Newsprint>
}

view Comparison(belief: Belief) {
  <div class="pair theme-{belief.rumor.teller.obsession.name}">
    <p class="said"><Original line={belief.said}/><cite>"— {belief.speaker.label()}"</cite></p>
    <p class="believed">
      <Retelling rumor={belief.rumor}/>
      <cite>"— {belief.rumor.teller.label}"</cite>
    </p>
  </div>
}

view Original(line: [Said]) {
  for i, said in line key i {
    {said.word.marks.before}
    if said.is_covered {
      <mark>{said.word.text}</mark>
    } else if said.word.stake is :secret(_) {
      <u>{said.word.text}</u>
    } else {
      {said.word.text}
    }
    "{said.word.marks.after} "
  }
}
