// A picture of the delay machine, with a mark for each syllable on its way from microphone to mast.
import icons { Icon }
import ../rules/reel { Cue, Reel, delay, syllable_time }

const microphone_x = 115.0
const mast_x = 605.0

fn distance(time: Int) -> F64 { F64(time) * (mast_x - microphone_x) / F64(delay) }

pub view Tape(reel: Reel) {
  <div class="tape" aria-hidden="true">
    <svg viewBox="0 0 720 96">
      <rect x="48" y="42" width="624" height="32" fill="#4a2f1e"/>
      for position, cue in reel.cues key position {
        // A word stays for a second after it starts to air, while its later syllables pass the
        // mast.
        if not (0 <= reel.now - cue.spoken_at < delay + 1000) { continue }
        <Syllables cue={cue} now={reel.now} is_covered={reel.covered.has(position)}/>
      }
      for seconds in 1..7 {
        <text class="tick" x={mast_x - distance(seconds * 1000)} y="88">"{seconds}s"</text>
      }
      <Spool x={48} time={reel.now}/>
      <Spool x={672} time={reel.now}/>
      <rect x={microphone_x - 5.0} y="35" width="10" height="46" rx="3" fill="#b9c5c4"/>
      <rect x={mast_x - 2.0} y="35" width="4" height="46" rx="2" fill="white"/>
    </svg>
    <p class="eyebrow">
      <span><Icon name={icons.mic}/>"Studio"</span>
      <span>"Air"<Icon name={icons.radio_tower}/></span>
    </p>
  </div>
}

view Syllables(cue: Cue, now: Int, is_covered: Bool) {
  height = if is_covered { 32 } else if cue.word.can_be_bleeped() { 22 } else { 8 }

  for syllable in 0..cue.word.syllables {
    age = now - cue.spoken_at - syllable * syllable_time
    if age < 0 { continue }
    <rect
      class={
        if is_covered { "covered" } else if cue.word.can_be_bleeped() { "loud" } else { "quiet" }
      }
      x={microphone_x + distance(age) - 10.0}
      y={58 - height / 2}
      width="10"
      height={height}
      rx="3"
    />
  }
}

view Spool(x: Int, time: Int) {
  <g transform="translate({x} 48) rotate({F64(time % 3600) / -10.0})">
    <circle r="41" fill="#b9c5c4" stroke="#081115" stroke-width="2"/>
    for angle in [0, 120, 240] {
      <path d="M-5-13L-16-31a35 35 0 0 1 32 0L5-13z" fill="#3a2417" transform="rotate({angle})"/>
    }
    <circle r="5" fill="#081115"/>
  </g>
}
