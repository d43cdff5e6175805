// Everyone who speaks has the same face, in their own costume.
import ../show/broadcast { Voice }
import ./costumes { Cutout, costume_of }

pub type Mood = calm | talking | shocked

pub view Portrait(who: Voice, mood: Mood = :calm) {
  live costume = costume_of(who)

  <svg class="portrait {mood.name}" viewBox="0 0 100 100" aria-hidden="true">
    <path d="M10 101q2-22 28-25h24q26 3 28 25z" fill={@costume.coat}/>
    <path d="M37 76l13 20 13-20z" fill="#f6eeda"/>
    <g class="head">
      <Cutouts cutouts={@costume.behind}/>
      <g fill={@costume.skin}>
        <ellipse cx="50" cy="52" rx="23" ry="28"/>
        <ellipse cx="50" cy="53" rx="27" ry="7"/>
      </g>
      <path d="M36 58h.1M64 58h.1" stroke="#e2483d44" stroke-width="10" stroke-linecap="round"/>
      <Cutouts cutouts={@costume.over}/>
      <Face mood={mood} has_glasses={@costume.has_glasses}/>
    </g>
  </svg>
}

view Cutouts(cutouts: [Cutout]) {
  for i, cutout in cutouts key i { <path d={cutout.path} fill={cutout.color}/> }
}

view Face(mood: Mood, has_glasses: Bool) {
  <g fill="none" stroke="#241d16" stroke-width="1.6" stroke-linecap="round">
    for x in [41, 59] {
      if mood == :shocked {
        <circle cx={x} cy="49" r="4.6" fill="white" stroke="none"/>
      }
      <circle cx={x} cy="49" r="1.5" fill="#241d16"/>
      if has_glasses { <circle cx={x} cy="49" r="7.6"/> }
    }
    <path
      d={
        if mood == :shocked {
          "M36 40q4-5 9-2M55 38q5-3 9 2"
        } else {
          "M37 42q4-2 8 0M55 42q4-2 8 0"
        }
      }
    />
    <path d="M50 51q5 7-1 7" opacity="0.45"/>
    if mood == :calm {
      <path d="M44 67q6 4 12 0"/>
    } else {
      <ellipse class="mouth" cx="50" cy="69" rx="4.6" ry="5" fill="#5a1712" stroke="none"/>
    }
  </g>
}
