// The flying saucer, its pilot and its lamps.
import ../rules/evening { lamp_count }

pub type Mood = waiting | listening | delighted | puzzled

pub view Craft(mood: Mood, lamps_lit: Int) {
  <defs>
    <linearGradient id="hull" x2="0" y2="1">
      <stop offset="0" stop-color="#eef2ff"/>
      <stop offset="0.45" stop-color="#a3addb"/>
      <stop offset="1" stop-color="#4a5090"/>
    </linearGradient>
  </defs>
  <g transform="translate(400 148)">
    <g class="craft {mood.name}">
      <ellipse class="underside" cy="26" rx="92" ry="26"/>
      <ellipse class="hatch" cy="40" rx="56" ry="11"/>
      <ellipse fill="url(#hull)" rx="184" ry="39"/>
      <path class="rim" d="M -184 0 A 184 26 0 0 0 184 0 A 184 43 0 0 1 -184 0"/>
      <ellipse class="cockpit" cy="-20" rx="72" ry="14"/>
      <Pilot mood={mood}/>
      <path class="dome" d="M -72 -20 C -76 -142 76 -142 72 -20 A 72 14 0 0 1 -72 -20"/>
      <path class="glint" d="M -54 -52 Q -48 -86 -22 -97"/>
      for index in 0..lamp_count { <Lamp index={index} is_lit={index < lamps_lit}/> }
      if mood == :puzzled { <text class="remark" x="92" y="-66">"?"</text> }
      if mood == :delighted { <text class="remark" x="92" y="-66">"!"</text> }
    </g>
  </g>
}

// The lamps follow the curve of the hull's near edge.
view Lamp(index: Int, is_lit: Bool) {
  live across = (2.0 * F64(index) + 1.0) / F64(lamp_count) - 1.0
  live depth = (1.0 - @across * @across).sqrt()

  <circle
    class="lamp"
    class.lit={is_lit}
    cx={168.0 * @across}
    cy={22.0 * @depth - 6.0}
    r={4.0 + 3.5 * @depth}
  />
}

view Pilot(mood: Mood) {
  <g class="pilot">
    <path class="feelers" d="M -12 -68 Q -14 -82 -24 -86 M 12 -68 Q 14 -82 24 -86"/>
    <circle class="skin" cx="-24" cy="-86" r="4.5"/>
    <circle class="skin" cx="24" cy="-86" r="4.5"/>
    <path
      class="skin"
      d="M -24 -9 Q -22 -24 -14 -27 C -48 -38 -36 -74 0 -74 C 36 -74 48 -38 14 -27 Q 22 -24 24 -9 Q 0 -5 -24 -9"
    />
    for x in [-17, 0, 17] {
      <g transform="translate({x} {if x == 0 { -58 } else { -52 }})">
        if mood == :delighted {
          <path class="feature" d="M -5.5 2 Q 0 -7 5.5 2"/>
        } else {
          <circle class="eye" r="7.5"/>
          <circle class="pupil" r="3.6"/>
        }
      </g>
    }
    <path class="feature" d={mouth(mood)}/>
  </g>
}

table mouth(mood: Mood) -> Literal {
  :waiting   => "M -6 -37 Q 0 -33 6 -37"
  :listening => "M -2.5 -36 a 2.5 2.5 0 1 0 0 -0.1"
  :delighted => "M -10 -41 Q 0 -27 10 -41 Z"
  :puzzled   => "M -8 -35 q 4 -5 8 -1 t 8 -2"
}
