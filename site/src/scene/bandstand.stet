// The band. The low brass on the left speaks for the saucer, and the trumpets on the right for the
// player.
import math { pi }
import ../music/note { Instrument }
import ../rules/band { Band }

const bulb_count = 23

pub view Bandstand(band: Band, playing: [Instrument]) {
  <g class="bandstand {band.name}">
    if band == :big {
      <Shell/>
      <BackRow playing={playing}/>
    }
    <FrontRow playing={playing}/>
  </g>
}

// The big band plays under an arch of lights.
view Shell() {
  <path class="shell" d="M 40 606 V 590 A 360 186 0 0 1 760 590 V 606 Z"/>
  <path class="rib" d="M 90 590 A 310 160 0 0 1 710 590 M 140 590 A 260 134 0 0 1 660 590"/>
  for i in 0..bulb_count {
    angle = pi * F64(i) / F64(bulb_count - 1)
    <circle class="bulb" cx={400.0 + 360.0 * angle.cos()} cy={590.0 - 186.0 * angle.sin()} r="5.5"/>
  }
}

// These stand on a riser, and are smaller for being further off.
view BackRow(playing: [Instrument]) {
  <rect class="riser" x="150" y="540" width="500" height="52"/>
  <g transform="translate(80 61) scale(0.8)">
    for i, x in [130, 250] key x {
      <Musician x={x} complexion={2 - i} speaks_for_saucer is_playing={playing.has(:trombone)}>
        <Trombone/>
      </Musician>
    }
    <Musician x={430} complexion={0} faces_left is_playing={playing.has(:horn)}><Horn/></Musician>
    for i, x in [565, 680] key x {
      <Musician x={x} complexion={2 - i} faces_left is_playing={playing.has(:trumpet)}>
        <Trumpet/>
      </Musician>
    }
  </g>
}

view FrontRow(playing: [Instrument]) {
  <path class="platform" d="M 96 590 H 704 L 722 606 H 78 Z"/>
  <rect class="apron" x="78" y="606" width="644" height="40"/>
  <text class="caption for-saucer" x="205" y="629">"FOR THE SAUCER"</text>
  <text class="caption" x="595" y="629">"FOR YOU"</text>
  for i in 0..7 {
    <path class="bunting" class.pale={i % 2 == 1} d="M {316 + 24 * i} 606 h 24 l -12 24 z"/>
  }

  <Musician x={136} complexion={1} speaks_for_saucer is_playing={playing.has(:tuba)}>
    <Tuba/>
  </Musician>
  <Musician x={228} complexion={0} speaks_for_saucer is_playing={playing.has(:trombone)}>
    <Trombone/>
  </Musician>
  <Musician x={350} complexion={2} is_playing={playing.has(:snare) or playing.has(:cymbal)}>
    <Drum/>
  </Musician>
  <Musician x={480} complexion={1} faces_left is_playing={playing.has(:horn)}><Horn/></Musician>
  for i, x in [578, 672] key x {
    <Musician x={x} complexion={2 * i} faces_left is_playing={playing.has(:trumpet)}>
      <Trumpet/>
    </Musician>
  }
}

// A musician is drawn standing at the origin and facing right, with the mouth at (11, -100).
view Musician(
  x: Int,
  complexion: Int,
  is_playing: Bool,
  faces_left: Bool = false,
  speaks_for_saucer: Bool = false,
  children: view(),
) {
  <g
    class="musician"
    class.playing={is_playing}
    class.for-saucer={speaks_for_saucer}
    transform="translate({x} 599) scale({if faces_left { -1 } else { 1 }} 1)"
  >
    <path class="trousers" d="M -13 -44 H 13 V -6 H 20 V 0 H 3 L 0 -30 L -2 -6 H 1 V 0 H -13 Z"/>
    <g class="body">
      <path class="tunic" d="M -18 -38 V -78 Q -18 -92 0 -92 Q 18 -92 18 -78 V -38 Z"/>
      <path class="sash" d="M -15 -86 L 17 -50 M -18 -47 H 18"/>
      <circle class="face complexion-{complexion}" cy="-105" r="15"/>
      <circle class="cheek" cx="3" cy="-100" r="4.5"/>
      <circle class="eye" cx="8" cy="-108" r="1.8"/>
      <ellipse class="plume" cx="4" cy="-143" rx="4.5" ry="10"/>
      <path class="tunic" d="M -15 -113 L -17 -135 H 16 L 15 -113 Z"/>
      <path class="sash" d="M -15 -117 H 15"/>
      <path class="peak" d="M 2 -113 H 23"/>
      children()
    </g>
  </g>
}

view Arm(to_x: Int, to_y: Int) {
  <path class="arm" d="M -5 -80 Q {to_x / 2} -58 {to_x} {to_y}"/>
  <circle class="glove" cx={to_x} cy={to_y} r="5"/>
}

// The ripples that leave a bell while it's sounding.
view Blast(x: Int, y: Int, degrees: Int = 0) {
  <path
    class="blast"
    transform="translate({x} {y}) rotate({degrees})"
    d="M 6 -9 q 6 9 0 18 M 14 -15 q 10 15 0 30"
  />
}

view Trumpet() {
  <path class="tube" d="M 13 -100 H 48 M 26 -99 q -6 11 3 11 H 44 q 8 0 3 -11"/>
  <path class="tube thin" d="M 31 -107 v 19 M 36 -107 v 19 M 41 -107 v 19"/>
  <path class="bell" d="M 46 -102 Q 60 -103 66 -114 V -86 Q 60 -97 46 -98 Z"/>
  <Arm to_x={33} to_y={-88}/>
  <Blast x={66} y={-100}/>
}

view Trombone() {
  <path class="tube thin slide" d="M 20 -99 H 82 q 7 5 0 10 H 20"/>
  <path class="tube" d="M 13 -99 H 44 M 44 -89 H 18 M 24 -89 V -113 H 42"/>
  <path class="bell" d="M 38 -115 Q 54 -116 61 -128 V -98 Q 54 -110 38 -111 Z"/>
  <Arm to_x={38} to_y={-90}/>
  <Blast x={62} y={-115}/>
}

view Tuba() {
  <path class="tube wide" d="M 40 -108 V -62 Q 40 -42 24 -42 Q 8 -42 8 -62 V -76"/>
  <path class="tube thin" d="M 13 -100 Q 24 -100 24 -86 V -56 M 17 -82 v 24 M 31 -82 v 24"/>
  <path class="bell" d="M 32 -92 Q 32 -124 16 -140 H 66 Q 48 -124 48 -92 Z"/>
  <ellipse class="throat" cx="41" cy="-140" rx="25" ry="6"/>
  <Arm to_x={22} to_y={-70}/>
  <Blast x={41} y={-144} degrees={-90}/>
}

view Horn() {
  <path class="bell" d="M 20 -64 Q 38 -62 52 -78 L 56 -44 Q 40 -56 20 -59 Z"/>
  <circle class="tube" cx="23" cy="-76" r="16"/>
  <circle class="tube thin" cx="23" cy="-76" r="8"/>
  <path class="tube thin" d="M 13 -100 Q 24 -100 32 -90"/>
  <Arm to_x={14} to_y={-70}/>
  <Blast x={54} y={-61} degrees={-6}/>
}

view Drum() {
  <rect class="drum" x="-4" y="-54" width="46" height="28" rx="3"/>
  <path
    class="tube thin"
    d="M -4 -53 H 42 M -4 -27 H 42 M -2 -53 l 7 26 l 7 -26 l 7 26 l 7 -26 l 7 26 l 7 -26"
  />
  <path class="stick" d="M 12 -68 L 38 -82"/>
  <Arm to_x={12} to_y={-68}/>
}
