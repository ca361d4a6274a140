// One side's pair of words, as a row of lighted tiles in the saucer's beam.
import ../music/melody { degree_of }
import ../music/note { Half, Spot }
import ../playback
import ../rules/evening { Side }
import ../rules/word { Letter, Pair }

const tile_spacing = 60
const arrow_room = 34  // On each side of the row's center.
const widest_half = 390

pub view TileRow(side: Side, pair: Pair, y: Int) {
  live half_width = arrow_room + tile_spacing * max(pair.first.size, pair.second.size)
  live scale = min(1.0, F64(widest_half) / F64(@half_width))

  <g class="tiles {side.name}" transform="translate(400 {y}) scale({@scale})">
    <Tiles
      side={side}
      half={:first}
      letters={pair.first}
      left={-arrow_room - tile_spacing * max(pair.first.size, 1)}
    />
    <path class="arrow" d="M -16 0 H 15 M 5 -10 L 15 0 L 5 10"/>
    <Tiles side={side} half={:second} letters={pair.second} left={arrow_room}/>
  </g>
}

view Tiles(side: Side, half: Half, letters: [Letter], left: Int) {
  <g class="word" transform="translate({left + tile_spacing / 2} 0)">
    if letters.is_empty() { <g class="tile blank"><Face>"?"</Face></g> }
    for i, letter in letters key i {
      <g transform="translate({i * tile_spacing} 0)">
        <g
          class="tile"
          class.lit={playback.is_sounding(Spot { side, half, index: i })}
          style.--hue={hue_of(letter)}
        >
          <Face>"{Char(letter)}"</Face>
        </g>
      </g>
    }
  </g>
}

// Each note has a color, from red for the lowest to violet for the highest.
fn hue_of(letter: Letter) -> Int { 30 * degree_of(letter) }

view Face(children: view()) {
  <rect x="-27" y="-32" width="54" height="64" rx="11"/>
  <text y="14">children()</text>
}
