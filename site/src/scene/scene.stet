// The village green at night, with the saucer above and the band below.
import ../game
import ../playback
import ./bandstand { Bandstand }
import ./craft { Craft, Mood }
import ./fireworks { Fireworks }
import ./landscape { Landscape }
import ./tiles { TileRow }

live mood: Mood = match game.phase {
  :listening => :listening
  :ended(:understood(_)) | :finale => :delighted
  else => if game.is_puzzled { :puzzled } else { :waiting }
}

pub view Scene() {
  <svg
    viewBox="0 0 800 640"
    preserveAspectRatio="xMidYMax meet"
    role="img"
    aria-label="A flying saucer hovers over a {game.evening.band.name} brass band"
  >
    <defs>
      <linearGradient id="beam" x2="0" y2="1">
        <stop offset="0" stop-color="#7df2d5" stop-opacity="0.5"/>
        <stop offset="1" stop-color="#7df2d5" stop-opacity="0.04"/>
      </linearGradient>
    </defs>
    <Landscape/>
    if game.fanfare_turn is not none { <Fireworks/> }
    <path fill="url(#beam)" d="M 346 182 H 454 L 720 600 H 80 Z"/>
    <Bandstand band={game.evening.band} playing={playback.instruments}/>
    <Craft mood={@mood} lamps_lit={game.evening.turns.size}/>
    <TileRow side={:saucer} pair={game.pair_of(:saucer)} y={266}/>
    <TileRow side={:player} pair={game.pair_of(:player)} y={362}/>
  </svg>
}
