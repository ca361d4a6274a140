// The fanfare so far, written out under the scene.
import ./game
import ./music/fanfare { bars_per_turn, turn_tune }
import ./music/melody { degree_of }
import ./music/note { Note, ticks_per_bar }
import ./playback
import ./rules/evening { Turn }
import ./rules/word { spell }

const tick_width = 8
const bar_width = tick_width * ticks_per_bar + 6
const turn_width = bar_width * bars_per_turn

pub view Score() {
  // The exchange that's being played stays in sight, and otherwise the newest does.
  live in_sight = game.fanfare_turn else game.evening.turns.size - 1

  task follow {
    restart on @in_sight

    await next_draw()
    Window.scroll("score", turn_width * @in_sight - turn_width / 4, 0)
  }

  <section id="score" aria-label="The fanfare so far" tabindex="0">
    for i, turn in game.evening.turns key i {
      <Bars turn={turn} is_playing={game.fanfare_turn == i}/>
    }
    <div class="blank">
      if game.evening.turns.is_empty() {
        <p>"Each exchange that works adds four bars to the closing fanfare."</p>
      }
    </div>
  </section>
}

view Bars(turn: Turn, is_playing: Bool) {
  live call = turn.exchange.call
  live answer = turn.exchange.answer

  <svg
    class.current={is_playing}
    width={turn_width}
    height="92"
    role="img"
    aria-label="{@call.text()}, answered by {@answer.text()}"
  >
    for bar, letters in [@call.first, @call.second, @answer.first, @answer.second] key bar {
      side = if bar < 2 { turn.leader } else { turn.leader.other() }
      <text
        class={side.name}
        class.long={letters.size > 6}
        x={bar_width * bar + bar_width / 2}
        y="84"
      >
        {spell(letters)}
      </text>
      <path
        class="barline"
        class.last={bar == bars_per_turn - 1}
        d="M {bar_width * (bar + 1) - 1} 22 v 36"
      />
    }
    for note in turn_tune(turn) key note.start {
      <Head note={note} turn={turn} is_playing={is_playing}/>
    }
  </svg>
}

// The scale's eleven notes have the staff's five lines and the six spaces around them.
view Head(note: Note, turn: Turn, is_playing: Bool) {
  spot = note.spot else return
  words = turn.pair_of(spot.side)
  degree = degree_of((if spot.half == :first { words.first } else { words.second })[spot.index])
  x = bar_width * (note.start / ticks_per_bar) + tick_width * (note.start % ticks_per_bar) + 7

  <g
    class="note {spot.side.name}"
    class.sounding={is_playing and playback.is_sounding(spot)}
    transform="translate({x} {62.5 - 4.5 * F64(degree)})"
  >
    <ellipse class.held={note.length >= 4} rx="4.2" ry="3.1" transform="rotate(-22)"/>
    <path d={if degree > 5 { "M -4 1 v 17" } else { "M 4 -1 v -17" }}/>
  </g>
}
