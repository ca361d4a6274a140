import icons { Icon }
import ./game
import ./scene/scene { Scene }
import ./playback
import ./sound/speaker { Speaker, WebAudio }
import ./stand/answering { Answering }
import ./stand/leading { Leading }
import ./stand/outcome { Passed, Understood }
import ./stand/welcome { Welcome }

with Speaker = WebAudio {}

view Page() {
  <main>
    <div class="stage"><Scene/></div>
    <section class="stand light">
      <header>
        <h1>"Trading Words With a Saucer"</h1>
        <button
          class="ghost icon"
          aria-label="Mute"
          title="Mute"
          aria-pressed={playback.is_muted}
          on.click={playback.toggle_mute()}
        >
          <Icon name={if playback.is_muted { icons.volume_x } else { icons.volume_2 }}/>
        </button>
      </header>
      <Sheet/>
    </section>
  </main>
}

// What's on the music stand.
view Sheet() {
  match game.phase {
    :welcome => <Welcome/>
    :composing | :listening => {
      if game.call is some(call) and game.hand is some(hand) {
        <Answering call={call} hand={hand}/>
      } else {
        <Leading/>
      }
    }
    :understood(turn) => <Understood turn={turn}/>
    :passed(solution) => <Passed solution={solution}/>
  }
}
