import icons { Icon }
import worker
import widgets/dialog
import ./announcer { Announcer }
import ./background
import ./game
import ./old_pages { Broadcast, OldPages }
import ./scene/scene { Scene }
import ./playback
import ./score { Score }
import ./sound/speaker { Speaker, WebAudio }
import ./stand/answering { Answering }
import ./stand/finale { Finale }
import ./stand/leading { Leading }
import ./stand/outcome { Outcome }
import ./stand/start_over { ask_to_start_over }
import ./stand/welcome { Welcome }

with Speaker = WebAudio {}, OldPages = Broadcast {}

// Any other use of a worker could wait on the connection for ever.
claim never uses worker.Workers except [background.run]

task drop_old_pages { OldPages.drop_all() }

view Page() {
  <main>
    <div class="stage"><Scene/></div>
    <div class="score"><Score/></div>
    <section class="stand light">
      <header>
        <div class="titles">
          <h1>"Trading Words With a Saucer"</h1>
          <p class="playing-tonight">"{game.evening.band.title()} is playing"</p>
        </div>
        if game.phase is not :welcome {
          <button
            class="ghost icon"
            aria-label="Start over"
            title="Start over"
            on.click={await ask_to_start_over()}
          >
            <Icon name={icons.rotate_ccw}/>
          </button>
        }
        <button
          class="ghost icon"
          aria-label="Mute"
          title="Mute"
          aria-pressed={playback.is_muted}
          on.click={playback.toggle_mute()}
        >
          <Icon name={if playback.is_muted { icons.volume_x } else { icons.volume_2 }}/>
        </button>
      </header>
      <Sheet/>
      <dialog.ConfirmDialog/>
    </section>
    <Announcer/>
  </main>
}

// What's on the music stand.
view Sheet() {
  match game.phase {
    :welcome => <Welcome/>
    :composing(_) | :listening => {
      if game.call is some(call) and game.hand is some(hand) {
        <Answering call={call} hand={hand}/>
      } else {
        <Leading/>
      }
    }
    :ended(ending) => <Outcome ending={ending}/>
    :finale => <Finale/>
  }
}
