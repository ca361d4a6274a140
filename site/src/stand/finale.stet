// The music stand during and after the closing fanfare.
import browser
import icons { Icon }
import ../sound/speaker
import ../sound/wav { wav_bytes }
import ../game
import ../music/fanfare { fanfare }
import ../playback
import ../rules/wording
import ./heading { Heading }
import ./start_over { ask_to_start_over }

pub view Finale() {
  live turns = game.evening.turns
  live leads = @turns.count(turn => turn.leader == :player)

  <Heading>
    <p class="eyebrow">"The closing fanfare"</p>
    <h2>"Fanfare for Band and Saucer, in {@turns.size.with_noun("Exchange", "Exchanges")}"</h2>
    <p>
      "You answered {(@turns.size - @leads).with_noun("call", "calls")}, and the saucer copied {@leads} of yours."
    </p>
  </Heading>
  <button
    class="primary"
    autofocus
    on.click={if playback.play.running { playback.stop() } else { game.play_fanfare() }}
  >
    if playback.play.running and playback.position is none {
      "The band takes a breath…"
    } else if playback.play.running {
      <Icon name={icons.square}/>"Stop"
    } else {
      <Icon name={icons.play}/>"Play it again"
    }
  </button>
  <div class="row">
    if not game.evening.is_full() {
      <button on.click={game.next_turn()}>"Keep talking"</button>
    }
    <button on.click={await save_recording()}><Icon name={icons.download}/>"Save as WAV"</button>
    <button on.click={await ask_to_start_over()}>"New evening"</button>
  </div>
  <ol aria-label="Program">
    for i, turn in @turns key i {
      <li aria-current={game.fanfare_turn == i}>
        <b class={turn.leader.name}>{turn.exchange.call.text()}</b>
        " "
        <b class={turn.leader.other().name}>{turn.exchange.answer.text()}</b>
        " "
        <small>{wording.instruction(turn.exchange.recipe)}</small>
      </li>
    }
  </ol>
}

fn save_recording() {
  recording = await speaker.record(fanfare(game.evening.turns))
  Files.download(File([Uint8Array(wav_bytes(recording))], "saucer-fanfare.wav", type: "audio/wav"))
}
