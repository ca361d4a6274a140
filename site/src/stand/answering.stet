// The music stand while the saucer is waiting for an answer.
import icons { Icon }
import ../draft
import ../game
import ../rules/call { Call }
import ../rules/deal/hand { Hand }
import ../rules/deal/rounds { call_count }
import ../rules/word { spell }
import ../rules/wording
import ./composer { Composer }
import ./heading { Heading }

pub view Answering(call: Call, hand: Hand) {
  <Heading>
    <p class="eyebrow">"Call {call_count - game.evening.calls.size + 1} of {call_count}"</p>
    <h2 tabindex="-1" autofocus>"The saucer plays {call.pair.text()}"</h2>
    <p>"Pick two words that change in the same way, or type a pair of your own."</p>
  </Heading>
  <Composer submit_label="Play my answer">
    <div class="cards" role="group" aria-label="Word cards">
      for card in hand.cards key spell(card) {
        <button
          type="button"
          class="plain"
          disabled={game.is_listening}
          aria-pressed={draft.holds(card)}
          on.click={game.pick(card)}
        >
          {spell(card)}
        </button>
      }
    </div>
  </Composer>
  if game.shows_hint and game.solution is some(solution) {
    <p class="hint" tabindex="-1" autofocus>
      "Hint: {wording.recipe_text(solution.recipe)}. Try starting from {spell(solution.answer.first)}."
    </p>
  }
  <div class="row aids">
    <button class="ghost small" disabled={game.is_listening} on.click={game.play_call()}>
      <Icon name={icons.repeat}/>"Replay"
    </button>
    if not game.shows_hint {
      <button class="ghost small" on.click={game.show_hint()}>
        <Icon name={icons.lightbulb}/>"Hint"
      </button>
    }
    <button class="ghost small" disabled={game.is_listening} on.click={game.pass()}>
      <Icon name={icons.skip_forward}/>"Pass"
    </button>
    if game.evening.calls.size < call_count {
      <button class="ghost small" disabled={game.is_listening} on.click={game.skip_to_leading()}>
        <Icon name={icons.fast_forward}/>"Skip to leading"
      </button>
    }
  </div>
}
