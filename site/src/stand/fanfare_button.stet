// The button that ends the conversation, once there's a fanfare to play.
import icons { Icon }
import ../game

pub view FanfareButton(is_main: Bool = false) {
  if not game.evening.turns.is_empty() {
    <button
      class.primary={is_main}
      autofocus={is_main}
      disabled={game.is_listening}
      on.click={game.play_fanfare()}
    >
      <Icon name={icons.party_popper}/>"Play the fanfare"
    </button>
  }
}
