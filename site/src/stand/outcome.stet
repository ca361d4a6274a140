// The music stand once a turn is over.
import ../game { Ending }
import ../rules/wording
import ./fanfare_button { FanfareButton }
import ./heading { Heading }
import ./recipe_card { RecipeCard }

pub view Outcome(ending: Ending) {
  live turn = ending.turn()

  <Heading>
    <p class="eyebrow">
      if ending is :understood(_) {
        "Lamp {game.evening.turns.size} is lit"
      } else {
        "No lamp this time"
      }
    </p>
    <h2>{heading_of(ending)}</h2>
    if ending is :understood(_) and wording.understood_text(@turn) is some(line) { <p>{line}</p> }
  </Heading>
  <RecipeCard exchange={@turn.exchange} leader={@turn.leader}/>
  <Onward/>
}

pub fn heading_of(ending: Ending) -> Text {
  match ending {
    :understood(turn) if turn.leader == :saucer => "The saucer understands!"
    :understood(turn) => "The saucer replies {turn.exchange.answer.text()}"
    :passed(shown, _) => "One answer was {shown.answer.text()}"
  }
}

view Onward() {
  live has_led = game.evening.turns.any(turn => turn.leader == :player)

  if game.evening.is_full() {
    <p>"That's every lamp lit!"</p>
    <FanfareButton is_main/>
  } else if game.evening.leader() == :saucer {
    <Continue label="Next call"/>
  } else if @has_led {
    <Continue label="Lead again"/>
    <FanfareButton/>
  } else {
    <Continue label="Take the lead"/>
  }
}

view Continue(label: Str) {
  <button class="primary" autofocus on.click={game.next_turn()}>{label}</button>
}
