// The music stand once a turn is over.
import ../game
import ../rules/call { Exchange }
import ../rules/evening { Turn }
import ../rules/wording
import ./finale { FanfareButton }
import ./heading { Heading }
import ./recipe_card { RecipeCard }

pub view Understood(turn: Turn) {
  <Heading>
    <p class="eyebrow">"Lamp {game.evening.turns.size} is lit"</p>
    if turn.leader == :saucer {
      <h2>"The saucer understands!"</h2>
      <p>{wording.understood_text(turn.exchange.call, turn.exchange.answer)}</p>
    } else {
      <h2>"The saucer replies {turn.exchange.answer.text()}"</h2>
    }
  </Heading>
  <RecipeCard exchange={turn.exchange} leader={turn.leader}/>
  <Onward/>
}

pub view Passed(solution: Exchange) {
  <Heading>
    <p class="eyebrow">"No lamp this time"</p>
    <h2>"One answer was {solution.answer.text()}"</h2>
  </Heading>
  <RecipeCard exchange={solution} leader={:saucer}/>
  <Onward/>
}

view Onward() {
  live has_led = game.evening.turns.any(turn => turn.leader == :band)

  if game.evening.is_full() {
    <p>"That's every lamp lit!"</p>
    <FanfareButton is_main/>
  } else if game.evening.leader() == :saucer {
    <Continue label="Next call"/>
  } else if @has_led {
    <Continue label="Lead again"/>
    <FanfareButton/>
  } else {
    <Continue label="Take the lead"/>
  }
}

view Continue(label: Str) {
  <button class="primary" autofocus on.click={game.next_turn()}>{label}</button>
}
