// The music stand once a turn is over.
import page
import ../game
import ../rules/call { Exchange }
import ../rules/evening { Turn }
import ../rules/wording
import ./fanfare_button { FanfareButton }
import ./heading { Heading }
import ./recipe_card { RecipeCard }

pub view Understood(turn: Turn) {
  <Heading>
    <p class="eyebrow">"Lamp {game.evening.turns.size} is lit"</p>
    <h2>{understood_heading(turn)}</h2>
    if turn.leader == :saucer or turn.exchange.answer.first == turn.exchange.answer.second {
      <p>{wording.understood_text(turn.exchange.call, turn.exchange.answer)}</p>
    }
  </Heading>
  <RecipeCard exchange={turn.exchange} leader={turn.leader}/>
  <Onward/>
}

pub view Passed(solution: Exchange) {
  <Heading>
    <p class="eyebrow">"No lamp this time"</p>
    <h2>{passed_heading(solution)}</h2>
  </Heading>
  <RecipeCard exchange={solution} leader={:saucer}/>
  <Onward/>
}

fn understood_heading(turn: Turn) -> Text {
  match turn.leader {
    :saucer => "The saucer understands!"
    :player => "The saucer replies {turn.exchange.answer.text()}"
  }
}

fn passed_heading(solution: Exchange) -> Text { "One answer was {solution.answer.text()}" }

// Tells a screen reader how a turn ended, since the focus goes past the heading to a button. It's
// always on the page, because a status region that appears along with its text may not be read.
pub view Announcer() {
  var announcement = ""

  task announce {
    restart on game.phase

    @announcement = ""

    // Nothing behind a dialog is read, so a remark's own region goes unheard too.
    was_covered = page.exists("dialog[open]")
    while page.exists("dialog[open]") {
      await Window.wait_for_match("dialog[open]")
      await sleep(250ms)  // The screen reader has to find this region again before it changes.
    }

    @announcement = match game.phase {
      :understood(turn) => understood_heading(turn)
      :passed(solution, _) => passed_heading(solution)
      :composing(some(remark)) if was_covered => remark.text
      else => ""
    }
  }

  <p class="sr-only" role="status">{@announcement}</p>
}

view Onward() {
  live has_led = game.evening.turns.any(turn => turn.leader == :player)

  if game.evening.is_full() {
    <p>"That's every lamp lit!"</p>
    <FanfareButton is_main/>
  } else if game.evening.leader() == :saucer {
    <Continue label="Next call"/>
  } else if @has_led {
    <Continue label="Lead again"/>
    <FanfareButton/>
  } else {
    <Continue label="Take the lead"/>
  }
}

view Continue(label: Str) {
  <button class="primary" autofocus on.click={game.next_turn()}>{label}</button>
}
