// Reveals an exchange's recipe, and works both pairs through it a step at a time.
import ../rules/call { Call, Exchange }
import ../rules/evening { Side }
import ../rules/recipe { Stage, stages }
import ../rules/word { spell }
import ../rules/wording

const most_alternatives_shown = 4

pub view RecipeCard(exchange: Exchange, leader: Side) {
  live call_stages = stages(exchange.recipe, exchange.call.first)
  live answer_stages = stages(exchange.recipe, exchange.answer.first)

  <div class="recipe">
    <h3 class="eyebrow">"The saucer's recipe"</h3>
    <ol>
      for i, step in exchange.recipe key i {
        <li>
          <p class="step">{wording.instruction([step])}</p>
          <Working stage={@call_stages[i]} side={leader}/>
          <Working stage={@answer_stages[i]} side={leader.other()}/>
        </li>
      }
    </ol>
    <Alternatives exchange={exchange}/>
  </div>
}

view Working(stage: Stage, side: Side) {
  <p class="working {side.name}">
    <span>{spell(stage.before)}</span>
    " → "
    <span>
      for at, letter in stage.after key at {
        if stage.move.touches(at) { <mark>"{Char(letter)}"</mark> } else { "{Char(letter)}" }
      }
    </span>
  </p>
}

view Alternatives(exchange: Exchange) {
  live others = Call(exchange.call).recipes.filter(other => other != exchange.recipe)
  live shown = min(@others.size, most_alternatives_shown)

  if not @others.is_empty() {
    <details>
      <summary>
        "{@others.size.with_noun("other recipe", "other recipes")} for this call, just as simple"
      </summary>
      <ul>
        for i in 0..@shown { <li class="step">{wording.instruction(@others[i])}</li> }
        if @others.size > @shown { <li>"…and {@others.size - @shown} more"</li> }
      </ul>
    </details>
  }
}
