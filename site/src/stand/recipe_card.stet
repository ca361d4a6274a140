// Reveals an exchange's recipe, and works both pairs through it a step at a time.
import ../game
import ../rules/call { Call, Exchange }
import ../rules/evening { Side }
import ../rules/word { Letter }
import ../rules/wording
import ../rules/working { Line, working_of }

const most_alternatives_shown = 4

pub view RecipeCard(exchange: Exchange, leader: Side) {
  live lines = working_of(exchange.recipe, exchange.call, exchange.answer, game.book)

  <div class="recipe">
    <h3 class="eyebrow">"The saucer's recipe"</h3>
    <ol>
      for i, step in exchange.recipe key i {
        <li>
          <p class="step">{wording.instruction([step])}</p>
          <WorkingLine line={@lines.call[i]} side={leader}/>
          <WorkingLine line={@lines.answer[i]} side={leader.other()}/>
        </li>
      }
    </ol>
    if @lines.has_dots() {
      <p class="legend">"Dots stand for letters that don't spell a songbook word yet."</p>
    }
    <Alternatives exchange={exchange}/>
  </div>
}

view WorkingLine(line: Line, side: Side) {
  <p class="working {side.name}">
    <span>
      for at, letter in line.before key at {
        <Character seen={letter} is_marked={line.move.drops(at)}/>
      }
    </span>
    " → "
    <span>
      for at, letter in line.after key at {
        <Character seen={letter} is_marked={line.move.touches(at)}/>
      }
    </span>
  </p>
}

view Character(seen: Letter?, is_marked: Bool) {
  if is_marked { <mark>{letter_or_dot(seen)}</mark> } else { "{letter_or_dot(seen)}" }
}

fn letter_or_dot(seen: Letter?) -> Text {
  if seen is some(letter) { "{Char(letter)}" } else { "·" }
}

view Alternatives(exchange: Exchange) {
  live others = Call(exchange.call, exchange.band).recipes.filter(other => other != exchange.recipe)
  live shown = min(@others.size, most_alternatives_shown)

  if not @others.is_empty() {
    <details>
      <summary>
        "{@others.size.with_noun("other recipe", "other recipes")} for this call, just as simple"
      </summary>
      <ul>
        for i in 0..@shown { <li class="step">{wording.instruction(@others[i])}</li> }
        if @others.size > @shown { <li>"…and {@others.size - @shown} more"</li> }
      </ul>
    </details>
  }
}
