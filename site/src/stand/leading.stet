// The music stand while the player has the lead.
import ../game
import ../rules/band { Band }
import ../rules/recipe { longest_recipe }
import ../rules/word { Pair, pair }
import ./composer { Composer }
import ./fanfare_button { FanfareButton }
import ./heading { Heading }

// Leads that show what the saucer can do, and one that it can't.
const village_ideas = [
  "ZORP ZORPY", "STRESSED DESSERTS", "LISTEN SILENT", "EARTH HEART", "TUBA TUBAS", "CAT DOG",
].map(text => pair(text))

const big_ideas = [
  "CAT BAT", "SING SANG", "MOUSE MICE", "CAT DOG", "EARTH HEART", "BLACK WHITE",
].map(text => pair(text))

fn ideas(band: Band) -> List<Pair> {
  if band == :village { village_ideas } else { big_ideas }
}

table abilities(band: Band) -> Str {
  :village => "insert a letter, swap two letters' places or reverse the word"
  :big     => "insert, drop or replace a letter, swap two letters' places or reverse the word"
}

pub view Leading() {
  <Heading>
    <p class="eyebrow">"Your lead"</p>
    <h2 tabindex="-1" autofocus>"Play the saucer any pair"</h2>
    <p>
      "Made-up words are welcome. The saucer can {abilities(game.evening.band)}, "
      "in up to {longest_recipe} steps."
    </p>
  </Heading>
  <Composer submit_label="Play it to the saucer"/>
  <div class="ideas" role="group" aria-label="Ideas">
    <p>"Or try"</p>
    for idea in ideas(game.evening.band) key idea.text() {
      if game.evening.objection_to(idea) is none {
        <button class="small" disabled={game.is_listening} on.click={game.lead_with(idea)}>
          {idea.text()}
        </button>
      }
    }
  </div>
  <FanfareButton/>
}
