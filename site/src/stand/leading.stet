// The music stand while the band has the lead.
import ../game
import ../rules/recipe { longest_recipe }
import ../rules/word { pair }
import ./composer { Composer }
import ./finale { FanfareButton }
import ./heading { Heading }

// Leads that show what the saucer can do, and one that it can't.
const ideas = [
  "ZORP ZORPY", "STRESSED DESSERTS", "LISTEN SILENT", "EARTH HEART", "TUBA TUBAS", "CAT DOG",
].map(text => pair(text))

pub view Leading() {
  <Heading>
    <p class="eyebrow">"Your lead"</p>
    <h2 tabindex="-1" autofocus>"Play the saucer any pair"</h2>
    <p>
      "Made-up words are welcome. The saucer can insert a letter, swap two letters' places or "
      "reverse the word, in up to {longest_recipe} steps."
    </p>
  </Heading>
  <Composer submit_label="Play it to the saucer"/>
  <div class="ideas" role="group" aria-label="Ideas">
    <p>"Or try"</p>
    for idea in ideas key idea.text() {
      if game.evening.objection_to(idea) is none {
        <button class="small" disabled={game.is_listening} on.click={game.lead_with(idea)}>
          {idea.text()}
        </button>
      }
    }
  </div>
  <FanfareButton/>
}
