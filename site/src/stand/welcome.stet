import icons { Icon }
import ../rules/deal
import ../game
import ./heading { Heading }

pub view Welcome() {
  live is_fresh = game.evening.calls.size == deal.call_count

  <Heading>
    <p class="eyebrow">"Band practice, half past nine"</p>
    <h2>"Something is hovering over the green."</h2>
  </Heading>
  <p>
    "It flashes "
    <b>"TAP"</b>
    ", then "
    <b>"TAPE"</b>
    ", and waits for the band to show that it understands."
  </p>
  <ol>
    <li><b>"Answer."</b> " Make the same change to another word, as in PIN → PINE."</li>
    <li><b>"Lead."</b> " Play any pair that you like, and see whether the saucer can copy you."</li>
    <li><b>"Take a bow."</b> " Every exchange that works goes into a closing fanfare."</li>
  </ol>
  <button class="primary" autofocus on.click={game.next_turn()}>
    <Icon name={icons.music}/>
    if @is_fresh { "Strike up the band" } else { "Carry on where you left off" }
  </button>
  <p class="aside">"Turn your sound on. Every letter is a note."</p>
}
