import icons { Icon }
import ../rules/band { Band }
import ../rules/deal/rounds
import ../rules/word { spell }
import ../game
import ./heading { Heading }

pub view Welcome() {
  live is_fresh = game.evening.calls.size == rounds.call_count
  live opening = rounds.opening(game.evening.first_band())

  <Heading>
    <p class="eyebrow">"Band practice, half past nine"</p>
    <h2>"Something is hovering over the green."</h2>
  </Heading>
  <p>
    "It flashes "
    <b>{spell(@opening.call.first)}</b>
    ", then "
    <b>{spell(@opening.call.second)}</b>
    ", and waits for the band to show that it understands."
  </p>
  <ol>
    <li>
      <b>"Answer."</b> " Make the same change to another word, as in {@opening.answer.text()}."
    </li>
    <li><b>"Lead."</b> " Play any pair that you like, and see whether the saucer can copy you."</li>
    <li><b>"Take a bow."</b> " Every exchange that works goes into a closing fanfare."</li>
  </ol>
  if @is_fresh { <BandPicker/> }
  <button class="primary" autofocus on.click={game.next_turn()}>
    <Icon name={icons.music}/>
    if @is_fresh { "Strike up the band" } else { "Carry on where you left off" }
  </button>
  <p class="aside">"Turn your sound on. Every letter is a note."</p>
}

view BandPicker() {
  <fieldset aria-label="Band">
    for band in Band.all {
      <label>
        <input
          type="radio"
          name="band"
          aria-label={band.title()}
          aria-describedby="talents-{band.name}"
          checked={game.evening.band == band}
          on.change={game.pick_band(band)}
        />
        <b>{band.title()}</b>
        <small id="talents-{band.name}">{talents(band)}</small>
      </label>
    }
  </fieldset>
}

table talents(band: Band) -> Str {
  :village => "Adds, swaps, reverses"
  :big     => "Also drops and replaces"
}
