import random
import ../reader { obey }
import ./band { Band }
import ./deal/deal
import ./step { Change, Places }
import ./word { Letter, pair, word }

fn recipes_for(call: Str) -> List<Text> {
  Call(pair(call), :village).recipes.map(steps => recipe_text(steps))
}

fn feedback(call: Str, answer: Str) -> Text {
  miss_text(:different_change, Call(pair(call), :village), pair(answer), songbook.built_in())
}

test "each kind of step has its own words" {
  expect recipes_for("TAP TAPE") == ["add E at the end", "add E as the fourth letter"]
  expect recipes_for("TOP STOP") == ["add S at the front", "add S as the fourth-last letter"]
  expect recipes_for("STAR RATS") == ["reverse the word"]
  expect recipes_for("DEAL LEAD") == [
    "swap the first and last letters",
    "swap the first and fourth letters",
    "swap the fourth-last and last letters",
    "swap the fourth and fourth-last letters",
  ]
  expect recipes_for("SALT SLAT")[0] == "swap the second and third letters"
  expect recipes_for("PAN SNAP")[0] == "reverse the word, then add S at the front"
}

test recipe_text {
  [:drop('E', -1)]                              => "drop the E at the end"
  [:drop('L', 2)]                               => "drop the L in second place"
  [:drop('S', 9)]                               => "drop the S in ninth place"
  [:replace(Change { from: 'C', to: 'B' }, 1)]  => "change the C at the front to B"
  [:replace(Change { from: 'I', to: 'A' }, -3)] => "change the I in third-last place to A"
}

// A string between two steps can gain a letter that a later step drops.
const longest_string = longest_word + 1

// Every step that a recipe for words of up to eight letters can have.
fn every_step() -> List<Step> {
  places = List.filled_by(longest_string, at => at + 1).flat_map(count => [count, -count])
  var steps: List<Step> = [:reverse]
  for high in places {
    for letter in u8('A')..='Z' {
      steps.extend([:insert(letter, high), :drop(letter, high)])
      for to in u8('A')..='Z' {
        if to != letter { steps.push(:replace(Change { from: letter, to }, high)) }
      }
    }

    for low in places {
      if low < high { steps.push(:swap(Places { low, high })) }
    }
  }

  steps
}

fn followed(steps: [Step], text: Str) -> Text? {
  recipe.follow(steps, text.bytes.filter_map(byte => Letter.of(byte))).map(made => spell(made))
}

test "following any step's English, in a word of any size, does what the step does" {
  start = "RSTUVWXYZ".first_bytes(each(1..=longest_string))
  for step in every_step() {
    expect obey(instruction([step]), start) == followed([step], start)
  }
}

test "following a recipe's English takes all of its steps, in order" (seed: u32) {
  var rng = random.new(seed)

  // Few drops and replacements suit any one word, so they'd crowd out the recipes that can be
  // taken.
  usable = every_step().filter(
    step => step is not :drop(_, _) | :replace(_, _) or followed([step], "STUVWXYZ") is not none
  )
  steps = rng.sample(usable, rng.between(2, longest_recipe))
  expect obey(recipe_text(steps), "STUVWXYZ") == followed(steps, "STUVWXYZ")
  expect obey(instruction(steps), "STUVWXYZ") == followed(steps, "STUVWXYZ")
}

test "a miss is told what the saucer's change would have made" {
  expect feedback("TAP TAPE", "PAL PEAL")
    == "Not quite. The saucer's change turns PAL into PALE, not PEAL."
  expect feedback("TAP TAPE", "SLAP LAPS")
    == "Not quite. The saucer's change doesn't turn SLAP into LAPS, or any other word in the songbook."
  expect feedback("SALT SLAT", "A AT") == "Not quite. A is too short for the saucer's change."
  expect feedback("TOP POT", "STONE TONES")
    == "Not quite. The saucer's change doesn't turn STONE into TONES, or any other word in the songbook."
  expect feedback("TAP TAPE", "STEP PETS")
    == "Not quite. The saucer's change could turn STEP into STEEP, but not into PETS."
  expect feedback("TAP TAPE", "PINE PIN").starts_with("So close!")

  // Switching these would only make an echo.
  expect feedback("TAP TAPE", "TAPE TAP").starts_with("Not quite.")
}

// The words that a remark has in capitals.
fn words_named(remark: Str) -> List<Text> {
  tokens = remark.replace(",", " ").replace(".", " ")
  tokens.words().list().filter(token => token == token.upper_ascii()).map(token => "{token}")
}

test "whatever listed word a miss starts from, its remark names only listed words" {
  set_time_limit(2m)
  book = songbook.built_in()
  var listed = Set<Text>()
  for letters in book.words { listed.add(spell(letters)) }

  band = each(Band.all)
  call = Call(each(deal.calls(each(0..3), band, book)), band)
  for first in book.words {
    answer = Pair { first, second: word("TROMBONE") }
    named = words_named(miss_text(:different_change, call, answer, book))
    expect named.has(spell(first))
    expect named.filter(text => not listed.has(text)) == []
  }
}

test "the saucer says why it has no recipe, and tells of the big band if a letter is lost" {
  expect too_many_steps_text(pair("TRIANGLE INTEGRAL"))
    == "The saucer has no reply. TRIANGLE → INTEGRAL has no recipe, since it would take more than 3 steps."
  expect too_many_steps_text(pair("BLACK WHITE"))
    == "The saucer has no reply. BLACK → WHITE has no recipe, since it would take more than 3 steps."
  expect lost_letter_text(pair("CAT COT"), 'A').contains("it loses the letter A")
  expect lost_letter_text(pair("BLACK WHITE"), 'B')
    .ends_with("takes a letter away. The big band can drop and replace letters.")
}
