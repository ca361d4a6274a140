import ./word { pair }

fn recipes_for(call: Str) -> List<Text> {
  Call(pair(call)).recipes.map(steps => recipe_text(steps))
}

fn feedback(call: Str, answer: Str) -> Text {
  miss_text(:different_change, Call(pair(call)), pair(answer))
}

test "each kind of step has its own words" {
  expect recipes_for("TAP TAPE") == ["add E at the end", "add E as the fourth letter"]
  expect recipes_for("TOP STOP") == ["add S at the front", "add S as the fourth-last letter"]
  expect recipes_for("STAR RATS") == ["reverse the word"]
  expect recipes_for("DEAL LEAD") == [
    "swap the first and last letters",
    "swap the first and fourth letters",
    "swap the fourth-last and last letters",
    "swap the fourth and fourth-last letters",
  ]
  expect recipes_for("SALT SLAT")[0] == "swap the second and third letters"
  expect recipes_for("PAN SNAP")[0] == "reverse the word, then add S at the front"
}

test "a miss is told what the saucer's change would have made" {
  expect feedback("TAP TAPE", "PAL PEAL")
    == "Not quite. The saucer's change turns PAL into PALE, not PEAL."
  expect feedback("TAP TAPE", "SLAP LAPS")
    == "Not quite. The saucer's change turns SLAP into SLAPE or SLAEP, not LAPS."
  expect feedback("SALT SLAT", "A AT") == "Not quite. A is too short for the saucer's change."
  expect feedback("TOP POT", "STONE TONES")
    == "Not quite. The saucer's change could turn STONE into ENOTS, but not into TONES."
  expect feedback("TAP TAPE", "PINE PIN").starts_with("So close!")

  // Switching these would only make an echo.
  expect feedback("TAP TAPE", "TAPE TAP").starts_with("Not quite.")
}

test "the saucer says why it has no recipe" {
  expect no_recipe_text(pair("CAT COT")).contains("it loses the letter A")
  expect no_recipe_text(pair("TOOT TOT")).contains("it loses the letter O")
  expect no_recipe_text(pair("TRIANGLE INTEGRAL")).contains("more than 3 steps")
}
