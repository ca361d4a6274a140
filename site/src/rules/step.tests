import ./word { spell, word }

fn after(step: Step, text: Str) -> Text? { step.apply(word(text)).map(changed => spell(changed)) }

test "an inserted letter ends up in the place that's named" {
  expect after(:insert('E', -1), "TAP") == "TAPE"
  expect after(:insert('E', 4), "TAP") == "TAPE"
  expect after(:insert('E', 4), "STEP") == "STEEP"
  expect after(:insert('S', 1), "TOP") == "STOP"
  expect after(:insert('N', -2), "BAD") == "BAND"
  expect after(:insert('S', -4), "TOP") == "STOP"
}

test "a swap trades two letters, whichever ends they're counted from" {
  expect after(:swap(Places { low: 2, high: 3 }), "SALT") == "SLAT"
  expect after(:swap(Places { low: -1, high: 1 }), "DEAL") == "LEAD"
  expect after(:swap(Places { low: -2, high: -1 }), "ANGEL") == "ANGLE"
  expect after(:swap(Places { low: -2, high: 3 }), "FRO") == "FOR"
}

expect after(:reverse, "STRESSED") == "DESSERTS"

test "a step can't be taken in a word that lacks its places" {
  expect after(:insert('E', 5), "TAP") is none
  expect after(:insert('E', -5), "TAP") is none
  expect after(:swap(Places { low: 1, high: 4 }), "TAP") is none
  expect after(:swap(Places { low: -2, high: 2 }), "TAP") is none
}
