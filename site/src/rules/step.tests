import ./word { spell, word }

fn after(step: Step, text: Str) -> Text? { step.apply(word(text)).map(changed => spell(changed)) }

test "an inserted letter ends up in the place that's named" {
  expect after(:insert('E', -1), "TAP") == "TAPE"
  expect after(:insert('E', 4), "TAP") == "TAPE"
  expect after(:insert('E', 4), "STEP") == "STEEP"
  expect after(:insert('S', 1), "TOP") == "STOP"
  expect after(:insert('N', -2), "BAD") == "BAND"
  expect after(:insert('S', -4), "TOP") == "STOP"
}

test "a swap trades two letters, whichever ends they're counted from" {
  expect after(:swap(Places { low: 2, high: 3 }), "SALT") == "SLAT"
  expect after(:swap(Places { low: -1, high: 1 }), "DEAL") == "LEAD"
  expect after(:swap(Places { low: -2, high: -1 }), "ANGEL") == "ANGLE"
  expect after(:swap(Places { low: -2, high: 3 }), "FRO") == "FOR"
}

expect after(:reverse, "STRESSED") == "DESSERTS"

test "a step can't be taken in a word that lacks its places" {
  expect after(:insert('E', 5), "TAP") is none
  expect after(:insert('E', -5), "TAP") is none
  expect after(:swap(Places { low: 1, high: 4 }), "TAP") is none
  expect after(:swap(Places { low: -2, high: 2 }), "TAP") is none
}

test "a drop takes the letter that it names, from a place that's counted before it goes" {
  expect after(:drop('E', -1), "TAPE") == "TAP"
  expect after(:drop('E', 4), "STEEP") == "STEP"
  expect after(:drop('L', 2), "PLAY") == "PAY"
  expect after(:drop('S', -4), "STOP") == "TOP"
}

test "a replacement changes the letter that it names, and no other copy of it" {
  expect after(:replace(Change { from: 'C', to: 'B' }, 1), "CAT") == "BAT"
  expect after(:replace(Change { from: 'I', to: 'A' }, -3), "SPRING") == "SPRANG"
  expect after(:replace(Change { from: 'M', to: 'D' }, -1), "MUM") == "MUD"
}

test "a drop or a replacement can't be taken if its place is missing, or holds another letter" {
  place: Place = each(2, -2, 5, -5)
  expect after(:drop('P', place), "PINK") is none
  expect after(:replace(Change { from: 'P', to: 'L' }, place), "PINK") is none
}

test "a drop's or a replacement's place takes as much counting as an insertion's" {
  place: Place = each(1, 2, 5, -1, -3)
  counting = Step.insert('E', place).counting()
  expect Step.drop('E', place).counting() == counting
  expect Step.replace(Change { from: 'E', to: 'A' }, place).counting() == counting
}
