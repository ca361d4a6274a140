import ../word { pair }

fn misses(slip: Slip, call: Str, listed: Str) -> List<Text> {
  misses_by(slip, Call(pair(call), :big), Songbook(listed)).map(miss => miss.text())
}

test "a drop can slip to another place or another letter, but not to both" {
  listed = "pine pin pink beat bat boat"
  expect misses(:wrong_place, "TAPE TAP", listed) == ["BEAT → BAT"]
  expect misses(:wrong_letter, "TAPE TAP", listed) == ["PINK → PIN"]
}

test "a replacement can slip in either of its letters" {
  expect misses(:wrong_letter, "COT DOT", "cog dog log") == ["COG → LOG", "LOG → DOG"]
}

test "only one of a recipe's two steps slips" {
  expect misses(:wrong_letter, "STAG TAN", "swig win wit twig") == ["SWIG → WIT", "TWIG → WIN"]
}

test "a slip that comes to another of the call's recipes isn't a miss" {
  expect misses(:wrong_place, "TAPE TAP", "steep step") == []
}
