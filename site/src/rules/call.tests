import ../reader { obey }
import ./word { pair, spell, word }
import ./wording

fn counts_for(call: Str, answer: Str) -> Bool {
  _ = Call(pair(call), :village).judge(pair(answer), songbook.built_in()) catch _ { return false }
  true
}

test "an answer may follow any of the simplest recipes" {
  expect counts_for("TAP TAPE", "PIN PINE")
  expect counts_for("TAP TAPE", "PLAN PLANE")
  expect counts_for("TAP TAPE", "STEP STEEP")
  expect counts_for("TOP POT", "STOP POTS")
  expect counts_for("TOP POT", "DEAL LEAD")
}

test "an answer has to match exactly" {
  expect not counts_for("TAP TAPE", "PAL PEAL")
  expect not counts_for("TAP TAPE", "PIN PINK")
  expect not counts_for("TAP TAPE", "PINE PIN")
  expect not counts_for("TAP TAPE", "PIN PINES")
}

test "a longer recipe that also fits the call doesn't count" {
  // The same two swaps turn STOP into POTS and EMITS into TIMES, but a reversal takes one step.
  expect not counts_for("STOP POTS", "EMITS TIMES")
  expect counts_for("STOP POTS", "LEVER REVEL")
}

test "an echo doesn't count, and nor does a word that isn't listed" {
  call = Call(pair("TAP TAPE"), :village)
  book = Songbook("tap tape pin zigs")
  expect call.judge(pair("TAP TAPE"), book) fails Miss.echo
  expect call.judge(pair("PIN PINE"), book) fails Miss.unlisted(['P', 'I', 'N', 'E'])
  expect call.judge(pair("ZIG ZIGS"), book) fails Miss.unlisted(['Z', 'I', 'G'])
}

test "the answers to a call are all the listed pairs that count" {
  book = Songbook("tap tape pin pine step steep pal peal cub")
  expect Call(pair("TAP TAPE"), :village).answers(book) == [pair("PIN PINE"), pair("STEP STEEP")]
  expect Call(pair("TAP TAPS"), :village).answers(book).is_empty()
  expect Call(pair("TAPE TAP"), :village).answers(book).is_empty()
}

test "an exchange has the plainest recipe that fits both pairs" {
  book = songbook.built_in()
  expect Call(pair("TAP TAPE"), :village).judge(pair("PIN PINE"), book).recipe == [:insert('E', -1)]
  expect Call(pair("TAP TAPE"), :village).judge(pair("STEP STEEP"), book).recipe
    == [:insert('E', 4)]
  expect Call(pair("TOP POT"), :village).judge(pair("NET TEN"), book).recipe == [:reverse]
}

test "everyday answers to the saucer's own calls are in the songbook" {
  (call, answer) = each(
    ("TAP TAPE", "BATH BATHE"),
    ("TAP TAPE", "BREATH BREATHE"),
    ("TAP TAPE", "DUD DUDE"),
    ("TOP STOP", "LOWER SLOWER"),
    ("RAIN TRAIN", "REASON TREASON"),
    ("RING BRING", "RANCH BRANCH"),
    ("LAY PLAY", "REACH PREACH"),
    ("LOCK CLOCK", "HUNK CHUNK"),
    ("SALT SLAT", "LION LOIN"),
  )
  expect counts_for(call, answer)
}

// How many strings someone with a pencil would hide, or none if the recipe doesn't fit both pairs.
fn hidden_by_hand(steps: Recipe, call: Pair, answer: Pair, book: Songbook) -> Int? {
  own = [call.first, call.second, answer.first, answer.second]
  var hidden = 0
  for worked in [call, answer] {
    var reached = spell(worked.first)
    for step in steps {
      reached = try obey(wording.instruction([step]), reached)
      if not own.has(word(reached)) and not book.words.has(word(reached)) { hidden += 1 }
    }

    if reached != spell(worked.second) { return none }
  }

  hidden
}

test "every answer to a call gets the first of the recipes that hide the fewest strings" {
  set_time_limit(2m)
  (band, text) = each(
    [
      "CAR SCARE", "PAN SNAP", "TAG STAGE", "RAIN TRAINS", "POT STOP", "HIT SHIFT", "TAP STRAPS",
      "EARTH HEART",
    ].map(it => (Band.village, it))
      + ["SHIFT HIT", "MOUSE MICE", "CAT DOG", "EARTH HEART", "STEAM MAST"].map(
        it => (Band.big, it)
      )
  )
  call = Call(pair(text), band)
  book = songbook.built_in()
  answers = call.answers(book)
  expect not answers.is_empty()
  for answer in answers {
    hidden = call.recipes.map(steps => hidden_by_hand(steps, call.pair, answer, book))
    first_best = hidden.find(hidden.filter_map(count => count).min()) else panic("nothing fits")
    expect call.judge(answer, book).recipe == call.recipes[first_best]
  }
}

fn answers_to(call: Str, band: Band) -> List<Text> {
  Call(pair(call), band).answers(songbook.built_in()).map(answer => answer.text()).sorted()
}

test "a pair can have different answers in the two bands" {
  expect answers_to("EARTH HEART", :big) == ["AH → HA", "ASH → HAS", "EARTHY → HEARTY", "EH → HE"]
  expect answers_to("EARTH HEART", :village).has("PEARS → SPEAR")
  expect answers_to("CAT DOG", :big) == ["CATS → DOGS"]
  expect answers_to("CAT DOG", :village) == []
}

test "a big-band call's answers are the listed pairs that following its English makes" {
  set_time_limit(2m)
  call = Call(
    pair(each("TAPE TAP", "SING SANG", "MOUSE MICE", "STAR RAT", "SALT SLOT", "SEED SAD")),
    :big,
  )
  book = songbook.built_in()
  var expected = Set<Text>()
  for steps in call.recipes {
    english = wording.instruction(steps)
    for first in book.words {
      second = obey(english, spell(first)) else continue
      if second.is_empty() or second.size > longest_word { continue }
      answer = Pair { first, second: word(second) }
      if answer != call.pair and book.lists(answer) { expected.add(answer.text()) }
    }
  }

  answers = call.answers(book)
  expect answers.size == expected.size and answers.all(answer => expected.has(answer.text()))
  expect not answers.is_empty()
}
