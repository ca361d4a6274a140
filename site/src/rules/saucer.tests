import ./word { pair, word }

fn answer_to(lead: Str, listed: Str, heard: [Word] = [], seed: Int = 0) -> Text? {
  :imitation(exchange) =
    reply_to(pair(lead), :village, Songbook(listed), heard, seed) else return none
  exchange.answer.text()
}

test "the saucer replies with listed words, even to a lead that isn't listed" {
  expect answer_to("ZORP ZORPE", "plan plane pal peal") == "PLAN → PLANE"
}

test "the saucer says which of the two things it lacks" {
  book = Songbook("tap tape cat cot")
  expect reply_to(pair("CAT COT"), :village, book, [], 0) is :no_recipe
  expect reply_to(pair("TAP TAPE"), :village, book, [], 0) is :no_words([:insert('E', -1)])
}

test "the saucer prefers a real change, then new words, then words of the lead's size" (seed: u8) {
  expect answer_to("STAR RATS", "noon star rats", seed: seed) == "RATS → STAR"
  expect answer_to("STAR RATS", "noon star rats top pot", seed: seed)
    is some("TOP → POT" | "POT → TOP")
  expect answer_to("TAP TAPE", "pin pine plan plane", seed: seed) == "PIN → PINE"
  expect answer_to("TAP TAPE", "pin pine plan plane", heard: [word("PIN")], seed: seed)
    == "PLAN → PLANE"
}

test "a dull reply is still given when there's no other" {
  expect answer_to("STAR RATS", "noon") == "NOON → NOON"
}

test "the saucer has no misspelled plural of VETO to reply with" {
  replies = Call(pair("TUBA TUBAS"), :village).answers(songbook.built_in())
  expect replies.has(pair("SOLO SOLOS")) and not replies.has(pair("VETO VETOS"))
}

// Only a village lead that loses a letter is told of the big band.
test letter_for_big_band {
  pair("CAT COT"), :village           => 'A'
  pair("TOOT TOT"), :village          => 'O'
  pair("BLACK WHITE"), :village       => 'B'
  pair("TRIANGLE INTEGRAL"), :village => none
  pair("BLACK WHITE"), :big           => none
}
