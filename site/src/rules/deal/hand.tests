import ../word { pair, spell, word }
import ./deal
import ./village_calls

fn pairs_among(cards: [Word]) -> List<Pair> {
  cards.flat_map(first => cards.map(second => Pair { first, second }))
}

fn expect_full_hand(call: Call, book: Songbook, seed: Int) {
  hand = hand_for(call, book, seed)
  expect Set.of(hand.cards).size == 12 and hand.cards.all(card => book.words.has(card))

  all_answers = call.answers(book)
  answers =
    pairs_among(hand.cards).filter(pair => pair.first != pair.second and all_answers.has(pair))
  expect answers.size >= 2 and answers.has(hand.solution)
}

test "every village call's hand has twelve different listed cards, and at least two answers" {
  text = each(village_calls.choices_by_round.flat_map(choices => choices))
  seed = each(0..3)
  expect_full_hand(Call(pair(text), :village), songbook.built_in(), seed)
}

test "an evening opens with TAP and TAPE, and PIN and PINE are on the stand" {
  seed = each(0..5)
  first = deal.calls(seed, :village, songbook.built_in())[0]
  expect first == pair("TAP TAPE")
  expect hand_for(Call(first, :village), songbook.built_in(), seed).solution == pair("PIN PINE")
}

test "the big band's opening call has a full hand, with PINE and PIN" {
  (call, book, seed) = (Call(pair("TAPE TAP"), :big), songbook.built_in(), each(0..20))
  expect_full_hand(call, book, seed)
  expect hand_for(call, book, seed).solution == pair("PINE PIN")
}

fn has_both(hand: Hand, words: Str) -> Bool {
  hand.cards.has(pair(words).first) and hand.cards.has(pair(words).second)
}

test "the cards for TIMERS → TIGERS never have both TIMER and TIGER, though that pair counts" {
  set_time_limit(2m)
  (call, book) = (Call(pair("TIMERS TIGERS"), :big), songbook.built_in())
  expect call.judge(pair("TIMER TIGER"), book) succeeds
  for seed in 0..100 {
    expect not has_both(hand_for(call, book, seed), "TIMER TIGER")
    expect_full_hand(call, book, seed)
  }
}

test "a hand stays full without its dull pair, even with few misses, or a double S" {
  set_time_limit(2m)
  (text, dull) = each(
    ("TARTS PARKS", "TART PARK"),
    ("BREAKS TREADS", "BREAK TREAD"),
    ("MUGS SUMS", "MUG SUM"),
    ("MASS MESS", "MA ME"),
  )
  (call, book) = (Call(pair(text), :big), songbook.built_in())
  full_hands = List.filled_by(40, seed => seed).filter(seed => can_fill_hand(call, book, seed))
  expect not full_hands.is_empty()
  for seed in full_hands {
    expect not has_both(hand_for(call, book, seed), dull)
    expect_full_hand(call, book, seed)
  }
}

test "a call with only one other answer is still dealt its dull pair" {
  (call, book, seed) = (Call(pair("MOVES CORES"), :big), songbook.built_in(), each(0..3))
  hand = hand_for(call, book, seed)
  expect has_both(hand, "MOVE CORE") and has_both(hand, "MOVED CORED")
  expect_full_hand(call, book, seed)
}
