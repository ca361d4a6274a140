import ./word { pair, spell, word }

fn pairs_among(cards: [Word]) -> List<Pair> {
  cards.flat_map(first => cards.map(second => Pair { first, second }))
}

test "every call's hand has twelve different listed cards, and at least two answers" {
  text = each(rounds.flat_map(choices => choices))
  seed = each(0..3)
  book = songbook.built_in()
  call = Call(pair(text), :village)
  hand = hand_for(call, book, seed)
  expect Set.of(hand.cards).size == 12 and hand.cards.all(card => book.words.has(card))

  all_answers = call.answers(book)
  answers =
    pairs_among(hand.cards).filter(pair => pair.first != pair.second and all_answers.has(pair))
  expect answers.size >= answers_dealt and answers.has(hand.solution)
}

test "an evening opens with TAP and TAPE, and PIN and PINE are on the stand" {
  seed = each(0..5)
  opening = calls(seed)[0]
  expect opening == pair("TAP TAPE")
  expect hand_for(Call(opening, :village), songbook.built_in(), seed).solution == pair("PIN PINE")
}

test "only the last round's calls take two steps" {
  for round, choices in rounds {
    for text in choices {
      expect Call(pair(text), :village).recipes[0].size
        == if round == call_count - 1 { 2 } else { 1 }
    }
  }
}

test "a near miss gains the call's letter in the wrong place" {
  book = Songbook("pin pine pal peal pale pink")
  expect near_misses(Call(pair("TAP TAPE"), :village), book) == [pair("PAL PEAL")]
}
