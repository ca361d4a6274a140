import codec
import sha256
import ../../reader { obey }
import ../word { spell }
import ../wording { recipe_text }

fn loses_a_letter(first: Str, second: Str) -> Bool {
  first.bytes.any(
    lost => second.bytes.count(it => it == lost) < first.bytes.count(it => it == lost)
  )
}

// The pairs of different cards that someone can make by following any of the recipes.
fn answers_among(cards: [Text], recipes: [Text]) -> Set<Text> {
  Set.of(cards.flat_map(first => recipes.filter_map(english => {
    second = try obey(english, first)
    if second != first and cards.has(second) { "{first} → {second}" } else { none }
  })))
}

// An answer isn't dealt if it has a word of the call's, or two that end in S.
fn answers_to_deal(call: Call, book: Songbook) -> List<Pair> {
  call.answers(book).filter(answer => {
    words = [answer.first, answer.second]
    not words.any(used => call.pair.has(used)) and not words.all(used => used.last() == 'S')
  })
}

fn expect_good_evening(seed: Int, book: Songbook) -> List<Pair> {
  drawn = draw(seed, book)
  words = drawn.flat_map(pair => [spell(pair.first), spell(pair.second)])
  expect words[..2] == ["TAPE", "TAP"] and Set.of(words).size == 12

  for at, pair in drawn {
    (first, second) = (spell(pair.first), spell(pair.second))
    expect book.lists(pair) and 3 <= first.size <= 6 and 3 <= second.size <= 6
    expect loses_a_letter(first, second) and first != "{second}S"

    call = Call(pair, :big)
    recipes = call.recipes.map(steps => recipe_text(steps))
    expect recipes[0].split_text(", then ").list().size == if at < 3 { 1 } else { 2 }
    if at < 3 {
      expect recipes[0].starts_with(if at == 1 { "change" } else { "drop" })
    }

    expect call.answers(book).all(answer => answer.first != answer.second)

    hand = hand_for(call, book, hand_seed(seed, 6 - at))
    expect Set.of(hand.cards).size == 12 and hand.cards.all(card => book.words.has(card))
    answers = answers_among(hand.cards.map(card => spell(card)), recipes)
    expect answers.size >= 2 and answers.has(hand.solution.text()) and not answers.has(pair.text())

    if answers.any(answer => "{answer.replace(" →", "S →")}S" == pair.text()) {
      expect answers_to_deal(call, book).size == 2
    }
  }

  drawn
}

test "two hundred evenings have good calls and cards, and at least 500 different calls" {
  set_time_limit(3m)
  book = songbook.built_in()
  var different = Set<Pair>()
  for seed in 0..200 {
    for pair in expect_good_evening(seed, book) { different.add(pair) }
  }

  expect different.size >= 500
}

test "any seed deals a good evening, and deals it again" (seed: u32) {
  set_time_limit(3m)
  book = songbook.built_in()
  expect expect_good_evening(seed, book) == draw(seed, book)
}

// A saved evening has only its seed, so it's lost if that seed's calls change. The digest was taken
// from the first version that had a big band. Editing the songbook will change it.
test "the big band is dealt the calls that it always was" {
  set_time_limit(3m)
  book = songbook.built_in()

  // In the later ones, a hand has too few misses to go with its other answers.
  seeds = List.filled_by(40, seed => seed) + [76, 166, 909, 914, 1935, 2464, 2665, 3225, 3362]
  lines = seeds.flat_map(seed => draw(seed, book).map(dealt => dealt.text()))
  expect codec.hex(sha256.sha256(lines.join("\n"))[..8]) == "2ef188ad0c060159"
}

// A reload deals the cards again too, so a change would swap them under a player's hands.
test "the big band is dealt the cards that it always was" {
  set_time_limit(3m)
  book = songbook.built_in()
  var dealt = List<(Pair, Int)>()
  for seed in 0..8 {
    for at, pair in draw(seed, book) { dealt.push((pair, hand_seed(seed, 6 - at))) }
  }

  // These have a dull answer. Some of their hands share cards, some are short and some keep it.
  for text in [
    "TIMERS TIGERS", "TARTS PARKS", "BREAKS TREADS", "MUGS SUMS", "MASS MESS", "MOVES CORES",
  ] {
    for seed in 0..12 { dealt.push((word.pair(text), seed)) }
  }

  lines = dealt.map(((pair, seed)) => {
    hand = hand_for(Call(pair, :big), book, seed)
    "{hand.solution.text()}: {hand.cards.map(card => spell(card)).join(" ")}"
  })

  expect codec.hex(sha256.sha256(lines.join("\n"))[..8]) == "4512f3718b077481"
}
