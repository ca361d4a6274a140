// Deals the word cards that the player gets for a call.
import random { Rng }
import ../call { Call, counts }
import ../songbook { Songbook }
import ../word { Pair, Word }
import ./big_band_misses { Slip, misses_by }
import ./dull { are_plurals, without_final_ss }
import ./rounds { opening }
import ./village_misses { most_tempting, near_misses }

const answers_dealt = 2
const near_misses_dealt = 4
const hand_size = 2 * (answers_dealt + near_misses_dealt)

// The cards hide some answers among pairs that look as if they might be. `solution` is the one that
// a hint points to.
pub data Hand { cards: List<Word>, solution: Pair }

pub fn hand_for(call: Call, book: Songbook, seed: Int) -> Hand {
  // A hint never points to a pair that's refused, or that can't be made from the cards. The opening
  // call's is chosen by hand, and a test checks that it counts.
  spec is_opening = call.pair == opening(call.band).call
  claim is_opening or counts(result.solution, call.pair, call.band, book)
  claim result.cards.has(result.solution.first) and result.cards.has(result.solution.second)

  // A word that's left as it was can count, but a card can't be picked twice.
  claim is_opening or result.solution.first != result.solution.second

  // A hand of twelve cards hides a second answer too.
  claim is_opening or result.cards.size != 12 or any other: Pair {
    other != result.solution
      and other.first != other.second
      and result.cards.has(other.first)
      and result.cards.has(other.second)
      and counts(other, call.pair, call.band, book)
  }

  // The call without its final Ss is one of its answers only if two others can't be dealt.
  spec stems = without_final_ss(call.pair)
  claim if result.cards.size == 12
      and result.cards.has(stems.first)
      and result.cards.has(stems.second)
      and counts(stems, call.pair, call.band, book) {
    not has_two_answers_without(stems.first, call, book)
      and not has_two_answers_without(stems.second, call, book)
  }

  var rng = random.new(seed)
  every_answer = call.answers(book)
  var answers = shortlist(every_answer, call.pair, edit rng)
  if call.pair == opening(call.band).call { answers.insert(0, opening(call.band).answer) }
  solution = answers.first() else panic("a call that was dealt has no answer")

  var cards = List<Word>()
  add_pairs(edit cards, answers, answers_dealt)
  misses = tempting_misses(call, book, edit rng)
  add_pairs(edit cards, misses, near_misses_dealt)
  var hand = Hand { cards, solution }

  // A short hand rules out its call. It's left short, so that a saved seed keeps its calls.
  dull = without_final_ss(call.pair)
  if cards.size == hand_size and every_answer.has(dull) { hand.avoid(dull, answers, misses) }
  rng.shuffle(edit hand.cards)
  prove hand.cards.size != 12 or hand.hides_another_of(answers)
  prove is_opening or every answer in answers { can_be_dealt(answer, call, book) }
  proof no_two_answers_without(dull.first, answers, call, book)
  proof no_two_answers_without(dull.second, answers, call, book)
  hand
}

spec fn Hand.hides_another_of(self, answers: [Pair]) -> Bool {
  any other in answers {
    other != @solution and @cards.has(other.first) and @cards.has(other.second)
  }
}

spec fn has_two_answers_without(left_out: Word, call: Call, book: Songbook) -> Bool {
  any one: Pair {
    can_be_dealt(one, call, book) and not one.has(left_out) and any other: Pair {
      other != one and can_be_dealt(other, call, book) and not other.has(left_out)
    }
  }
}

spec fn can_be_dealt(answer: Pair, call: Call, book: Songbook) -> Bool {
  counts(answer, call.pair, call.band, book) and makes_good_cards(answer, call.pair)
}

proof fn no_two_answers_without(left_out: Word, answers: [Pair], call: Call, book: Songbook) {
  require every answer: Pair {
    if can_be_dealt(answer, call, book) { answers.has(answer) }
  }

  claim if all_but_one_use(left_out, answers) { not has_two_answers_without(left_out, call, book) }
}

// Keeps the dull pair's words from both being cards, if the other answers allow it.
fn Hand.avoid(edit self, dull: Pair, answers: [Pair], misses: [Pair]) {
  claim identical(self, old self) or @is_dealt_from(answers)
  claim if @cards.has(dull.first) and @cards.has(dull.second) {
    all_but_one_use(dull.first, answers) and all_but_one_use(dull.second, answers)
  }

  if not (@cards.has(dull.first) and @cards.has(dull.second)) { return }
  self = hand_without(dull.first, answers, misses)
    else hand_without(dull.second, answers, misses)
    else return
}

// Deals again, with no card for one word. This is none if that leaves fewer than two answers.
fn hand_without(left_out: Word, answers: [Pair], misses: [Pair]) -> Hand? {
  claim if result is some(hand) { hand.is_dealt_from(answers) and not hand.cards.has(left_out) }
  claim if result is none { all_but_one_use(left_out, answers) }

  kept_answers = answers.filter(pair => not pair.has(left_out))
  kept_misses = misses.filter(pair => not pair.has(left_out))
  solution = try kept_answers.first()
  another = try kept_answers.first_where(pair => pair != solution)

  var cards = List<Word>()
  top_up(edit cards, [solution, another])
  add_pairs(edit cards, kept_misses, near_misses_dealt)

  // If the misses run short, they share cards, and after that come more answers.
  top_up(edit cards, kept_misses + kept_answers)
  Hand { cards, solution }
}

spec fn Hand.is_dealt_from(self, answers: [Pair]) -> Bool {
  answers.has(@solution)
    and @cards.has(@solution.first)
    and @cards.has(@solution.second)
    and @hides_another_of(answers)
}

spec fn all_but_one_use(used: Word, pairs: [Pair]) -> Bool {
  every one in pairs {
    every other in pairs { one == other or one.has(used) or other.has(used) }
  }
}

// Adds the pairs' words that aren't cards yet, until the hand is full.
fn top_up(edit cards: List<Word>, pairs: [Pair]) {
  claim (old cards).is_prefix_of(cards) and are_from(cards, old cards, pairs)
  claim if (old cards).size + 2 * pairs.size <= hand_size {
    every pair in pairs { cards.has(pair.first) and cards.has(pair.second) }
  }

  for pair in pairs {
    if cards.size < hand_size and not cards.has(pair.first) { cards.push(pair.first) }
    if cards.size < hand_size and not cards.has(pair.second) { cards.push(pair.second) }
  }
}

// Whether the call has enough answers and misses for all of its cards.
pub fn can_fill_hand(call: Call, book: Songbook, seed: Int) -> Bool {
  call.answers(book).count(answer => makes_good_cards(answer, call.pair)) >= answers_dealt
    and hand_for(call, book, seed).cards.size == hand_size
}

// Adds both words of up to `count` pairs, skipping any pair that would repeat a card.
fn add_pairs(edit cards: List<Word>, pairs: [Pair], count: Size) {
  claim (old cards).is_prefix_of(cards) and are_from(cards, old cards, pairs)
  claim if (old cards).is_empty() and count > 0 and pairs.first() is some(first) {
    cards.has(first.first) and cards.has(first.second)
  }

  claim cards.size <= (old cards).size + 2 * count
  claim if (old cards).is_empty() and cards.size > 2 {
    any pair in pairs {
      pair != pairs[0] and cards.has(pair.first) and cards.has(pair.second)
    }
  }

  wanted = cards.size + 2 * count
  for pair in pairs {
    invariant cards.size <= wanted and (wanted - cards.size) % 2 == 0

    if cards.size == wanted { return }
    if not cards.has(pair.first) and not cards.has(pair.second) {
      cards.extend([pair.first, pair.second])
    }
  }
}

spec fn are_from(cards: [Word], earlier: [Word], pairs: [Pair]) -> Bool {
  every card in cards {
    earlier.has(card) or any pair in pairs { pair.has(card) }
  }
}

// Shuffles the pairs that make good cards. Those of the call's own size go first, since there it
// doesn't matter which end of the word someone counts from.
fn shortlist(pairs: [Pair], call: Pair, edit rng: Rng) -> List<Pair> {
  claim every pair: Pair {
    result.has(pair) == (pairs.has(pair) and makes_good_cards(pair, call))
  }

  var kept = pairs.filter(pair => makes_good_cards(pair, call))
  rng.shuffle(edit kept)
  kept.sorted_by(pair => (pair.first.size - call.first.size).abs())
}

fn makes_good_cards(pair: Pair, call: Pair) -> Bool {
  repeats_call = [pair.first, pair.second].any(used => used == call.first or used == call.second)
  pair.first != pair.second and not are_plurals(pair) and not repeats_call
}

// The most tempting go first. The big band's have the right letters in the wrong place, or failing
// that, a wrong letter in the right place.
fn tempting_misses(call: Call, book: Songbook, edit rng: Rng) -> List<Pair> {
  match call.band {
    :village => most_tempting(shortlist(near_misses(call, book), call.pair, edit rng))
    :big => Slip.all.flat_map(slip => shortlist(misses_by(slip, call, book), call.pair, edit rng))
  }
}
