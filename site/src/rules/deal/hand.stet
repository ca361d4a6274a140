// Deals the word cards that the player gets for a call.
import random
import ../call { Call, counts }
import ../evening { are_different }
import ../songbook { Songbook }
import ../word { Pair, Word, share_a_word }
import ./deck { Deck, deck_for, makes_good_cards }
import ./dull { dull_answer }
import ./rounds { opening }

const answers_dealt = 2
const near_misses_dealt = 4
const hand_size = 2 * (answers_dealt + near_misses_dealt)

// The cards hide some answers among pairs that look as if they might be. `solution` is the one that
// a hint points to.
pub data Hand { cards: List<Word>, solution: Pair }

pub fn hand_for(call: Call, book: Songbook, seed: Int) -> Hand {
  // A hint never points to a pair that's refused, or that can't be made from the cards. The opening
  // call's is chosen by hand, and a test checks that it counts.
  spec is_opening = call.pair == opening(call.band).call
  claim is_opening or counts(result.solution, call.pair, call.band, book)
  claim result.cards.has(result.solution.first) and result.cards.has(result.solution.second)

  // A word that's left as it was can count, but a card can't be picked twice.
  claim is_opening or result.solution.first != result.solution.second

  // A hand of twelve cards hides a second answer too.
  claim is_opening or result.cards.size != 12 or any other: Pair {
    other != result.solution
      and other.first != other.second
      and result.cards.has(other.first)
      and result.cards.has(other.second)
      and counts(other, call.pair, call.band, book)
  }

  // The dull answer is among the cards only if two others can't be dealt.
  spec dull = dull_answer(call.pair)
  claim if result.cards.size == 12
      and result.cards.has(dull.first)
      and result.cards.has(dull.second)
      and counts(dull, call.pair, call.band, book) {
    not has_two_answers_without(dull.first, call, book)
      and not has_two_answers_without(dull.second, call, book)
  }

  var rng = random.new(seed)
  deck = deck_for(call, book, edit rng)
  var hand = best_hand(deck)
  rng.shuffle(edit hand.cards)
  prove is_opening or every answer in deck.answers { can_be_dealt(answer, call, book) }
  proof no_two_answers_without(dull.first, deck.answers, call, book)
  proof no_two_answers_without(dull.second, deck.answers, call, book)
  hand
}

// Whether the call has enough answers and misses for all of its cards.
pub fn can_fill_hand(call: Call, book: Songbook, seed: Int) -> Bool {
  call.answers(book).count(answer => makes_good_cards(answer, call.pair)) >= answers_dealt
    and hand_for(call, book, seed).cards.size == hand_size
}

// The usual hand, unless that has the dull answer and another can do without one of its words.
fn best_hand(deck: Deck) -> Hand {
  claim deck.answers.has(result.solution) and result.holds(result.solution)
  claim result.cards.size != 12 or result.hides_another_of(deck.answers)
  claim if result.cards.size == 12 and deck.dull is some(dull) and result.holds(dull) {
    all_but_one_use(dull.first, deck.answers) and all_but_one_use(dull.second, deck.answers)
  }

  usual = lay_out(pairs_apart(deck.answers, answers_dealt, taken: []), deck.misses, spares: [])

  // No player sees a hand that's short of cards, since the big band's draw passes over its call. If
  // such a hand were filled, that call would be drawn, and saved seeds would get different calls.
  if usual.cards.size < hand_size { return usual }
  dull = deck.dull else return usual
  if not usual.holds(dull) { return usual }
  hand_without(dull.first, deck) else hand_without(dull.second, deck) else usual
}

// A hand with no card for one word. This is none if that leaves fewer than two answers.
fn hand_without(left_out: Word, deck: Deck) -> Hand? {
  claim if result is some(hand) {
    hand.is_dealt_from(deck.answers) and not hand.cards.has(left_out)
  }

  claim if result is none { all_but_one_use(left_out, deck.answers) }

  answers = deck.answers.filter(pair => not pair.has(left_out))
  misses = deck.misses.filter(pair => not pair.has(left_out))
  solution = try answers.first()
  another = try answers.first_where(pair => pair != solution)

  // There's less to choose from, so here two pairs may share a card.
  lay_out([solution, another], misses, spares: misses + answers)
}

// Deals the answers, and then some misses that have cards of their own. The spares fill any gap.
fn lay_out(answers: [Pair], misses: [Pair], spares: [Pair]) -> Hand {
  solution = answers.first() else panic("a call that was dealt has no answer")
  var cards = List<Word>()
  add_cards(edit cards, answers)
  add_cards(edit cards, pairs_apart(misses, near_misses_dealt, taken: answers))
  add_cards(edit cards, spares)
  Hand { cards, solution }
}

// The first `count` pairs that share no word with one another, or with those that are taken.
fn pairs_apart(pairs: [Pair], count: Size, taken: [Pair]) -> List<Pair> {
  claim result.size <= count and every pair in result { pairs.has(pair) }
  claim if taken.is_empty() and count > 0 { result.first() == pairs.first() }
  claim are_different(result)

  var chosen = List<Pair>()
  for pair in pairs {
    if chosen.size == count { break }
    if is_apart(pair, taken) and is_apart(pair, chosen) { chosen.push(pair) }
  }

  chosen
}

fn is_apart(pair: Pair, others: [Pair]) -> Bool {
  not others.any(other => share_a_word(other, pair))
}

// Adds the pairs' words that aren't cards yet, until the hand is full.
fn add_cards(edit cards: List<Word>, pairs: [Pair]) {
  claim (old cards).is_prefix_of(cards) and are_from(cards, old cards, pairs)
  claim cards.size <= (old cards).size + 2 * pairs.size
  claim if (old cards).size + 2 * pairs.size <= hand_size {
    every pair in pairs { cards.has(pair.first) and cards.has(pair.second) }
  }

  for pair in pairs {
    if cards.size < hand_size and not cards.has(pair.first) { cards.push(pair.first) }
    if cards.size < hand_size and not cards.has(pair.second) { cards.push(pair.second) }
  }
}

fn Hand.holds(self, pair: Pair) -> Bool { @cards.has(pair.first) and @cards.has(pair.second) }

spec fn has_two_answers_without(left_out: Word, call: Call, book: Songbook) -> Bool {
  any one: Pair {
    can_be_dealt(one, call, book) and not one.has(left_out) and any other: Pair {
      other != one and can_be_dealt(other, call, book) and not other.has(left_out)
    }
  }
}

spec fn can_be_dealt(answer: Pair, call: Call, book: Songbook) -> Bool {
  counts(answer, call.pair, call.band, book) and makes_good_cards(answer, call.pair)
}

spec fn Hand.is_dealt_from(self, answers: [Pair]) -> Bool {
  answers.has(@solution)
    and @cards.has(@solution.first)
    and @cards.has(@solution.second)
    and @hides_another_of(answers)
}

spec fn Hand.hides_another_of(self, answers: [Pair]) -> Bool {
  any other in answers {
    other != @solution and @cards.has(other.first) and @cards.has(other.second)
  }
}

spec fn are_from(cards: [Word], earlier: [Word], pairs: [Pair]) -> Bool {
  every card in cards {
    earlier.has(card) or any pair in pairs { pair.has(card) }
  }
}

spec fn all_but_one_use(used: Word, pairs: [Pair]) -> Bool {
  every one in pairs {
    every other in pairs { one == other or one.has(used) or other.has(used) }
  }
}

proof fn no_two_answers_without(left_out: Word, answers: [Pair], call: Call, book: Songbook) {
  require every answer: Pair {
    if can_be_dealt(answer, call, book) { answers.has(answer) }
  }

  claim if all_but_one_use(left_out, answers) { not has_two_answers_without(left_out, call, book) }
}
