// Draws the big band's calls from the whole songbook. A random walk proposes pairs, and `is_fit`
// decides which of them will do.
import random { Rng }
import ../call { Call, counts }
import ../recipe { Recipe, copies_in, fits, is_simplest, letters_lost, words_change_alike }
import ../songbook { Songbook }
import ../step { Move, Step }
import ../word { Letter, Pair, Word, alphabet, share_a_word }
import ./hand { can_fill_hand, hand_for }
import ./rounds { call_count, hand_seed, opening }

// What a call's simplest recipes are like.
type Shape = replacement | drop | two_steps

// The opening call is a drop too.
const shapes_by_round: List<Shape> = [
  :drop, :replacement, :drop, :two_steps, :two_steps, :two_steps,
]

pub fn draw(seed: Int, book: Songbook) -> List<Pair> {
  claim result.size == call_count and result[0] == opening(:big).call
  claim every at in 1..result.size { is_good_call(result[at], at, book, seed) }
  claim every later in 0..result.size {
    every earlier in 0..later { not share_a_word(result[earlier], result[later]) }
  }

  var rng = random.new(seed), firsts = List<Word>()
  for listed in book.words {
    if has_good_size(listed) { firsts.push(listed) }
  }

  rng.shuffle(edit firsts)
  var drawn: List<Pair> = [opening(:big).call]
  for first in firsts {
    second = wander(first, shapes_by_round[drawn.size], book, edit rng) else continue
    pair = Pair { first, second }
    if drawn.any(earlier => share_a_word(earlier, pair)) { continue }
    if is_fit(pair, drawn.size, book, seed) { drawn.push(pair) }
    if drawn.size == call_count { return drawn }
  }

  panic("the songbook is too small for the big band")
}

fn has_good_size(letters: [Letter]) -> Bool { 3 <= letters.size <= 6 }

// Two steps go by way of a listed word, as in a word ladder.
fn wander(from: Word, shape: Shape, book: Songbook, edit rng: Rng) -> Word? {
  match shape {
    :replacement => neighbor(from, step.replacements(alphabet, from), book, edit rng)
    :drop => neighbor(from, step.drops(from), book, edit rng)
    :two_steps => {
      between = try neighbor(from, every_move(from), book, edit rng)
      neighbor(between, every_move(between), book, edit rng)
    }
  }
}

fn every_move(from: [Letter]) -> List<Move> {
  [Move.reverse]
    + step.swaps(from.size)
    + step.insertions(alphabet, from.size)
    + step.drops(from)
    + step.replacements(alphabet, from)
}

fn neighbor(from: [Letter], moves: [Move], book: Songbook, edit rng: Rng) -> Word? {
  rng.choice(moves.map(move => move.apply(from)).filter(made => book.words.has(made)))
}

// Whether the pair can be the call at this position, in the evening that has this seed.
fn is_fit(pair: Pair, at: Size, book: Songbook, seed: Int) -> Bool {
  proved require 1 <= at < call_count
  claim if result { is_good_call(pair, at, book, seed) }

  if not (book.lists(pair) and has_good_size(pair.first) and has_good_size(pair.second)) {
    return false
  }

  lost = letters_lost(pair)
  if lost.is_empty() { return false }
  prove lost.has(lost[0]) and loses_a_letter(pair)
  if pair.first == pair.second + ['S'] { return false }
  call = Call(pair, :big)
  plainest = call.recipes.first() else return false
  prove call.recipes.has(plainest) and is_simplest(plainest, pair, :big)
  suits(plainest, shapes_by_round[at])
    and can_fill_hand(call, book, hand_seed(seed, call_count - at))
}

table suits(recipe: [Step], shape: Shape) -> Bool {
  [:replace(_, _)] | :replacement => true
  [:drop(_, _)]    | :drop        => true
  [_, _]           | :two_steps   => true
  _                | _            => false
}

pub spec fn is_good_call(pair: Pair, at: Int, book: Songbook, seed: Int) -> Bool {
  Pair { first, second } = pair
  book.lists(pair)
    and 3 <= first.size <= 6
    and 3 <= second.size <= 6
    and loses_a_letter(pair)
    and first != second + ['S']
    and (any recipe: Recipe {
      is_simplest(recipe, pair, :big) and match at {
        1 => recipe is [:replace(_, _)]
        2 => recipe is [:drop(_, _)]
        else => recipe.size == 2
      }
    })
    and hand_for(Call(pair, :big), book, hand_seed(seed, call_count - at)).cards.size == 12
}

spec fn loses_a_letter(pair: Pair) -> Bool {
  any lost: Letter { copies_in(lost, pair.second) < copies_in(lost, pair.first) }
}

pub proof fn an_unchanged_word_never_answers(call: Pair, same: Word, book: Songbook) {
  require loses_a_letter(call)
  claim not counts(Pair { first: same, second: same }, call, :big, book)

  prove every steps: Recipe {
    every lost: Letter {
      not (fits(steps, call)
        and fits(steps, Pair { first: same, second: same })
        and copies_in(lost, call.second) < copies_in(lost, call.first))
    }
  } by {
    words_change_alike(steps, call.first, same, lost)
  }
}
