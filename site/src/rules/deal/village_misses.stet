// The misses among the village band's cards. Each has the right letters in the wrong order.
import ../call { Call }
import ../songbook { Songbook }
import ../word { Letter, Pair, Word }

// Listed pairs that gain just the letters that the call does, but that don't count.
pub fn near_misses(call: Call, book: Songbook) -> List<Pair> {
  var by_letters = Map<Word, List<Word>>()
  for listed in book.words { by_letters.get_or_insert(listed.sorted(), []).push(listed) }

  gained = letters_gained(call.pair)
  var misses = List<Pair>()
  for first in book.words {
    seconds = by_letters.get((first + copy gained).sorted()) else continue
    outcomes = call.outcomes(first)
    for second in seconds {
      if not outcomes.has(second) { misses.push(Pair { first, second }) }
    }
  }

  misses
}

// A miss is more tempting if it takes few steps. Only the first few are weighed, to save time.
pub fn most_tempting(misses: [Pair]) -> List<Pair> {
  misses[..min(misses.size, 30)].sorted_by(
    miss => Call(miss, :village).recipes.first()?.size else Int.max_value()
  )
}

fn letters_gained(pair: Pair) -> List<Letter> {
  var gained = copy pair.second
  for letter in pair.first {
    if gained.find(letter) is some(at) { _ = gained.remove(at) }
  }

  gained
}
