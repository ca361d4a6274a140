// The misses among the big band's cards. Each is what a call's recipe does with one slip in it: a
// step in the wrong place, or with the wrong letter.
import ../call { Call }
import ../pattern { fill, patterns_of }
import ../recipe { Recipe }
import ../songbook { Songbook }
import ../step { Change, Place, Step }
import ../word { Pair, alphabet, longest_word }

pub type Slip = wrong_place | wrong_letter

const places: List<Place> = [1, 2, 3, 4, 5, 6, -1, -2, -3]

// The listed pairs that such a slip makes, and that don't count.
pub fn misses_by(slip: Slip, call: Call, book: Songbook) -> List<Pair> {
  plainest = call.recipes.first() else return []
  var slipped = List<Recipe>()
  for at, step in plainest {
    others = if slip == :wrong_place { in_any_place(step) } else { with_any_letter(step) }
    slipped.append(others.map(other => plainest[..at] + [other] + plainest[at + 1..]))
  }

  patterns_by_size = List.filled_by(longest_word + 1, size => patterns_of(slipped, size))
  var misses = List<Pair>()
  for first in book.words {
    for pattern in patterns_by_size[first.size] {
      second = fill(pattern, first) else continue
      if book.words.has(second) and not call.outcomes(first).has(second) {
        misses.push(Pair { first, second })
      }
    }
  }

  misses
}

// Every big-band call has a step that names a letter, so its swaps and reversals are left alone.
fn in_any_place(step: Step) -> List<Step> {
  match step {
    :insert(letter, _) => places.map(place => Step.insert(letter, place))
    :drop(letter, _) => places.map(place => Step.drop(letter, place))
    :replace(change, _) => places.map(place => Step.replace(change, place))
    :swap(_) | :reverse => []
  }
}

fn with_any_letter(step: Step) -> List<Step> {
  match step {
    :insert(_, place) => alphabet.map(letter => Step.insert(letter, place))
    :drop(_, place) => alphabet.map(letter => Step.drop(letter, place))
    :replace(change, place) => alphabet
      .filter(letter => letter != change.from and letter != change.to)
      .flat_map(letter => [
        Step.replace(Change { ..change, from: letter }, place),
        Step.replace(Change { ..change, to: letter }, place),
      ])
    :swap(_) | :reverse => []
  }
}
