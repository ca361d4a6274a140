// A call's dull answer is just the call without its final Ss. It may count, but it takes no
// thought.
import ../word { Letter, Pair }

// Takes off the Ss that both words end in, so that TIMERS → TIGERS is TIMER → TIGER.
pub fn dull_answer(pair: Pair) -> Pair {
  claim not are_plurals(result)
  claim result.first.size <= pair.first.size
  spec ending = List.filled(pair.first.size - result.first.size, Letter('S'))
  claim pair.first == result.first + ending and pair.second == result.second + ending

  var dull = pair
  while are_plurals(dull) {
    _ = dull.first.pop()
    _ = dull.second.pop()
  }

  dull
}

pub fn are_plurals(pair: Pair) -> Bool { pair.first.last() == 'S' and pair.second.last() == 'S' }
