// A quick test of whether a string could be a few steps from a word. The big band has hundreds of
// moves to try at each step, and this spares the search from following most of them.
import ./recipe { outcome }
import ./step { Move, Step }
import ./word { Letter }

pub fn is_within_reach(from: [Letter], to: [Letter], length: Size) -> Bool {
  if length == 1 { look_one_step_apart(from, to) } else { gap(from, to) <= length }
}

// The test never rules out a string that a recipe does lead from.
pub proof fn recipes_stay_within_reach(steps: [Step], from: [Letter], to: [Letter]) {
  require outcome(steps, from) == to
  claim is_within_reach(from, to, steps.size)

  gap_needs_as_many_steps(steps, from, to)
  if steps.size == 1 and steps[0].move_for(from.size) is some(move) {
    a_move_looks_like_one_step(move, from)
  }
}

// A step takes away at most one letter that isn't wanted, and brings in at most one that is.
fn gap(from: [Letter], to: [Letter]) -> Int {
  max(from.size, to.size) - from.count(letter => to.has(letter))
}

proof fn gap_needs_as_many_steps(steps: [Step], from: [Letter], to: [Letter]) {
  require outcome(steps, from) == to
  claim gap(from, to) <= steps.size

  if steps.size > 0 and steps[0].move_for(from.size) is some(move) {
    gap_needs_as_many_steps(steps[1..], move.apply(from), to)
  }
}

fn look_one_step_apart(from: [Letter], to: [Letter]) -> Bool {
  if from.size != to.size { return is_inside(from, to) or is_inside(to, from) }
  not differ_in_three_places(from, to) or (from.first() == to.last() and from.reversed() == to)
}

fn differ_in_three_places(one: [Letter], other: [Letter]) -> Bool {
  require one.size == other.size
  claim if result {
    every left: Int {
      every right: Int {
        any at in 0..one.size { at != left and at != right and one[at] != other[at] }
      }
    }
  }

  var differences = 0
  for at, letter in one {
    invariant if differences >= 1 {
      any i in 0..at { one[i] != other[i] }
    }

    if letter != other[at] { differences += 1 }
    if differences == 3 { return true }
  }

  false
}

// Whether the longer word is the shorter with one letter put in.
fn is_inside(shorter: [Letter], longer: [Letter]) -> Bool {
  if shorter.size + 1 != longer.size { return false }
  for at, letter in shorter {
    if letter != longer[at] { return shorter[at..] == longer[at + 1..] }
  }

  true
}

proof fn a_move_looks_like_one_step(move: Move, from: [Letter]) {
  require move.suits(from)
  claim look_one_step_apart(from, move.apply(from))
}
