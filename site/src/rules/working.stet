// A recipe's working, as its card shows it. The strings between the steps could spell anything, so
// those that aren't known to be fit for children are hidden behind dots.
import ./recipe { Stage, follow, outcome, stages }
import ./songbook { Songbook }
import ./step { Move, Step }
import ./word { Letter, Pair, Word }

// What can be seen of a string, with none for a dot. A hidden letter never reaches a view.
pub type Glimpse = List<Letter?>

pub data Line { before: Glimpse, move: Move, after: Glimpse }

// Each pair has a line for each step.
pub data Working { call: List<Line>, answer: List<Line> }

pub fn working_of(steps: [Step], call: Pair, answer: Pair, book: Songbook) -> Working {
  claim are_lines_of(result.call, stages(steps, call.first), call, answer, book)
  claim are_lines_of(result.answer, stages(steps, answer.first), call, answer, book)

  // No line shows three letters of anything but a listed word, or one of the exchange's own.
  claim every line in result.call + result.answer {
    is_harmless(line.before, call, answer, book) and is_harmless(line.after, call, answer, book)
  }

  Working {
    call: stages(steps, call.first).map(stage => line_of(stage, call, answer, book)),
    answer: stages(steps, answer.first).map(stage => line_of(stage, call, answer, book)),
  }
}

pub fn Working.has_dots(self) -> Bool {
  (@call + @answer).any(line => line.before.has(none) or line.after.has(none))
}

// How many strings the working hides. Each pair has one between each two steps.
pub fn hidden_count(steps: [Step], call: Pair, answer: Pair, book: Songbook) -> Int {
  claim result == strings_hidden(steps, call, answer, book)

  var count = 0
  for done in 1..steps.size {
    between = [follow(steps[..done], call.first), follow(steps[..done], answer.first)]
    count += between.count(
      reached => reached is some(letters) and is_hidden(letters, call, answer, book)
    )
  }

  count
}

fn line_of(stage: Stage, call: Pair, answer: Pair, book: Songbook) -> Line {
  claim is_line_of(result, stage, call, answer, book)
  claim is_harmless(result.before, call, answer, book)
    and is_harmless(result.after, call, answer, book)

  (kept_before, kept_after): (List<Int>, List<Int>) = match stage.move {
    :insert(_, at) => ([], [at])
    :swap(left, right) => ([left, right], [left, right])
    :reverse => ([0, stage.before.size - 1], [0, stage.after.size - 1])
    :drop(_, at) => ([at], [])
    :replace(_, at) => ([at], [at])
  }

  Line {
    before: glimpse(stage.before, is_hidden(stage.before, call, answer, book), kept_before),
    move: stage.move,
    after: glimpse(stage.after, is_hidden(stage.after, call, answer, book), kept_after),
  }
}

fn is_hidden(letters: Word, call: Pair, answer: Pair, book: Songbook) -> Bool {
  not (book.words.has(letters) or call.has(letters) or answer.has(letters))
}

// `kept` has the indexes of the letters that show even if the string is hidden.
fn glimpse(letters: [Letter], hides: Bool, kept: [Int]) -> Glimpse {
  List.filled_by(letters.size, at => if hides and not kept.has(at) { none } else { letters[at] })
}

spec fn may_be_spelled(letters: Word, call: Pair, answer: Pair, book: Songbook) -> Bool {
  book.words.has(letters) or [call.first, call.second, answer.first, answer.second].has(letters)
}

pub spec fn strings_hidden(steps: [Step], call: Pair, answer: Pair, book: Songbook) -> Int {
  range_list(1, steps.size).sum(
    done => [call.first, answer.first].count(
      first => outcome(steps[..done], first) is some(between)
        and not may_be_spelled(between, call, answer, book)
    )
  )
}

spec fn are_lines_of(
  lines: [Line],
  taken: [Stage],
  call: Pair,
  answer: Pair,
  book: Songbook,
) -> Bool {
  lines.size == taken.size
    and every at, line in lines { is_line_of(line, taken[at], call, answer, book) }
}

// Every letter is in its place, or is a dot. It shows just when its string may be spelled, or the
// line's step acts on it.
spec fn is_line_of(line: Line, stage: Stage, call: Pair, answer: Pair, book: Songbook) -> Bool {
  Stage { before, move, after } = stage
  line.move == move
    and line.before.size == before.size
    and line.after.size == after.size
    and every at, letter in before {
      shows = may_be_spelled(before, call, answer, book)
        or (move is not :insert(_, _) and acts_on(move, at, before.size))
      line.before[at] == if shows { some(letter) } else { none }
    }
    and every at, letter in after {
      shows = may_be_spelled(after, call, answer, book)
        or (move is not :drop(_, _) and acts_on(move, at, after.size))
      line.after[at] == if shows { some(letter) } else { none }
    }
}

spec fn acts_on(move: Move, index: Int, size: Int) -> Bool {
  match move {
    :reverse => index == 0 or index == size - 1
    :drop(_, at) => index == at
    else => move.touches(index)
  }
}

spec fn is_harmless(seen: Glimpse, call: Pair, answer: Pair, book: Songbook) -> Bool {
  seen.count(letter => letter is not none) <= 2 or any letters: Word {
    may_be_spelled(letters, call, answer, book) and seen == letters.map(letter => some(letter))
  }
}
