// What a recipe does to every word of one size. A call can have thousands of simplest recipes, but
// they come to far fewer patterns, so it's those that are tried on the whole songbook.
import ./recipe { Recipe, outcome }
import ./step { Move, Step }
import ./word { Letter, Word }

// Where a letter of the second word comes from.
pub type Source = kept(at: Size) | added(Letter)

// A drop or a replacement names its letter, which has to be the one that it finds.
pub data Need { source: Source, letter: Letter }

pub data Pattern { sources: List<Source>, needs: List<Need> = [] }

// A spec has to have an answer for a letter that the word lacks, where `fill` would panic.
spec fn letter_from(source: Source, letters: [Letter]) -> Letter {
  match source {
    :kept(at) => letters.get(at) else 'A'
    :added(letter) => letter
  }
}

pub spec fn filled(pattern: Pattern, letters: [Letter]) -> Word? {
  if not pattern.needs.all(need => letter_from(need.source, letters) == need.letter) { return none }
  pattern.sources.map(source => letter_from(source, letters))
}

// This is none if the word doesn't meet the pattern's needs.
pub fn fill(pattern: Pattern, letters: [Letter]) -> Word? {
  claim result == filled(pattern, letters)

  if not pattern.needs.all(need => need.source.letter(letters) == need.letter) { return none }
  pattern.sources.map(source => source.letter(letters))
}

fn Source.letter(self, letters: [Letter]) -> Letter {
  match self {
    :kept(at) => letters[at]
    :added(letter) => letter
  }
}

// Whether the patterns make just what the recipes do, of any word of this size.
pub spec fn stand_for(patterns: [Pattern], recipes: [Recipe], size: Int) -> Bool {
  every letters: Word {
    every made: Word {
      if letters.size == size {
        (any pattern in patterns { filled(pattern, letters) == made })
          == any recipe in recipes { outcome(recipe, letters) == made }
      }
    }
  }
}

pub fn patterns_of(recipes: [Recipe], size: Size) -> List<Pattern> {
  claim stand_for(result, recipes, size)

  unchanged = Pattern { sources: List.filled_by(size, at => Source.kept(at)) }
  prove every letters: Word {
    if letters.size == size { identical(filled(unchanged, letters), some(letters)) }
  }

  var found = List<Pattern>()
  for recipe in recipes {
    pattern = pattern_after(recipe, unchanged) else continue
    if not found.has(pattern) { found.push(pattern) }
  }

  found
}

// This is none if one of the steps names a place that isn't there.
fn pattern_after(steps: [Step], before: Pattern) -> Pattern? {
  claim every letters: Word {
    made = if filled(before, letters) is some(start) { outcome(steps, start) } else { none }
    match result {
      some(after) => made == filled(after, letters)
      none => made is none
    }
  }

  first = steps.first() else return before
  pattern_after(steps[1..], moved(before, try first.move_for(before.sources.size)))
}

fn moved(before: Pattern, move: Move) -> Pattern {
  var after = before
  match move {
    :insert(letter, at) => after.sources.insert(at, :added(letter))
    :swap(left, right) => after.sources.swap(left, right)
    :reverse => after.sources.reverse()
    :drop(letter, at) => after.needs.push(Need { source: after.sources.remove(at), letter })
    :replace(change, at) => {
      after.needs.push(Need { source: after.sources[at], letter: change.from })
      after.sources[at] = :added(change.to)
    }
  }

  after
}
