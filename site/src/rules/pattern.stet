// What a recipe does to every word of one size. A call can have thousands of simplest recipes, but
// they come to far fewer patterns, so it's those that are tried on the whole songbook.
import ./recipe { Recipe, outcome }
import ./step { Move, Step }
import ./word { Letter, Word }

// Where each letter of the second word comes from.
pub type Source = kept(at: Size) | added(Letter)
pub type Pattern = List<Source>

// A spec has to have an answer for a letter that the word lacks, where `fill` would panic.
pub spec fn filled(pattern: [Source], letters: [Letter]) -> Word {
  pattern.map(source => match source {
    :kept(at) => letters.get(at) else 'A'
    :added(letter) => letter
  })
}

pub fn fill(pattern: [Source], letters: [Letter]) -> Word {
  claim result == filled(pattern, letters)

  pattern.map(source => match source {
    :kept(at) => letters[at]
    :added(letter) => letter
  })
}

// Whether the patterns make just what the recipes do, of any word of this size.
pub spec fn stand_for(patterns: [Pattern], recipes: [Recipe], size: Int) -> Bool {
  every letters: Word {
    every made: Word {
      if letters.size == size {
        (any pattern in patterns { filled(pattern, letters) == made })
          == any recipe in recipes { outcome(recipe, letters) == made }
      }
    }
  }
}

pub fn patterns_of(recipes: [Recipe], size: Size) -> List<Pattern> {
  claim stand_for(result, recipes, size)

  unchanged = List.filled_by(size, at => Source.kept(at))
  prove every letters: Word {
    if letters.size == size { identical(filled(unchanged, letters), letters) }
  }

  var found = List<Pattern>()
  for recipe in recipes {
    pattern = pattern_after(recipe, unchanged) else continue
    if not found.has(pattern) { found.push(pattern) }
  }

  found
}

// This is none if one of the steps can't be taken.
fn pattern_after(steps: [Step], before: [Source]) -> Pattern? {
  claim every letters: Word {
    match result {
      some(after) => outcome(steps, filled(before, letters)) == filled(after, letters)
      none => outcome(steps, filled(before, letters)) is none
    }
  }

  first = steps.first() else return before
  pattern_after(steps[1..], moved(before, try first.move_for(before.size)))
}

fn moved(before: [Source], move: Move) -> Pattern {
  var after: Pattern = before
  match move {
    :insert(letter, at) => after.insert(at, :added(letter))
    :swap(left, right) => after.swap(left, right)
    :reverse => after.reverse()
  }

  after
}
