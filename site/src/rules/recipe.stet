// Recipes, and the search for the simplest ones that fit a pair of words.
import ./band { Band, knows_all }
import ./reach { is_within_reach, recipes_stay_within_reach }
import ./step { Move, Step }
import ./word { Letter, Pair, Word, alphabet }

pub const longest_recipe = 3

pub type Recipe = List<Step>

// What the steps turn a word into. This is none if one of them can't be taken.
pub spec fn outcome(steps: [Step], letters: [Letter]) -> Word? {
  first = steps.first() else return letters
  outcome(steps[1..], try first.apply(letters))
}

pub spec fn fits(steps: [Step], pair: Pair) -> Bool { outcome(steps, pair.first) == pair.second }

pub fn follow(steps: [Step], letters: [Letter]) -> Word? {
  claim result == outcome(steps, letters)

  first = steps.first() else return letters
  follow(steps[1..], try first.apply(letters))
}

// One step of a recipe, as it was taken in one word.
pub data Stage { before: Word, move: Move, after: Word }

spec fn shows(stage: Stage, taken: Step) -> Bool {
  taken.move_for(stage.before.size) == stage.move and taken.apply(stage.before) == stage.after
}

// Shows the working, for steps that can all be taken.
pub fn stages(steps: [Step], letters: [Letter]) -> List<Stage> {
  // There's a stage for each step, and it takes that step.
  claim result.size == steps.size and every at, stage in result { shows(stage, steps[at]) }

  // It starts from the word, each stage goes on from the last, and it ends where the recipe does.
  claim every at, stage in result {
    stage.before == if at == 0 { letters } else { result[at - 1].after }
  }

  claim if result.last() is some(stage) { outcome(steps, letters) == stage.after }

  var taken = List<Stage>(), before: Word = letters
  for done, next in steps {
    invariant taken.size == done
      and before == if done == 0 { letters } else { taken[done - 1].after }
    invariant outcome(steps, letters) == outcome(steps[done..], before)

    move = next.move_for(before.size) else panic("this recipe doesn't suit the word")
    after = move.apply(before)
    taken.push(Stage { before, move, after })
    before = after
  }

  taken
}

// The rule that the search has to agree with: a recipe is among the simplest if it's short, it has
// only the band's steps, it fits, and nothing with fewer of those steps fits.
pub spec fn is_simplest(recipe: Recipe, pair: Pair, band: Band) -> Bool {
  recipe.size <= longest_recipe
    and knows_all(band, recipe)
    and fits(recipe, pair)
    and every shorter in 0..recipe.size { not has_recipe_of(shorter, pair, band) }
}

spec fn has_recipe_of(length: Int, pair: Pair, band: Band) -> Bool {
  any recipe: Recipe {
    recipe.size == length and knows_all(band, recipe) and fits(recipe, pair)
  }
}

pub fn simplest_recipes(pair: Pair, band: Band) -> List<Recipe> {
  claim every recipe: Recipe { result.has(recipe) == is_simplest(recipe, pair, band) }

  for length in 0..=longest_recipe {
    // The shorter lengths have all come up empty, so whatever is found now is simplest.
    invariant every shorter in 0..length { not has_recipe_of(shorter, pair, band) }

    found = recipes_between(pair.first, pair.second, length, band)
    if not found.is_empty() {
      prove found.has(found[0]) and has_recipe_of(length, pair, band)
      return found
    }
  }

  []
}

// Every recipe of the band's, of exactly this length, that turns one word into the other.
fn recipes_between(from: [Letter], to: [Letter], length: Size, band: Band) -> List<Recipe> {
  claim every recipe: Recipe {
    result.has(recipe) == (recipe.size == length and leads_to(recipe, from, to, band))
  }

  if length == 0 {
    return if from == to { [[]] } else { [] }
  }

  if not is_within_reach(from, to, length) {
    prove every recipe: Recipe { recipe.size != length or outcome(recipe, from) != to } by {
      if outcome(recipe, from) == to { recipes_stay_within_reach(recipe, from, to) }
    }

    return []
  }

  var found = List<Recipe>()
  moves = moves_toward(from, to, length, band)
  for tried, move in moves {
    invariant every recipe: Recipe {
      found.has(recipe)
        == (recipe.size == length
          and leads_to(recipe, from, to, band)
          and opens_with(recipe, moves[..tried], from.size))
    }

    endings = recipes_between(move.apply(from), to, length - 1, band)
    if not endings.is_empty() { found.append(with_openings(move.readings(from), endings)) }
  }

  prove every recipe: Recipe {
    if recipe.size == length and leads_to(recipe, from, to, band) {
      opens_with(recipe, moves, from.size)
    }
  } by {
    opens_well(recipe, from, to, band)
  }

  found
}

spec fn leads_to(steps: [Step], from: [Letter], to: [Letter], band: Band) -> Bool {
  knows_all(band, steps) and outcome(steps, from) == to
}

spec fn opens_with(recipe: Recipe, moves: [Move], size: Size) -> Bool {
  recipe.size > 0 and recipe[0].move_for(size) is some(move) and moves.has(move)
}

// Each of the opening steps, followed by each of the endings.
fn with_openings(openings: [Step], endings: [Recipe]) -> List<Recipe> {
  claim every recipe: Recipe {
    result.has(recipe) == (recipe.size > 0 and openings.has(recipe[0]) and endings.has(recipe[1..]))
  }

  openings.flat_map(opening => endings.map(ending => [opening] + ending))
}

// The moves that are worth trying, with this many steps to go.
fn moves_toward(from: [Letter], to: [Letter], length: Size, band: Band) -> List<Move> {
  claim every move: Move {
    result.has(move) == is_worth_trying(move, from, to, length, band)
  }

  // A letter that the word already has enough of is no use, unless a later step can take one away.
  letters = if band == :big and length > 1 { alphabet } else { missing_letters(from, to) }
  moves = [Move.reverse] + step.swaps(from.size) + step.insertions(letters, from.size)
  if band == :village { moves } else { moves + step.drops(from) + step.replacements(letters, from) }
}

// The letters that `to` has more of than `from` does, with no repeats.
fn missing_letters(from: [Letter], to: [Letter]) -> List<Letter> {
  claim every letter: Letter {
    result.has(letter) == (copies_of(letter, from) < copies_of(letter, to))
  }

  var missing = List<Letter>()
  for letter in to {
    if not missing.has(letter) and copies_of(letter, from) < copies_of(letter, to) {
      missing.push(letter)
    }
  }

  missing
}

// The letters that a pair's second word has fewer of than its first.
pub fn letters_lost(pair: Pair) -> List<Letter> { missing_letters(pair.second, pair.first) }

spec fn is_worth_trying(move: Move, from: [Letter], to: [Letter], length: Int, band: Band) -> Bool {
  move.suits(from) and match move {
    :insert(letter, _) =>
      (band == :big and length > 1) or copies_of(letter, from) < copies_of(letter, to)
    :swap(_, _) | :reverse => true
    :drop(_, _) => band == :big
    :replace(change, _) =>
      band == :big and (length > 1 or copies_of(change.to, from) < copies_of(change.to, to))
  }
}

fn copies_of(letter: Letter, letters: [Letter]) -> Size { letters.count(other => other == letter) }

// A recipe that fits never opens with a move that the search leaves out.
proof fn opens_well(recipe: Recipe, from: [Letter], to: [Letter], band: Band) {
  require recipe.size > 0, leads_to(recipe, from, to, band)
  claim recipe[0].move_for(from.size) is some(move)
    and is_worth_trying(move, from, to, recipe.size, band)

  if band == :village
      and recipe[0].move_for(from.size) is some(move)
      and move is :insert(letter, _) {
    no_letter_is_lost(recipe[1..], move.apply(from), to, letter)
  }
}

// No recipe of the village band's takes a letter away.
pub proof fn no_letter_is_lost(steps: [Step], from: [Letter], to: [Letter], letter: Letter) {
  require knows_all(:village, steps), outcome(steps, from) == to
  claim copies_of(letter, from) <= copies_of(letter, to)

  if steps.size > 0 and steps[0].apply(from) is some(next) {
    no_letter_is_lost(steps[1..], next, to, letter)
  }
}

// This is `copies_of` for a proof's strings, which may be of any size.
pub spec fn copies_in(letter: Letter, letters: [Letter]) -> Int {
  letters.count(other => other == letter)
}

// A step names each letter that it adds or takes away, so every word gains and loses the same ones.
pub proof fn words_change_alike(steps: [Step], one: [Letter], other: [Letter], letter: Letter) {
  claim if outcome(steps, one) is some(made) and outcome(steps, other) is some(also_made) {
    copies_in(letter, made) - copies_in(letter, one)
      == copies_in(letter, also_made) - copies_in(letter, other)
  }

  if steps.size > 0
      and steps[0].apply(one) is some(next)
      and steps[0].apply(other) is some(also_next) {
    words_change_alike(steps[1..], next, also_next, letter)
  }
}
