// A call is the pair that opens an exchange. This says what counts as an answer to it.
import ./band { Band }
import ./pattern { Pattern, fill, patterns_of, stand_for }
import ./recipe { Recipe, fits, follow, is_simplest, outcome }
import ./songbook { Songbook }
import ./word { Letter, Pair, Word, longest_word }
import ./working { hidden_count, strings_hidden }

pub type Call {
  pub readonly pair: Pair,
  pub readonly band: Band,
  pub readonly recipes: List<Recipe>,
}
  claim every recipe: Recipe { @recipes.has(recipe) == is_simplest(recipe, @pair, @band) }
  claim ranked_recipes(@pair, @band) returns _ and ranked_recipes(@pair, @band) == @recipes

pub fn Call.new(pair: Pair, band: Band) -> Call {
  claim result.pair == pair and result.band == band

  Call { pair, band, recipes: ranked_recipes(pair, band) }
}

// A tie for the recipe to reveal goes to the first, so the plainest to say go first.
fn ranked_recipes(pair: Pair, band: Band) -> List<Recipe> {
  recipe.simplest_recipes(pair, band).sorted_by(steps => steps.sum(step => step.counting()))
}

// The brief's rule. An answer counts if it's another pair, both of its words are listed, and any of
// the call's simplest recipes turns its first word exactly into its second.
pub spec fn counts(answer: Pair, call: Pair, band: Band, book: Songbook) -> Bool {
  answer != call
    and book.words.has(answer.first)
    and book.words.has(answer.second)
    and any recipe: Recipe { is_simplest(recipe, call, band) and fits(recipe, answer) }
}

// A call that was understood, and the recipe that the two pairs share.
pub type Exchange {
  pub readonly call: Pair,
  pub readonly answer: Pair,
  pub readonly recipe: Recipe,
  pub readonly band: Band,
}
  claim @answer != @call and is_simplest(@recipe, @call, @band) and fits(@recipe, @answer)
  claim ranked_recipes(@call, @band) returns _

// Whether the exchange has the one recipe that's to be revealed, with this songbook.
pub spec fn Exchange.has_clearest_recipe(self, book: Songbook) -> Bool {
  is_clearest(@recipe, ranked_recipes(@call, @band), @call, @answer, book)
}

// Of the ranked recipes that fit the answer, none hides fewer strings, and the earlier ones hide
// more.
spec fn is_clearest(
  recipe: Recipe,
  ranked: [Recipe],
  call: Pair,
  answer: Pair,
  book: Songbook,
) -> Bool {
  hidden = strings_hidden(recipe, call, answer, book)
  any rank in 0..ranked.size {
    ranked[rank] == recipe and every at, other in ranked {
      if fits(other, answer) {
        strings_hidden(other, call, answer, book) >= if at < rank { hidden + 1 } else { hidden }
      }
    }
  }
}

pub type Miss = echo | unlisted(Word) | different_change

pub fn Call.judge(self, answer: Pair, book: Songbook) -> Exchange {
  claim succeeds == counts(answer, @pair, @band, book)
  claim if succeeds {
    result.call == @pair and result.answer == answer and result.band == @band
  }

  claim if succeeds { result.has_clearest_recipe(book) }

  // The reason that's given for a miss is true.
  claim (fails :echo) == (answer == @pair)
  claim if fails :unlisted(stranger) {
    not book.words.has(stranger) and (stranger == answer.first or stranger == answer.second)
  }

  claim if fails :different_change {
    book.words.has(answer.first) and book.words.has(answer.second)
  }

  if answer == @pair { fail Miss.echo }
  if not book.words.has(answer.first) { fail Miss.unlisted(answer.first) }
  if not book.words.has(answer.second) { fail Miss.unlisted(answer.second) }
  recipe = @recipe_for(answer, book) else fail Miss.different_change
  Exchange { call: @pair, answer, recipe, band: @band }
}

// Dots teach less than words, so this chooses the recipe whose working hides the fewest strings.
fn Call.recipe_for(self, answer: Pair, book: Songbook) -> Recipe? {
  claim if result is some(found) {
    @recipes.has(found)
      and fits(found, answer)
      and is_clearest(found, @recipes, @pair, answer, book)
  }

  claim if result is none {
    every recipe in @recipes { not fits(recipe, answer) }
  }

  @recipes
    .filter(recipe => follow(recipe, answer.first) == answer.second)
    .min_by(recipe => hidden_count(recipe, @pair, answer, book))
}

// The different things that the simplest recipes make of a word, whether or not they're words.
pub fn Call.outcomes(self, letters: [Letter]) -> Set<Word> {
  claim every made: Word {
    result.has(made) == any recipe in @recipes { outcome(recipe, letters) == made }
  }

  Set.of(@recipes.filter_map(recipe => follow(recipe, letters)))
}

// Every answer that counts.
pub fn Call.answers(self, book: Songbook) -> List<Pair> {
  claim every answer: Pair { result.has(answer) == counts(answer, @pair, @band, book) }

  patterns_by_size = List.filled_by(longest_word + 1, size => patterns_of(@recipes, size))
  var found = List<Pair>()
  for first in book.words {
    invariant every answer: Pair {
      found.has(answer) == (counts(answer, @pair, @band, book) and not _rest.has(answer.first))
    }

    found.append(@answers_from(first, patterns_by_size[first.size], book))
  }

  found
}

fn Call.answers_from(self, first: Word, patterns: [Pattern], book: Songbook) -> List<Pair> {
  proved require book.words.has(first), stand_for(patterns, @recipes, first.size)
  claim every answer: Pair {
    result.has(answer) == (answer.first == first and counts(answer, @pair, @band, book))
  }

  var found = List<Pair>()
  seconds = Set.of(patterns.filter_map(pattern => fill(pattern, first)))
  for second in seconds {
    invariant every answer: Pair {
      found.has(answer)
        == (answer.first == first
          and counts(answer, @pair, @band, book)
          and not _rest.has(answer.second))
    }

    answer = Pair { first, second }
    if book.words.has(second) and answer != @pair { found.push(answer) }
  }

  found
}
