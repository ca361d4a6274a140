// How the saucer replies when the player leads.
import random
import ./band { Band }
import ./call { Call, Exchange, counts }
import ./recipe { Recipe, copies_in, is_simplest, letters_lost }
import ./songbook { Songbook }
import ./word { Letter, Pair, Word }

pub type Reply =
  | imitation(Exchange)
  | no_recipe         // No short recipe fits the call.
  | no_words(Recipe)  // This recipe fits, but no other listed pair follows it or any of its equals.

// `heard` has the words that have come up already, and the seed chooses among equally good replies.
pub fn reply_to(lead: Pair, band: Band, book: Songbook, heard: [Word], seed: Int) -> Reply {
  claim if result is :imitation(exchange) {
    exchange.call == lead
      and exchange.band == band
      and counts(exchange.answer, lead, band, book)
      and exchange.has_clearest_recipe(book)
  }

  claim if result is not :imitation(_) {
    every answer: Pair { not counts(answer, lead, band, book) }
  }

  claim if result is :no_words(recipe) { is_simplest(recipe, lead, band) }
  claim (result is :no_recipe) == every recipe: Recipe { not is_simplest(recipe, lead, band) }

  // It leaves a word as it was only if no real change counts.
  claim if result is :imitation(exchange) and exchange.answer.first == exchange.answer.second {
    every answer: Pair {
      answer.first == answer.second or not counts(answer, lead, band, book)
    }
  }

  call = Call(lead, band)
  recipe = call.recipes.first() else return :no_recipe
  answers = call.answers(book)
  if answers.is_empty() { return :no_words(recipe) }
  chosen = answers[favorite(answers, lead, heard, seed)]
  prove answers.has(chosen) and counts(chosen, lead, band, book)  // So the judge can't refuse it.
  :imitation(call.judge(chosen, book) catch _ { never })
}

// A letter that a village lead loses, which is the one reason to call in the big band.
pub fn letter_for_big_band(lead: Pair, band: Band) -> Letter? {
  claim if result is some(lost) {
    band == :village and copies_in(lost, lead.second) < copies_in(lost, lead.first)
  }

  claim if result is none and band == :village {
    every kept: Letter { copies_in(kept, lead.second) >= copies_in(kept, lead.first) }
  }

  if band == :village { letters_lost(lead).first() } else { none }
}

// The position of the answer that's most fun to hear.
fn favorite(answers: [Pair], lead: Pair, heard: [Word], seed: Int) -> Size {
  claim result < answers.size
  claim if answers[result].first == answers[result].second {
    every answer in answers { answer.first == answer.second }
  }

  var order = List.filled_by(answers.size, at => at)
  random.new(seed).shuffle(edit order)
  order.min_by(at => dullness(answers[at], lead, heard)) else panic("there are no answers")
}

// The faults that a reply can have, with the worst first.
fn dullness(answer: Pair, lead: Pair, heard: [Word]) -> (Bool, Bool, Bool, Bool) {
  words = [answer.first, answer.second]
  (
    answer.first == answer.second,
    words.any(used => used == lead.first or used == lead.second),
    words.any(used => heard.has(used)),
    answer.first.size != lead.first.size,
  )
}
