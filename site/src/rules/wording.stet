// Puts recipes, and the reasons that a pair did or didn't work, into plain English.
import ./call { Call, Miss }
import ./evening { Refusal, Turn }
import ./recipe { longest_recipe }
import ./songbook { Songbook }
import ./step { Place, Step }
import ./word { Letter, Misspelling, Pair, longest_word, spell }

fn step_text(step: Step) -> Text {
  match step {
    :insert(letter, 1) => "add {Char(letter)} at the front"
    :insert(letter, -1) => "add {Char(letter)} at the end"
    :insert(letter, place) => "add {Char(letter)} as the {place_text(place)} letter"
    // A place that's counted from the front is said before one that's counted from the end.
    :swap(places) if places.low < 0 < places.high => swap_text(places.high, places.low)
    :swap(places) => swap_text(places.low, places.high)
    :reverse => "reverse the word"
    :drop(letter, place) => "drop the {Char(letter)} {where_text(place)}"
    :replace(change, place) =>
      "change the {Char(change.from)} {where_text(place)} to {Char(change.to)}"
  }
}

table where_text(place: Place) -> Text {
  1    => "at the front"
  -1   => "at the end"
  else => "in {place_text(place)} place"
}

fn swap_text(one: Place, other: Place) -> Text {
  "swap the {place_text(one)} and {place_text(other)} letters"
}

fn place_text(place: Place) -> Text {
  if place == -1 { return "last" }
  if place > 0 { ordinal(place) } else { "{ordinal(-place)}-last" }
}

table ordinal(number: Int) -> Text {
  1    => "first"
  2    => "second"
  3    => "third"
  4    => "fourth"
  5    => "fifth"
  6    => "sixth"
  7    => "seventh"
  8    => "eighth"
  9    => "ninth"
  else => "{number}th"
}

pub fn recipe_text(steps: [Step]) -> Text { steps.map(step_text).join(", then ") }

// The same, to stand by itself.
pub fn instruction(steps: [Step]) -> Text {
  text = recipe_text(steps)
  initial = text.first_bytes(1)
  initial.upper_ascii() + text[initial.size..]
}

// The line about an exchange that lit a lamp. A reply needs none, unless it left its word as it
// was.
pub fn understood_text(turn: Turn) -> Text? {
  (call, answer) = (turn.exchange.call, turn.exchange.answer)
  if answer.first == answer.second {
    "The recipe for {call.text()} leaves {spell(answer.first)} as it was, and that counts."
  } else if turn.leader == :saucer {
    "{answer.text()} changes just as {call.text()} does."
  } else {
    none
  }
}

pub fn misspelling_text(misspelling: Misspelling) -> Text {
  match misspelling {
    :blank => "The band needs two words: one to start from, and what it turns into."
    :not_letters => "The band can only play the letters A to Z."
    :too_long => "The band runs out of breath after {longest_word} letters."
  }
}

pub fn refusal_text(refusal: Refusal) -> Text {
  match refusal {
    :out_of_turn => "It's the other side's turn."
    :lamps_full => "Every lamp is lit. It's time for the fanfare."
    :unchanged => "Those are the same word. Give the saucer a change to copy."
    :repeated => "That call is already in the fanfare. Try a new one."
  }
}

pub fn miss_text(miss: Miss, call: Call, answer: Pair, book: Songbook) -> Text {
  match miss {
    :echo => "That's only an echo. Make the same change to a different word."
    :unlisted(stranger) => "{spell(stranger)} isn't in the band's songbook. Try another word."
    :different_change => different_change_text(call, answer, book)
  }
}

fn different_change_text(call: Call, answer: Pair, book: Songbook) -> Text {
  switched = Pair { first: answer.second, second: answer.first }
  if switched != call.pair and call.outcomes(switched.first).has(switched.second) {
    return "So close! That's the right change, but backward. Try the words the other way round."
  }

  (first, second) = (spell(answer.first), spell(answer.second))
  outcomes = call.outcomes(answer.first)
  if outcomes.is_empty() {
    return match call.band {
      :village => "Not quite. {first} is too short for the saucer's change."
      :big => "Not quite. The saucer's change doesn't work on {first}."
    }
  }

  // An outcome that isn't listed could spell anything, so it's never named.
  for outcome in outcomes {
    if not book.words.has(outcome) { continue }
    return if outcomes.size == 1 {
      "Not quite. The saucer's change turns {first} into {spell(outcome)}, not {second}."
    } else {
      "Not quite. The saucer's change could turn {first} into {spell(outcome)}, but not into {second}."
    }
  }

  "Not quite. The saucer's change doesn't turn {first} into {second}, or any other word in the songbook."
}

pub fn lost_letter_text(lead: Pair, lost: Letter) -> Text {
  no_recipe_text(
    lead,
    "it loses the letter {Char(lost)}, and no insertion, swap or reversal takes a letter away",
  ) + " The big band can drop and replace letters."
}

pub fn too_many_steps_text(lead: Pair) -> Text {
  no_recipe_text(lead, "it would take more than {longest_recipe} steps")
}

fn no_recipe_text(lead: Pair, reason: Str) -> Text {
  "The saucer has no reply. {lead.text()} has no recipe, since {reason}."
}

pub fn no_words_text(lead: Pair, steps: [Step]) -> Text {
  "The saucer has no reply. It sees the recipe for {lead.text()} ({recipe_text(steps)}), "
    + "but no other pair in the songbook changes that way."
}
