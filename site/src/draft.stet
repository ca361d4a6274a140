// The pair that the player is putting together, by typing or by picking cards.
import ./music/note { Half }
import ./rules/word { Pair, Word, letters_in, read_word, spell }

pub var first = ""
pub var second = ""

// As much as can be shown of what has been typed so far.
pub live sketch = Pair { first: letters_in(@first), second: letters_in(@second) }

// This fails with a Misspelling if either field doesn't hold a word.
pub fn finished() -> Pair {
  Pair { first: read_word(@first), second: read_word(@second) }
}

pub fn set(new_first: Str, new_second: Str) {
  @first = new_first
  @second = new_second
}

pub fn set_word(half: Half, text: Str) {
  if half == :first { @first = text } else { @second = text }
}

pub fn letters(half: Half) -> Word {
  if half == :first { @sketch.first } else { @sketch.second }
}

pub fn holds(card: Word) -> Bool { card == @sketch.first or card == @sketch.second }

// A card goes in the first empty field, or comes out if it's there already. If both fields are
// full, it begins a new pair. This returns where it went.
pub fn pick(card: Word) -> Half? {
  if holds(card) {
    set_word(if card == @sketch.second { :second } else { :first }, "")
    return none
  }

  if not @first.is_blank() and not @second.is_blank() { set("", "") }
  half: Half = if @first.is_blank() { :first } else { :second }
  set_word(half, spell(card))
  half
}
