// The pair that the player is putting together, by typing or by picking cards.
import ./rules/word { Pair, Word, letters_in, read_word, spell }

pub var first = ""
pub var second = ""

// As much as can be shown of what has been typed so far.
pub live sketch = Pair { first: letters_in(@first), second: letters_in(@second) }

// This fails with a Misspelling if either field doesn't hold a word.
pub fn finished() -> Pair {
  Pair { first: read_word(@first), second: read_word(@second) }
}

pub fn set(new_first: Str, new_second: Str) {
  @first = new_first
  @second = new_second
}

pub fn holds(card: Word) -> Bool { card == @sketch.first or card == @sketch.second }

// A card goes in the first empty field, or comes out if it's there already. If both fields are
// full, it begins a new pair.
pub fn pick(card: Word) {
  if card == @sketch.second {
    @second = ""
  } else if card == @sketch.first {
    @first = ""
  } else if @first.is_blank() {
    @first = spell(card)
  } else if @second.is_blank() {
    @second = spell(card)
  } else {
    set(spell(card), "")
  }
}
