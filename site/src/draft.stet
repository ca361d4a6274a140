// The pair that the player is putting together, by typing or by picking cards. It lasts until its
// turn ends, even through a reload, or Back and Forward (see old_pages.stet).
import json { Json }
import storage
import ./music/note { Half }
import ./rules/word { Pair, Word, letters_in, read_word, spell }

data Fields { first: Text = "", second: Text = "" }
Fields is Json

// If storage is full, the evening's own save says so, and needn't be echoed at every letter.
live saved = storage.slot("draft", Fields {}, area: :session, shows_notice: false)

pub live first = @saved.value.first
pub live second = @saved.value.second

// As much as can be shown of what has been typed so far.
pub live sketch = Pair { first: letters_in(@first), second: letters_in(@second) }

// This fails with a Misspelling if either field doesn't hold a word.
pub fn finished() -> Pair {
  Pair { first: read_word(@first), second: read_word(@second) }
}

pub fn set(first: Str, second: Str) { @saved.set(Fields { first, second }) }

pub fn clear() { set("", "") }

pub fn set_word(half: Half, text: Str) {
  if half == :first { set(text, @second) } else { set(@first, text) }
}

pub fn letters(half: Half) -> Word {
  if half == :first { @sketch.first } else { @sketch.second }
}

pub fn holds(card: Word) -> Bool { card == @sketch.first or card == @sketch.second }

// A card goes in the first empty field, or comes out if it's there already. If both fields are
// full, it begins a new pair. This returns where it went.
pub fn pick(card: Word) -> Half? {
  if holds(card) {
    set_word(if card == @sketch.second { :second } else { :first }, "")
    return none
  }

  if not @first.is_blank() and not @second.is_blank() { clear() }
  half: Half = if @first.is_blank() { :first } else { :second }
  set_word(half, spell(card))
  half
}
