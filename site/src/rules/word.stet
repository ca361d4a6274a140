// Words, and the pairs of them that the two sides trade.
import unicode

pub const longest_word = 8

pub type Letter = u8 where 'A' <= it <= 'Z'
pub type Word = List<Letter>

pub const alphabet: List<Letter> = List.filled_by(26, at => Letter('A' + at))

// A word, and what it's changed into.
pub data Pair { first: Word, second: Word }

pub const blank_pair = Pair { first: [], second: [] }

pub type Misspelling = blank | not_letters | too_long

// Reads what someone typed or pasted, in either case, and with any kind of space around it.
pub fn read_word(typed: Str) -> Word {
  claim if succeeds { 1 <= result.size <= longest_word }
  claim if succeeds {
    result.map(letter => u8(letter)) == unicode.trim(typed).upper_ascii().bytes
  }

  claim succeeds
    == (1 <= unicode.trim(typed).size <= longest_word
      and every byte in unicode.trim(typed).upper_ascii().bytes { 'A' <= byte <= 'Z' })

  var letters = Word()
  for byte in unicode.trim(typed).upper_ascii().bytes {
    letters.push(Letter.of(byte) else fail Misspelling.not_letters)
  }

  if letters.is_empty() { fail Misspelling.blank }
  if letters.size > longest_word { fail Misspelling.too_long }
  letters
}

// The letters of something half typed, as far as they fit in a word.
pub fn letters_in(typed: Str) -> Word {
  var letters = typed.upper_ascii().bytes.filter_map(byte => Letter.of(byte))
  letters.truncate(longest_word)
  letters
}

// For a word that's written in the source, where a misspelling is a bug.
pub fn word(text: Str) -> Word {
  read_word(text) catch _ { panic("a built-in word is misspelled") }
}

// For a pair that's written in the source, as "TAP TAPE".
pub fn pair(text: Str) -> Pair {
  (first, some(second)) = text.cut(' ') else panic("a built-in pair has only one word")
  Pair { first: word(first), second: word(second) }
}

pub fn spell(letters: [Letter]) -> Text {
  claim result.bytes == letters.map(letter => u8(letter))

  letters.map(letter => "{Char(letter)}").join("")
}

pub proof fn a_spelled_word_reads_back(letters: Word) {
  require 1 <= letters.size <= longest_word
  claim read_word(spell(letters)) == letters
}

pub fn Pair.has(self, letters: [Letter]) -> Bool { @first == letters or @second == letters }

pub fn share_a_word(one: Pair, other: Pair) -> Bool {
  one.has(other.first) or one.has(other.second)
}

pub fn Pair.text(self) -> Text { "{spell(@first)} → {spell(@second)}" }

expect spell(read_word(" Tap ")) == "TAP"
expect read_word("stressed").size == longest_word
expect read_word("\u{a0}stressed\u{a0}").size == longest_word
expect read_word("  ") fails Misspelling.blank
expect read_word("two words") fails Misspelling.not_letters
expect read_word("café") fails Misspelling.not_letters
expect read_word("trombones") fails Misspelling.too_long
expect spell(letters_in("é, 76 trombones")) == "TROMBONE"
expect pair("tap tape").text() == "TAP → TAPE"
