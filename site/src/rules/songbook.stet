// The built-in words. Answers and replies are made of these alone.
import ./word { Word }

const listed_text: Str = embed "songbook.txt"

pub type Songbook { pub readonly words: Set<Word> }

// The words are separated by spaces or lines.
pub fn Songbook.new(text: Str) -> Songbook {
  Songbook { words: Set.of(text.words().list().map(listed => word.word(listed))) }
}

pub fn built_in() -> Songbook { Songbook(listed_text) }

pub fn Songbook.lists(self, pair: word.Pair) -> Bool {
  @words.has(pair.first) and @words.has(pair.second)
}

test "the built-in words are well spelled, and none is there twice" {
  expect built_in().words.size == listed_text.words().list().size
  expect built_in().lists(word.pair("PIN PINE"))
  expect not built_in().lists(word.pair("PIN PINQ"))
}
