// Someone who follows a recipe's English with a pencil. This shares no code with the rules, so that
// a slip in their words or their counting shows up as a different answer.

const ordinals = [
  "first", "second", "third", "fourth", "fifth", "sixth", "seventh", "eighth", "ninth",
]

// What the English turns a word into. This is none if it names a place that the word lacks, or
// a letter that isn't there.
pub fn obey(english: Str, word: Str) -> Text? {
  var letters: List<u8> = word.bytes
  for clause in english.split_text(", then ") { letters = try obey_clause(clause, letters) }
  letters.utf8_lossy()
}

fn obey_clause(clause: Str, letters: [u8]) -> List<u8>? {
  match clause.words().list() {
    ["reverse" | "Reverse", "the", "word"] => letters.reversed()
    ["add" | "Add", letter, "at", "the", "front"] => concat([letter, letters])
    ["add" | "Add", letter, "at", "the", "end"] => concat([letters, letter])
    ["add" | "Add", letter, "as", "the", place, "letter"] => {
      at = try count_to(place, letters.size + 1)
      concat([letters[..at], letter, letters[at..]])
    }
    ["swap" | "Swap", "the", one, "and", other, "letters"] => {
      (here, there) = (try count_to(one, letters.size), try count_to(other, letters.size))
      if here == there { return none }
      var swapped: List<u8> = letters
      swapped.swap(here, there)
      swapped
    }
    ["drop" | "Drop", "the", _, _, _, _] => {
      at = try find_named(clause, letters)
      concat([letters[..at], letters[at + 1..]])
    }
    ["change" | "Change", "the", _, _, _, _, "to", letter] => {
      at = try find_named(clause, letters)
      concat([letters[..at], letter, letters[at + 1..]])
    }
    else => panic("the reader doesn't understand a step")
  }
}

// The index of the letter that a drop or a replacement names, if it's where the English says.
fn find_named(clause: Str, letters: [u8]) -> Int? {
  words = clause.words().list()
  place = match words[3..6] {
    ["at", "the", "front"] => "first"
    ["at", "the", "end"] => "last"
    ["in", counted, "place"] => counted
    else => panic("the reader doesn't understand a place")
  }

  at = try count_to(place, letters.size)
  if letters[at..at + 1] == words[2].bytes { at } else { none }
}

// The line of working for one step's English. Of a string that isn't among those to be spelled, it
// has only the letters that the step acts on.
pub fn working_line(clause: Str, before: Str, is_spelled: fn(Str) -> Bool) -> Text? {
  after = try obey(clause, before)
  if clause.words().list()[0] is "Drop" | "Change" {
    named = try find_named(clause, before)
    right = dotted(after, at => is_spelled(after) or (after.size == before.size and at == named))
    return "{dotted(before, at => is_spelled(before) or at == named)} → {right}"
  }

  // Taking the step in a row of digits shows where it puts things.
  digits = "123456789".first_bytes(before.size)
  moved = try obey(clause, digits)
  acts_on = List.filled_by(after.size, at => {
    if after.size > before.size { return not moved[at].is_digit() }
    if clause.ends_with("the word") {
      at == 0 or at == after.size - 1
    } else {
      moved[at] != digits[at]
    }
  })

  left = dotted(before, at => is_spelled(before) or (after.size == before.size and acts_on[at]))
  "{left} → {dotted(after, at => is_spelled(after) or acts_on[at])}"
}

fn dotted(word: Str, shows: fn(Int) -> Bool) -> Text {
  List.filled_by(word.size, at => if shows(at) { "{Char(word[at])}" } else { "·" }).join("")
}

// The index of a place such as "third", "last" or "second-last".
fn count_to(place: Str, size: Int) -> Int? {
  (ordinal, suffix) = (if place == "last" { "first-last" } else { place }).cut('-')
  skipped = ordinals.find(ordinal) else panic("the reader doesn't understand a place")
  if skipped >= size { return none }
  if suffix == "last" { size - 1 - skipped } else { skipped }
}

test obey {
  "Add E as the sixth letter", "BREATH"              => "BREATEH"
  "add N as the second-last letter", "BAD"           => "BAND"
  "swap the second and last letters", "STOP"         => "SPOT"
  "Reverse the word, then add S at the front", "PAN" => "SNAP"
  "swap the first and fourth letters", "TAP"         => none
  "drop the L in second place", "PLAY"               => "PAY"
  "Drop the E at the end", "PINK"                    => none
  "change the I in third-last place to A", "SPRING"  => "SPRANG"
}
