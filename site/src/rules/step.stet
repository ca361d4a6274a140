// The five things that can be done to a word: an insertion, a swap, a reversal, a drop and a
// replacement.
//
// A Step is an instruction that suits words of many sizes, such as "add E at the end". A Move is
// what that comes to for one word, such as "put E at index 3". One move can be read as several
// steps, which is why a call can have more than one simplest recipe.
import ./word { Letter, Word }

// A place in a word. 1 is the first letter and 2 the second, while -1 is the last and -2 the one
// before that.
pub type Place = Int where it != 0

// The places are kept in order, so that there's only one way to write each swap.
pub data Places { low: Place, high: Place } where low < high

pub data Change { from: Letter, to: Letter } where from != to

// An insertion's place is where the new letter stands afterward. A drop's or a replacement's is
// where the letter that it names stands before.
pub type Step =
  | insert(letter: Letter, place: Place)
  | swap(Places)
  | reverse
  | drop(letter: Letter, place: Place)
  | replace(change: Change, place: Place)

pub type Move =
  | insert(letter: Letter, at: Size)
  | swap(left: Size, right: Size)
  | reverse
  | drop(letter: Letter, at: Size)
  | replace(change: Change, at: Size)

fn index_of(place: Place, size: Int) -> Size? {
  if place > size or place < -size { return none }
  if place > 0 { place - 1 } else { size + place }
}

// This is none if a word of that size lacks one of the places, or if a swap's two places coincide.
pub fn Step.move_for(self, size: Size) -> Move? {
  match self {
    :insert(letter, place) => :insert(letter, try index_of(place, size + 1))
    :swap(places) => {
      one = try index_of(places.low, size)
      other = try index_of(places.high, size)
      if one == other { return none }
      :swap(min(one, other), max(one, other))
    }
    :reverse => :reverse
    :drop(letter, place) => :drop(letter, try index_of(place, size))
    :replace(change, place) => :replace(change, try index_of(place, size))
  }
}

// How far someone has to count along a word to follow this step.
pub fn Step.counting(self) -> Int {
  match self {
    :insert(_, place) | :drop(_, place) | :replace(_, place) => distance_to(place)
    :swap(places) => distance_to(places.low) + distance_to(places.high)
    :reverse => 0
  }
}

// People count from the front unless the end is a good deal nearer.
fn distance_to(place: Place) -> Int {
  if place > 0 { 2 * place } else { -3 * place }
}

// Whether the word has the move's places, and any letter that it names there.
pub fn Move.suits(self, letters: [Letter]) -> Bool {
  match self {
    :insert(_, at) => at <= letters.size
    :swap(left, right) => left < right < letters.size
    :reverse => true
    :drop(letter, at) => letters.get(at) == letter
    :replace(change, at) => letters.get(at) == change.from
  }
}

pub fn Move.apply(self, letters: [Letter]) -> Word {
  require @suits(letters)
  claim match self {
    :insert(letter, at) => result == letters[..at] + [letter] + letters[at..]
    :swap(left, right) =>
      result == letters.with_item_at(left, letters[right]).with_item_at(right, letters[left])
    :reverse => result == letters.reversed()
    :drop(_, at) => result == letters.without(at)
    :replace(change, at) => result == letters.with_item_at(at, change.to)
  }

  var changed: Word = letters
  match self {
    :insert(letter, at) => changed.insert(at, letter)
    :swap(left, right) => changed.swap(left, right)
    :reverse => changed.reverse()
    :drop(_, at) => _ = changed.remove(at)
    :replace(change, at) => changed[at] = change.to
  }

  changed
}

// Whether the letter that's at this index after the move was put there by it.
pub fn Move.touches(self, index: Int) -> Bool {
  match self {
    :insert(_, at) | :replace(_, at) => index == at
    :swap(left, right) => index == left or index == right
    :reverse => true
    :drop(_, _) => false
  }
}

// Whether the letter that's at this index before the move is taken out by it.
pub fn Move.drops(self, index: Int) -> Bool { self is :drop(_, at) and index == at }

pub fn Step.apply(self, letters: [Letter]) -> Word? {
  move = try @move_for(letters.size)
  if move.suits(letters) { move.apply(letters) } else { none }
}

// The letter that someone reaches by counting along a word, or along its reverse.
spec fn letter_in(place: Place, letters: [Letter]) -> Letter? {
  if place > 0 { letters.get(place - 1) } else { letters.reversed().get(-place - 1) }
}

// The rules are all stated in terms of Step.apply, so these five say what each step does.
pub proof fn an_insertion_lands_in_its_place(letter: Letter, place: Place, before: Word) {
  spec after = Step.insert(letter, place).apply(before)
  claim (after is none) == (place > before.size + 1 or -place > before.size + 1)
  claim if after is some(changed) { letter_in(place, changed) == letter }
  claim if after is some(changed) {
    changed.without(if place > 0 { place - 1 } else { changed.size + place }) == before
  }
}

pub proof fn a_swap_trades_its_places(places: Places, before: Word) {
  spec after = Step.swap(places).apply(before)
  spec (one, other) = (letter_in(places.low, before), letter_in(places.high, before))
  spec are_one_place = places.low < 0 < places.high and places.high - places.low == before.size + 1
  claim (after is none) == (one is none or other is none or are_one_place)
  claim if after is some(changed) {
    letter_in(places.low, changed) == other and letter_in(places.high, changed) == one
  }

  claim if after is some(changed) {
    changed.size == before.size and every at in 0..before.size {
      [at + 1, at - before.size].has(places.low)
        or [at + 1, at - before.size].has(places.high)
        or changed[at] == before[at]
    }
  }
}

pub proof fn a_reversal_reverses(before: Word) {
  claim Step.reverse.apply(before) == before.reversed()
}

pub proof fn a_drop_takes_only_its_letter(letter: Letter, place: Place, before: Word) {
  spec after = Step.drop(letter, place).apply(before)
  claim (after is none) == (letter_in(place, before) != letter)
  claim if after is some(changed) {
    changed == before.without(if place > 0 { place - 1 } else { before.size + place })
  }
}

pub proof fn a_replacement_changes_only_its_letter(change: Change, place: Place, before: Word) {
  spec after = Step.replace(change, place).apply(before)
  claim (after is none) == (letter_in(place, before) != change.from)
  claim if after is some(changed) { letter_in(place, changed) == change.to }
  claim if after is some(changed) {
    changed.size == before.size and every at in 0..before.size {
      [at + 1, at - before.size].has(place) or changed[at] == before[at]
    }
  }
}

// Every step that comes to this move, in this word.
pub fn Move.readings(self, letters: [Letter]) -> List<Step> {
  require @suits(letters)
  claim every step: Step { result.has(step) == (step.move_for(letters.size) == self) }

  size = letters.size
  match self {
    :insert(letter, at) => [:insert(letter, at + 1), :insert(letter, at - size - 1)]
    :swap(left, right) => [
      :swap(Places { low: left + 1, high: right + 1 }),
      :swap(Places { low: right - size, high: left + 1 }),
      :swap(Places { low: left - size, high: right + 1 }),
      :swap(Places { low: left - size, high: right - size }),
    ]
    :reverse => [:reverse]
    :drop(letter, at) => [:drop(letter, at + 1), :drop(letter, at - size)]
    :replace(change, at) => [:replace(change, at + 1), :replace(change, at - size)]
  }
}

// Every swap that suits a word of this size.
pub fn swaps(size: Size) -> List<Move> {
  claim every move: Move {
    result.has(move) == (move is :swap(left, right) and left < right < size)
  }

  var moves = List<Move>()
  for right in 0..size {
    for left in 0..right {
      invariant every move: Move {
        moves.has(move)
          == (move is :swap(a, b) and a < b and (b < right or (b == right and a < left)))
      }

      moves.push(:swap(left, right))
    }
  }

  moves
}

// Every way to put one of the letters into a word of this size.
pub fn insertions(letters: [Letter], size: Size) -> List<Move> {
  claim every move: Move {
    result.has(move) == (move is :insert(letter, at) and letters.has(letter) and at <= size)
  }

  var moves = List<Move>()
  for at in 0..=size { moves.append(letters.map(letter => Move.insert(letter, at))) }

  moves
}

// Every way to take a letter out of this word.
pub fn drops(word: [Letter]) -> List<Move> {
  claim every move: Move {
    result.has(move) == (move is :drop(_, _) and move.suits(word))
  }

  List.filled_by(word.size, at => Move.drop(word[at], at))
}

// Every way to change a letter of this word into one of these letters.
pub fn replacements(letters: [Letter], word: [Letter]) -> List<Move> {
  claim every move: Move {
    result.has(move)
      == (move is :replace(change, _) and letters.has(change.to) and move.suits(word))
  }

  var moves = List<Move>()
  for at, from in word {
    for to in letters {
      if to != from { moves.push(:replace(Change { from, to }, at)) }
    }
  }

  moves
}
