// How words become tunes. Each letter has its own note, and each word fills one bar.
import ../rules/evening { Side }
import ../rules/word { Letter, Pair, longest_word }
import ./note { Half, Instrument, Note, Spot, delayed, octave, ticks_per_bar, tonic }

// Two octaves of a pentatonic scale, in semitones from the tonic. It has no sour neighbors, so any
// word makes a tune.
const scale = [-12, -10, -8, -5, -3, 0, 2, 4, 7, 9, 12]

pub type Degree = Int where 0 <= it < scale.size

// The commonest letters all have different notes, and TAPE is a bugle call.
pub table degree_of(letter: Letter) -> Degree {
  'D' or 'U'        => 0
  'R' or 'V' or 'J' => 1
  'O' or 'M' or 'X' => 2
  'T' or 'K' or 'Q' => 3
  'N' or 'F' or 'C' => 4
  'A' or 'Y' or 'Z' => 5
  'I' or 'W'        => 6
  'P' or 'G'        => 7
  'E'               => 8
  'S' or 'B'        => 9
  else              => 10
}

// How many ticks each letter gets, for a word of each size. The last letter is held.
const rhythms: List<List<Int>> = [
  [],
  [8],
  [2, 6],
  [2, 2, 4],
  [2, 1, 1, 4],
  [1, 1, 1, 1, 4],
  [1, 1, 1, 1, 2, 2],
  [1, 1, 1, 1, 1, 1, 2],
  [1, 1, 1, 1, 1, 1, 1, 1],
]

// Whether the note stands for this letter, on its side's instrument.
pub spec fn sounds(note: Note, letter: Letter, side: Side, half: Half, index: Int) -> Bool {
  note.spot is some(spot)
    and (spot.side, spot.half, spot.index) == (side, half, index)
    and note.instrument == (if side == :player { Instrument.trumpet } else { :trombone })
    and note.pitch == tonic + scale[degree_of(letter)] - if side == :player { 0 } else { octave }
    and note.loudness == 1.0
}

// Whether the notes are the word's letters, one after another, within the bar that begins at
// `start`.
pub spec fn spells(notes: [Note], letters: [Letter], side: Side, half: Half, start: Int) -> Bool {
  notes.size == letters.size and every index, note in notes {
    sounds(note, letters[index], side, half, index)
      and start <= note.start < note.start + note.length <= start + ticks_per_bar
      and (index == 0 or note.start == notes[index - 1].start + notes[index - 1].length)
  }
}

// Whether the notes are the pair's first word, and then its second in the next bar.
pub spec fn spells_pair(notes: [Note], pair: Pair, side: Side, start: Int) -> Bool {
  notes.size >= pair.first.size
    and spells(notes[..pair.first.size], pair.first, side, :first, start)
    and spells(notes[pair.first.size..], pair.second, side, :second, start + ticks_per_bar)
}

// Trumpets speak for the player, and a trombone speaks for the saucer an octave below.
pub fn letter_note(letter: Letter, spot: Spot, start: Int, length: Int) -> Note {
  pitch = tonic + scale[degree_of(letter)]
  match spot.side {
    :player => Note { instrument: :trumpet, pitch, start, length, spot }
    :saucer => Note { instrument: :trombone, pitch: pitch - octave, start, length, spot }
  }
}

pub fn word_notes(letters: [Letter], side: Side, half: Half) -> List<Note> {
  require letters.size <= longest_word
  claim spells(result, letters, side, half, 0)

  rhythm = rhythms[letters.size]
  List.filled_by(letters.size, index => {
    letter_note(letters[index], Spot { side, half, index }, rhythm[..index].sum(), rhythm[index])
  })
}

pub fn pair_notes(pair: Pair, side: Side) -> List<Note> {
  claim spells_pair(result, pair, side, 0)

  word_notes(pair.first, side, :first)
    + delayed(word_notes(pair.second, side, :second), ticks_per_bar)
}
