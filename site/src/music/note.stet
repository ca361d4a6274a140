// Notes, and the pieces that are made of them. Time is counted in ticks, and pitch in semitones as
// MIDI counts them.
import ../rules/evening { Side }

pub const ticks_per_bar = 8

// The band plays in A flat.
pub const tonic = 68
pub const octave = 12

pub type Instrument = tuba | trombone | horn | trumpet | snare | cymbal

pub type Half = first | second

// The letter that a note stands for: whose pair it's in, which word, and where in that word.
pub data Spot { side: Side, half: Half, index: Int }

pub data Note {
  instrument: Instrument,
  pitch: Int = 0,
  start: Int,
  length: Int,
  loudness: F64 = 1.0,
  spot: Spot? = none,
}

pub spec fn has_no_letters(notes: [Note]) -> Bool {
  every note in notes { note.spot is none }
}

pub data Piece { tick: Duration, notes: List<Note> }

pub fn Piece.ticks(self) -> Int { @notes.map(note => note.start + note.length).max() else 0 }

pub fn Piece.duration(self) -> Duration { @tick * @ticks() }

pub fn Piece.sounding_at(self, tick: Int) -> List<Note> {
  @notes.filter(note => note.start <= tick < note.start + note.length)
}

pub fn delayed(notes: [Note], ticks: Int) -> List<Note> {
  notes.map(note => Note { ..note, start: note.start + ticks })
}

// Both pieces have to be at the same tempo.
pub fn Piece.then(self, next: Piece) -> Piece {
  require @tick == next.tick

  Piece { tick: @tick, notes: @notes + delayed(next.notes, @ticks()) }
}
