// The short pieces that the band plays during the conversation.
import ../rules/evening { Side }
import ../rules/word { Letter, Pair }
import ./melody { letter_note, pair_notes, spells_pair, word_notes }
import ./note { Half, Instrument, Note, Piece, Spot, octave, tonic }

const talking_tick = 135ms

fn phrase(take notes: List<Note>) -> Piece { Piece { tick: talking_tick, notes } }

pub fn letter(typed: Letter, half: Half, index: Int) -> Piece {
  phrase([letter_note(typed, Spot { side: :player, half, index }, 0, 2)])
}

pub fn word(letters: [Letter], half: Half) -> Piece { phrase(word_notes(letters, :player, half)) }

// The tuba doubles the saucer's trombone, to make it sound as large as it is.
pub fn pair(words: Pair, side: Side) -> Piece {
  claim spells_pair(result.notes.filter(note => note.spot is not none), words, side, 0)

  tune = pair_notes(words, side)
  prove every note in tune { note.spot is not none }
  if side == :player { return phrase(tune) }
  doubling = tune.map(note => Note {
    ..note,
    instrument: :tuba,
    pitch: note.pitch - octave,
    loudness: 0.6,
    spot: none,
  })

  prove identical((tune + doubling).filter(note => note.spot is not none), tune)
  phrase(tune + doubling)
}

// The whole band plays the tonic chord.
pub fn tutti(start: Int, length: Int) -> List<Note> {
  voices: List<(Instrument, Int)> = [
    (:tuba, -24), (:trombone, -12), (:horn, -8), (:horn, -5), (:trumpet, 4), (:trumpet, 12),
  ]
  voices.map(((instrument, interval)) => Note {
    instrument,
    pitch: tonic + interval,
    start,
    length,
    loudness: 0.7,
  })
}

// "Ta-da!"
pub fn cheer() -> Piece {
  drums: List<Note> = [
    Note { instrument: :snare, start: 1, length: 1 },
    Note { instrument: :cymbal, start: 2, length: 2, loudness: 0.7 },
  ]
  phrase(tutti(1, 1) + tutti(2, 5) + drums)
}

// The trombone sags by semitones.
pub fn shrug() -> Piece {
  phrase([
    Note { instrument: :trombone, pitch: tonic - 16, start: 1, length: 2, loudness: 0.7 },
    Note { instrument: :trombone, pitch: tonic - 17, start: 3, length: 2, loudness: 0.7 },
    Note { instrument: :trombone, pitch: tonic - 18, start: 5, length: 5, loudness: 0.7 },
  ])
}
