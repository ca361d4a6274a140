// Arranges an evening's exchanges as a march: a drum roll, four bars for each exchange, and a coda.
import ../rules/evening { Turn }
import ./melody { pair_notes }
import ./note { Note, Piece, delayed, octave, ticks_per_bar, tonic }
import ./phrases { tutti }

const marching_tick = 115ms
const opening_ticks = 2 * ticks_per_bar
pub const bars_per_turn = 4
const ticks_per_turn = bars_per_turn * ticks_per_bar

pub fn fanfare(turns: [Turn]) -> Piece {
  var notes = opening()
  for index, turn in turns {
    tune = turn_tune(turn)
    notes.append(delayed(tune + accompaniment(tune), opening_ticks + index * ticks_per_turn))
  }

  notes.append(delayed(coda(), opening_ticks + turns.size * ticks_per_turn))
  Piece { tick: marching_tick, notes }
}

// Which exchange is being played at this tick. It's negative in the opening, and past the last
// exchange in the coda.
pub fn turn_at(tick: Int) -> Int { (tick - opening_ticks).floor_div(ticks_per_turn) }

// The call and then its answer, with a note for each letter.
pub fn turn_tune(turn: Turn) -> List<Note> {
  pair_notes(turn.exchange.call, turn.leader)
    + delayed(pair_notes(turn.exchange.answer, turn.leader.other()), 2 * ticks_per_bar)
}

// Each chord's notes, in semitones from the tonic.
table Chord   | root: Int | third: Int | fifth: Int {
  home        | 0         | 4          | 7
  relative    | -3        | 0          | 4
  subdominant | 5         | 9          | 12
  dominant    | -5        | -1         | 2
}

fn Chord.has(self, pitch: Int) -> Bool {
  [@root, @third, @fifth].any(interval => (pitch - tonic - interval).floor_mod(octave) == 0)
}

// The bars go through the chords in order, but skip any that lacks the word's last note.
fn chord_for(bar: Int, held_pitch: Int) -> Chord {
  in_order = List.filled_by(Chord.all.size, skipped => Chord.all[(bar + skipped) % Chord.all.size])
  in_order.first_where(chord => chord.has(held_pitch)) else panic("a note isn't in the scale")
}

fn accompaniment(tune: [Note]) -> List<Note> {
  var notes: List<Note> = [Note { instrument: :cymbal, start: 0, length: 1, loudness: 0.4 }]
  for bar in 0..bars_per_turn {
    held = tune.last_where(note => note.start / ticks_per_bar == bar) else continue
    notes.append(delayed(oom_pah(chord_for(bar, held.pitch)), bar * ticks_per_bar))
  }

  notes
}

// The tuba takes the beats, and the horn and the snare take the gaps between them.
fn oom_pah(chord: Chord) -> List<Note> {
  var notes = List<Note>()
  for beat, bass in [chord.root, chord.fifth - octave] {
    start = 4 * beat
    notes.push(Note {
      instrument: :tuba,
      pitch: tonic - 2 * octave + bass,
      start,
      length: 2,
      loudness: 0.75,
    })

    notes.push(Note { instrument: :snare, start: start + 2, length: 1, loudness: 0.35 })
    for interval in [chord.third, chord.fifth] {
      notes.push(Note {
        instrument: :horn,
        pitch: tonic - octave + interval,
        start: start + 2,
        length: 1,
        loudness: 0.4,
      })
    }
  }

  notes
}

fn drum_roll() -> List<Note> {
  List.filled_by(ticks_per_bar, start => Note {
    instrument: :snare,
    start,
    length: 1,
    loudness: 0.3 + 0.08 * F64(start),
  })
}

fn opening() -> List<Note> {
  drum_roll() + delayed(tutti(0, 1) + tutti(1, 1) + tutti(2, 5), ticks_per_bar)
}

// The band climbs to the tonic from two whole tones below, and holds it.
fn coda() -> List<Note> {
  crash: List<Note> = [Note { instrument: :cymbal, start: ticks_per_bar, length: 4 }]
  lowered(tutti(0, 3) + tutti(3, 1), 4)
    + lowered(tutti(4, 3) + tutti(7, 1), 2)
    + tutti(ticks_per_bar, 2 * ticks_per_bar)
    + drum_roll()
    + crash
}

fn lowered(notes: [Note], semitones: Int) -> List<Note> {
  notes.map(note => Note { ..note, pitch: note.pitch - semitones })
}
