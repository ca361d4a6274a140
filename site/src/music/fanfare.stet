// Arranges an evening's exchanges as a march: a drum roll, four bars for each exchange, and a coda.
import ../rules/evening { Side, Turn }
import ./melody { pair_notes, spells_pair }
import ./note { Note, Piece, delayed, has_no_letters, octave, ticks_per_bar, tonic }
import ./phrases { tutti }

const marching_tick = 115ms
const opening_ticks = 2 * ticks_per_bar
pub const bars_per_turn = 4
const ticks_per_turn = bars_per_turn * ticks_per_bar

// Whether the notes are the leader's call, and then the other side's answer.
spec fn tells(notes: [Note], turn: Turn, start: Int) -> Bool {
  (call, answer) = (turn.exchange.call, turn.exchange.answer)
  follower: Side = if turn.leader == :player { :saucer } else { :player }
  call_size = call.first.size + call.second.size
  notes.size >= call_size
    and spells_pair(notes[..call_size], call, turn.leader, start)
    and spells_pair(notes[call_size..], answer, follower, start + 2 * ticks_per_bar)
}

// The notes that stand for letters, and begin in the four bars that belong to this exchange.
spec fn tune_at(index: Int, notes: [Note]) -> [Note] {
  notes.filter(
    note => note.spot is not none and start_of(index) <= note.start < start_of(index + 1)
  )
}

spec fn has_letters_only_in(notes: [Note], from: Int, to: Int) -> Bool {
  every note in notes {
    note.spot is none or start_of(from) <= note.start < start_of(to)
  }
}

spec fn start_of(index: Int) -> Int { (2 + 4 * index) * ticks_per_bar }

pub fn fanfare(turns: [Turn]) -> Piece {
  // Each exchange is played in its own four bars, in order, and no letter is played anywhere else.
  claim every index, turn in turns { tells(tune_at(index, result.notes), turn, start_of(index)) }
  claim has_letters_only_in(result.notes, 0, turns.size)

  var notes = opening()
  for index, turn in turns {
    invariant every done in 0..index { tells(tune_at(done, notes), turns[done], start_of(done)) }
    invariant has_letters_only_in(notes, 0, index)

    bars = bars_of(turn, index)
    prove identical(tune_at(index, notes + bars), tune_at(index, bars))
    prove every done in 0..index { identical(tune_at(done, notes + bars), tune_at(done, notes)) }
    notes.append(bars)
  }

  ending = delayed(coda(), opening_ticks + turns.size * ticks_per_turn)
  prove has_no_letters(ending)

  notes.append(ending)
  Piece { tick: marching_tick, notes }
}

// An exchange with its accompaniment, at its place in the march.
fn bars_of(turn: Turn, index: Size) -> List<Note> {
  claim tells(tune_at(index, result), turn, start_of(index))
  claim has_letters_only_in(result, index, index + 1)

  start = opening_ticks + index * ticks_per_turn
  tune = turn_tune(turn)
  (melody, backing) = (delayed(tune, start), delayed(accompaniment(tune), start))
  prove tells(melody, turn, start)
  prove every note in melody {
    note.spot is not none and start <= note.start < start + ticks_per_turn
  }

  prove has_no_letters(backing)
  melody + backing
}

// Which exchange is being played at this tick. It's negative in the opening, and past the last
// exchange in the coda.
pub fn turn_at(tick: Int) -> Int {
  claim start_of(result) <= tick < start_of(result + 1)

  (tick - opening_ticks).floor_div(ticks_per_turn)
}

// The call and then its answer, with a note for each letter.
pub fn turn_tune(turn: Turn) -> List<Note> {
  claim tells(result, turn, 0)
  claim every note in result { note.spot is not none and 0 <= note.start < ticks_per_turn }

  pair_notes(turn.exchange.call, turn.leader)
    + delayed(pair_notes(turn.exchange.answer, turn.leader.other()), 2 * ticks_per_bar)
}

// Each chord's notes, in semitones from the tonic.
table Chord   | root: Int | third: Int | fifth: Int {
  home        | 0         | 4          | 7
  relative    | -3        | 0          | 4
  subdominant | 5         | 9          | 12
  dominant    | -5        | -1         | 2
}

fn Chord.has(self, pitch: Int) -> Bool {
  [@root, @third, @fifth].any(interval => (pitch - tonic - interval).floor_mod(octave) == 0)
}

// The bars go through the chords in order, but skip any that lacks the word's last note.
fn chord_for(bar: Int, held_pitch: Int) -> Chord {
  in_order = List.filled_by(Chord.all.size, skipped => Chord.all[(bar + skipped) % Chord.all.size])
  in_order.first_where(chord => chord.has(held_pitch)) else panic("a note isn't in the scale")
}

fn accompaniment(tune: [Note]) -> List<Note> {
  claim has_no_letters(result)

  var notes: List<Note> = [Note { instrument: :cymbal, start: 0, length: 1, loudness: 0.4 }]
  for bar in 0..bars_per_turn {
    held =
      tune.last_where(note => note.start / ticks_per_bar == bar) else panic("a bar has no word")
    notes.append(delayed(oom_pah(chord_for(bar, held.pitch)), bar * ticks_per_bar))
  }

  notes
}

// The tuba takes the beats, and the horn and the snare take the gaps between them.
fn oom_pah(chord: Chord) -> List<Note> {
  var notes = List<Note>()
  for beat, bass in [chord.root, chord.fifth - octave] {
    start = 4 * beat
    notes.push(Note {
      instrument: :tuba,
      pitch: tonic - 2 * octave + bass,
      start,
      length: 2,
      loudness: 0.75,
    })

    notes.push(Note { instrument: :snare, start: start + 2, length: 1, loudness: 0.35 })
    for interval in [chord.third, chord.fifth] {
      notes.push(Note {
        instrument: :horn,
        pitch: tonic - octave + interval,
        start: start + 2,
        length: 1,
        loudness: 0.4,
      })
    }
  }

  notes
}

fn drum_roll() -> List<Note> {
  List.filled_by(ticks_per_bar, start => Note {
    instrument: :snare,
    start,
    length: 1,
    loudness: 0.3 + 0.08 * F64(start),
  })
}

fn opening() -> List<Note> {
  claim has_no_letters(result)

  drum_roll() + delayed(tutti(0, 1) + tutti(1, 1) + tutti(2, 5), ticks_per_bar)
}

// The band climbs to the tonic from two whole tones below, and holds it.
fn coda() -> List<Note> {
  claim has_no_letters(result)

  crash: List<Note> = [Note { instrument: :cymbal, start: ticks_per_bar, length: 4 }]
  lowered(tutti(0, 3) + tutti(3, 1), 4)
    + lowered(tutti(4, 3) + tutti(7, 1), 2)
    + tutti(ticks_per_bar, 2 * ticks_per_bar)
    + drum_roll()
    + crash
}

fn lowered(notes: [Note], semitones: Int) -> List<Note> {
  notes.map(note => Note { ..note, pitch: note.pitch - semitones })
}
