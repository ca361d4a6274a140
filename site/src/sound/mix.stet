// Turns a piece into stereo samples: each note is synthesized, placed on the bandstand, and given
// the echo of the village green.
import ../music/note { Instrument, Note, Piece }
import ./brass { Timbre }
import ./drums

pub const sample_rate = 44_100

// Each note stops a little early, so that a repeated note is tongued afresh.
const tonguing_seconds = 0.035
const echo_seconds = 0.9
const master_volume = 0.17

// The samples are between -1 and 1.
pub data Recording { left: List<F32>, right: List<F32> }

// How far to the right each player stands, from 0 to 1.
table position_of(instrument: Instrument) -> F64 {
  :tuba             => 0.3
  :trombone         => 0.35
  :snare or :cymbal => 0.5
  :horn             => 0.55
  :trumpet          => 0.68
}

pub fn record(piece: Piece) -> Recording {
  tick_seconds = F64(piece.tick.ms()) / 1000.0
  size = samples_in(tick_seconds * F64(piece.ticks()) + echo_seconds)
  var left = List.filled(size, F32(0.0)), right = List.filled(size, F32(0.0))
  for note in piece.notes {
    samples = perform(note, tick_seconds * F64(note.length) - tonguing_seconds)
    start = samples_in(tick_seconds * F64(note.start))
    position = position_of(note.instrument)
    add_in(edit left[start..], samples, (1.0 - position).sqrt())
    add_in(edit right[start..], samples, position.sqrt())
  }

  // The two ears hear slightly different echoes.
  Recording {
    left: finish(left, [1687, 1601, 2053, 2251]),
    right: finish(right, [1733, 1559, 2089, 2203]),
  }
}

fn samples_in(seconds: F64) -> Size {
  (seconds * F64(sample_rate)).to_int() else panic("a time has to be a number")
}

fn perform(note: Note, seconds: F64) -> List<F64> {
  rate = F64(sample_rate)
  timbre = match note.instrument {
    :snare => return drums.snare(1.6 * note.loudness, rate)
    :cymbal => return drums.cymbal(1.4 * note.loudness, rate)
    :tuba => Timbre { formant: 260.0, attack: 0.045 }
    :trombone => Timbre { formant: 640.0, attack: 0.035 }
    :horn => Timbre { formant: 450.0, attack: 0.04 }
    :trumpet => Timbre { formant: 1350.0, attack: 0.025 }
  }

  brass.blow(timbre, brass.frequency_of(note.pitch), seconds, note.loudness, rate)
}

fn add_in(edit track: [F32], samples: [F64], gain: F64) {
  for at in 0..min(track.size, samples.size) { track[at] += F32(gain * samples[at]) }
}

// Adds a fading echo for each delay, and rounds off any peak that would clip.
fn finish(dry: [F32], delays: [Size]) -> List<F32> {
  var wet: List<F32> = dry
  for delay in delays { add_echo(edit wet, dry, delay) }
  for edit sample in wet { sample = F32((master_volume * F64(sample)).tanh()) }
  wet
}

// Each repeat is quieter and duller than the last.
fn add_echo(edit wet: [F32], dry: [F32], delay: Size) {
  var line = List.filled(delay, 0.0), dulled = 0.0
  for at, sample in dry {
    slot = at % delay
    dulled += 0.45 * (line[slot] - dulled)
    line[slot] = F64(sample) + 0.72 * dulled
    wet[at] += F32(0.085 * dulled)
  }
}
