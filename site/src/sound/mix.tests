import math { tau }
import ../music/fanfare { fanfare }
import ../music/phrases
import ../rules/call { Call }
import ../rules/evening { Turn, lamp_count }
import ../rules/songbook { Songbook }
import ../rules/word { pair }

// How strong a frequency is during the tenth of a second from `seconds`.
fn level(samples: [F32], seconds: F64, frequency: F64) -> F64 {
  var along = 0.0, across = 0.0
  for at, sample in samples[samples_in(seconds)..samples_in(seconds + 0.1)] {
    angle = tau * frequency * F64(at) / F64(sample_rate)
    along += F64(sample) * angle.cos()
    across += F64(sample) * angle.sin()
  }

  along.hypot(across)
}

fn peak(samples: [F32]) -> F64 { samples.map(sample => F64(sample).abs()).max() else 0.0 }

test "each of TAP's notes is heard in tune, at its own time" {
  (seconds, frequency) = each((0.08, 311.1), (0.35, 415.3), (0.62, 523.3))
  heard = record(phrases.word(pair("TAP TAPE").first, :first)).right
  semitone = 2.0.pow(1.0 / 12.0)
  expect level(heard, seconds, frequency) > 3.0 * level(heard, seconds, frequency * semitone)
  expect level(heard, seconds, frequency) > 3.0 * level(heard, seconds, frequency / semitone)
}

test "a trumpet's overtones are stronger than its fundamental" {
  heard = record(phrases.word(pair("A A").first, :first)).right
  expect level(heard, 0.1, 3.0 * 415.3) > level(heard, 0.1, 415.3)
}

test "the saucer is heard from the left, and the player from the right" {
  saucer = record(phrases.pair(pair("TAP TAPE"), :saucer))
  player = record(phrases.pair(pair("TAP TAPE"), :player))
  expect peak(saucer.left) > peak(saucer.right) and peak(player.right) > peak(player.left)
}

test "a phrase is loud enough to hear, doesn't clip, and ends in silence" {
  piece = each(
    phrases.cheer(),
    phrases.shrug(),
    phrases.pair(pair("DULL LULLED"), :saucer),
    phrases.letter('E', :first, 0),
  )
  heard = record(piece).left
  expect 0.15 < peak(heard) < 0.95
  expect peak(heard[..4]) < 0.01 and peak(heard[heard.size - 200..]) < 0.005
}

test "a note on any instrument is heard when it's due, however late in the piece" {
  instrument = each(Instrument.all)
  start = each(1, 100)
  notes: List<Note> = [Note { instrument, pitch: 60, start, length: 2 }]
  heard = record(Piece { tick: 100ms, notes })
  onset = start * sample_rate / 10
  for samples in [heard.left, heard.right] {
    expect peak(samples[..onset - 1]) == 0.0
      and peak(samples[onset..onset + sample_rate / 20]) > 0.05
  }
}

test "notes that sound together are all heard" {
  pitches = [60, 67, 76]
  notes = pitches.map(pitch => Note { instrument: :horn, pitch, start: 0, length: 4 })
  heard = record(Piece { tick: 100ms, notes }).left
  for frequency in [261.6, 392.0, 659.3] {
    expect level(heard, 0.1, frequency) > 3.0 * level(heard, 0.1, frequency * 2.0.pow(1.0 / 12.0))
  }
}

test "every letter of the longest fanfare stands out from its accompaniment" {
  set_time_limit(2m)
  exchange = Call(pair("TRIANGLE ELGNAIRT"), :village)
    .judge(pair("STRESSED DESSERTS"), Songbook("stressed desserts"))
  turns = List.filled_by(lamp_count, at => Turn {
    leader: if at < 6 { :saucer } else { :player },
    exchange,
  })

  piece = fanfare(turns)
  heard = record(piece).left
  backing = record(Piece { ..piece, notes: piece.notes.filter(note => note.spot is none) }).left
  tune = piece.notes.filter(note => note.spot is not none)
  expect tune.size == lamp_count * 32
  for note in tune {
    from = samples_in(0.115 * F64(note.start) + 0.04)
    expect peak(List.filled_by(samples_in(0.04), at => heard[from + at] - backing[from + at])) > 0.1
  }
}
