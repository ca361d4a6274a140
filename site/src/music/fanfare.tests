import ../rules/call { Call }
import ../rules/evening { lamp_count }
import ../rules/songbook { Songbook }
import ../rules/word { Letter, pair }
import ./note { Spot }

fn turn(leader: Side, call: Str, answer: Str) -> Turn {
  exchange = Call(pair(call), :village).judge(pair(answer), Songbook(answer)) catch _ {
    panic("that's no answer")
  }

  Turn { leader, exchange }
}

fn two_turns() -> List<Turn> {
  [turn(:saucer, "TAP TAPE", "PIN PINE"), turn(:player, "ON NO", "TOP OTP")]
}

test "the fanfare plays every exchange in order, with each side on its own instrument" {
  tune =
    fanfare(two_turns()).notes.filter(note => note.spot is not none).sorted_by(note => note.start)
  tap_tape: List<Int> = [51, 56, 60, 51, 56, 60, 63]
  pin_pine: List<Int> = [72, 70, 65, 72, 70, 65, 75]
  on_no: List<Int> = [60, 65, 65, 60]
  top_otp: List<Int> = [51, 48, 60, 48, 51, 60]
  expect tune.map(note => note.pitch) == tap_tape + pin_pine + on_no + top_otp
  expect tune.map(note => note.instrument.name.first_bytes(3)).join("")
    == "tro".repeat(7) + "tru".repeat(11) + "tro".repeat(6)
  expect tune.map(note => turn_at(note.start)) == List.filled(14, 0) + List.filled(10, 1)
}

test "a fanfare of any length has each exchange's own tune in its own four bars" {
  count = each(1..=lamp_count)

  // No two of these have the same tune, since they differ in size or in their first letter.
  turns = List.filled_by(count, at => {
    first = "DROT"[at % 4..at % 4 + 1] + "A".repeat(1 + at / 4)
    turn(if at < 5 { :saucer } else { :player }, "{first} {first}E", "{first}N {first}NE")
  })

  piece = fanfare(turns)
  tune = piece.notes.filter(note => note.spot is not none)
  expect piece.ticks() == (2 + 4 * count + 3) * ticks_per_bar
  expect tune.size == turns.sum(played => turn_tune(played).size)
  for at, played in turns {
    expect tune.filter(note => turn_at(note.start) == at)
      == delayed(turn_tune(played), 16 + 32 * at)
  }
}

test "each exchange adds four bars, between two of opening and three of coda" {
  expect fanfare(two_turns()[..1]).ticks() == 9 * ticks_per_bar
  expect fanfare(two_turns()).ticks() == 13 * ticks_per_bar
  expect turn_at(15) == -1 and turn_at(16) == 0 and turn_at(80) == 2
}

test "whatever letter a word ends on, there's a chord that has its note" (letter: Letter) {
  bar = each(0..bars_per_turn)
  held = melody.letter_note(letter, Spot { side: :saucer, half: :first, index: 0 }, 0, 1)
  expect chord_for(bar, held.pitch).has(held.pitch)
}

expect chord_for(0, tonic + 7) == :home and chord_for(1, tonic + 7) == :dominant
