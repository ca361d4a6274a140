// An evening as it's saved across a reload. Only the words are kept, and they're judged afresh when
// they're read back, so nothing gets into the fanfare by way of storage that couldn't by play.
import json { Json }
import ./call { Call }
import ./deal
import ./evening { Evening }
import ./songbook { Songbook }
import ./word { Pair, read_word, spell }

pub data Spelling { first: Text, second: Text }
pub data Entry { call: Spelling, answer: Spelling, band_led: Bool }
pub data Diary { seed: u32, calls_left: u8, entries: List<Entry> }

Spelling is Json
Entry is Json
pub Diary is Json

pub fn diary_of(played: Evening, seed: u32) -> Diary {
  entries = played.turns.map(turn => Entry {
    call: spelling_of(turn.exchange.call),
    answer: spelling_of(turn.exchange.answer),
    band_led: turn.leader == :band,
  })

  Diary { seed, calls_left: u8(played.calls.size), entries }
}

fn spelling_of(pair: Pair) -> Spelling {
  Spelling { first: spell(pair.first), second: spell(pair.second) }
}

fn Spelling.pair(self) -> Pair {
  Pair { first: read_word(@first), second: read_word(@second) }
}

// Plays the evening through again. This is none if the rules refuse any of it.
pub fn Diary.replay(self, book: Songbook) -> Evening? {
  var played = Evening(deal.calls(@seed))
  for entry in @entries {
    replay_entry(edit played, entry, book) catch _ { return none }
  }

  if @calls_left > played.calls.size { return none }
  played.pass(played.calls.size - @calls_left)
  played
}

// Any call that came before this entry, and has none of its own, was passed.
fn replay_entry(edit played: Evening, entry: Entry, book: Songbook) {
  (call, answer) = (entry.call.pair(), entry.answer.pair())
  if entry.band_led {
    played.pass(played.calls.size)
    played.add_lead(Call(call).judge(answer, book))
  } else {
    played.pass(played.calls.find(call) else played.calls.size)
    _ = played.answer(answer, book)
  }
}
