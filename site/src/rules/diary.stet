// An evening as it's saved across a reload. Only the words are kept, and they're judged afresh when
// they're read back, so nothing gets into the fanfare by way of storage that couldn't by play.
import json { Json }
import ./band { Band }
import ./call { Call }
import ./deal/deal
import ./evening { Evening, Turn, are_different, lamp_count, round_of }
import ./songbook { Songbook }
import ./word { Pair, longest_word, read_word, spell }

pub data Spelling { first: Text, second: Text }
pub data Entry { call: Spelling, answer: Spelling, player_led: Bool }

pub data Diary {
  seed: u32,
  calls_left: u8,
  entries: List<Entry>,
  band: Band = :village,        // The one that began the evening. The oldest diaries name none.
  called_in_after: u8? = none,  // How many entries came before the big band was called in.
}

Spelling is Json
Entry is Json { player_led as "band_led" }  // Diaries have always been saved with that name.
pub Diary is Json

// Whether the diary has the evening's bands, and its words, turn by turn.
pub spec fn Diary.describes(self, played: Evening) -> Bool {
  @band == played.first_band()
    and @called_in_after.map(lit => Size(lit)) == played.called_in_after
    and @calls_left == played.calls.size
    and @entries.size == played.turns.size
    and every at, entry in @entries { entry.describes(played.turns[at]) }
}

// Whether it's the diary of an evening that was dealt these calls, and played with this songbook.
spec fn Diary.records(self, played: Evening, dealt: [Pair], book: Songbook) -> Bool {
  @describes(played)
    and played.dealt == dealt
    and every turn in played.turns { is_playable(turn, book) }
}

spec fn Entry.describes(self, turn: Turn) -> Bool {
  @player_led == (turn.leader == :player)
    and @call.describes(turn.exchange.call)
    and @answer.describes(turn.exchange.answer)
}

spec fn Spelling.describes(self, pair: Pair) -> Bool {
  @first.bytes == pair.first.map(letter => u8(letter))
    and @second.bytes == pair.second.map(letter => u8(letter))
}

// Whether a turn could come about on the page, where it's judged by this songbook and its words can
// be typed.
pub spec fn is_playable(turn: Turn, book: Songbook) -> Bool {
  (call, answer) = (turn.exchange.call, turn.exchange.answer)
  book.words.has(answer.first)
    and book.words.has(answer.second)
    and turn.exchange.has_clearest_recipe(book)
    and can_be_typed(call)
    and can_be_typed(answer)
}

spec fn can_be_typed(pair: Pair) -> Bool {
  1 <= pair.first.size <= longest_word and 1 <= pair.second.size <= longest_word
}

pub fn diary_of(played: Evening, seed: u32) -> Diary {
  claim result.seed == seed and result.describes(played)

  entries = played.turns.map(turn => Entry {
    call: spelling_of(turn.exchange.call),
    answer: spelling_of(turn.exchange.answer),
    player_led: turn.leader == :player,
  })

  Diary {
    seed,
    calls_left: u8(played.calls.size),
    entries,
    band: played.first_band(),
    called_in_after: played.called_in_after.map(lit => u8(lit)),
  }
}

fn spelling_of(pair: Pair) -> Spelling {
  claim result.describes(pair)

  Spelling { first: spell(pair.first), second: spell(pair.second) }
}

fn Spelling.pair(self) -> Pair {
  claim every pair: Pair {
    if @describes(pair) and can_be_typed(pair) { succeeds and result == pair }
  }

  Pair { first: read_word(@first), second: read_word(@second) }
}

// Plays the evening through again. This is none if the rules refuse any of it.
pub fn Diary.replay(self, book: Songbook) -> Evening? {
  // Whatever is in the diary, no unlisted answer gets in.
  claim if result is some(restored) {
    restored.first_band() == @band
      and restored.dealt == deal.calls(@seed, @band, book)
      and every turn in restored.turns { is_playable(turn, book) }
  }

  @replay_with(deal.calls(@seed, @band, book), book)
}

fn Diary.replay_with(self, dealt: [Pair], book: Songbook) -> Evening? {
  proved require dealt.size <= lamp_count, are_different(dealt)

  // An evening comes back as it was.
  claim every saved: Evening {
    if @records(saved, dealt, book) {
      result is some(restored)
        and restored.band == saved.band
        and restored.called_in_after == saved.called_in_after
        and restored.calls == saved.calls
        and restored.turns == saved.turns
    }
  }

  var played = Evening(@band, dealt)
  for at, entry in @entries {
    invariant played.first_band() == @band and played.dealt == dealt and played.turns.size == at
    invariant every saved: Evening {
      if @records(saved, dealt, book) { leads_up_to(played, saved) }
    }

    @call_in_if_due(edit played)
    replay_entry(edit played, entry, book) catch _ { return none }
  }

  @call_in_if_due(edit played)
  if @called_in_after is not none and played.called_in_after is none { return none }
  if @calls_left > played.calls.size { return none }
  played.pass(played.calls.size - @calls_left)
  played
}

// The big band is called in only for a lead, so any calls that are left were passed.
fn Diary.call_in_if_due(self, edit played: Evening) {
  if @called_in_after is some(lit) and lit == played.turns.size and played.band == :village {
    played.pass(played.calls.size)
    played.call_in_big_band()
  }
}

// Whether the saved evening could go on from this one.
spec fn leads_up_to(played: Evening, saved: Evening) -> Bool {
  played.first_band() == saved.first_band()
    and (played.called_in_after == saved.called_in_after
      or (played.called_in_after is none
        and saved.called_in_after is some(lit)
        and lit >= played.turns.size))
    and played.dealt == saved.dealt
    and played.turns.size <= saved.turns.size
    and played.turns == saved.turns[..played.turns.size]
    and played.calls.size >= saved.calls.size
    and every at in played.turns.size..saved.turns.size {
      saved.turns[at].leader == :player
        or round_of(saved.turns[at], saved.dealt) >= played.dealt.size - played.calls.size
    }
}

// Any call that came before this entry, and has none of its own, was passed.
fn replay_entry(edit played: Evening, entry: Entry, book: Songbook) {
  spec before = old played
  spec at = before.turns.size
  claim played.band == before.band and played.called_in_after == before.called_in_after
  claim played.dealt == before.dealt
  claim if succeeds {
    played.turns.size == at + 1
      and played.turns[..at] == before.turns
      and is_playable(played.turns[at], book)
  }

  claim every saved: Evening {
    if leads_up_to(before, saved)
        and at < saved.turns.size
        and before.band == saved.turns[at].exchange.band
        and entry.describes(saved.turns[at])
        and is_playable(saved.turns[at], book) {
      succeeds and leads_up_to(played, saved)
    }
  }

  (call, answer) = (entry.call.pair(), entry.answer.pair())
  if entry.player_led {
    played.pass(played.calls.size)
    played.add_lead(Call(call, played.band).judge(answer, book))
  } else {
    played.pass(played.calls.find(call) else played.calls.size)
    _ = played.answer(answer, book)
  }
}

// The whole way from an evening to the text in storage, and back. A deal panics if the songbook
// is too small, so the last line takes it that dealing again from the diary's seed returns.
pub proof fn a_reload_changes_nothing(played: Evening, seed: u32, book: Songbook) {
  require played.dealt == deal.calls(seed, played.first_band(), book),
    every turn in played.turns { is_playable(turn, book) }
  claim json.try_decode<Diary>(json.encode(diary_of(played, seed))) is some(diary)
    and diary.seed == seed
    and diary.replay_with(played.dealt, book) is some(restored)
    and restored.band == played.band
    and restored.called_in_after == played.called_in_after
    and restored.calls == played.calls
    and restored.turns == played.turns
    and if diary.replay(book) returns replayed { identical(replayed, some(restored)) }
}
