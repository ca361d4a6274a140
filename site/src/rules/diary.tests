import random
import ./deal/rounds { call_count }
import ./saucer
import ./word { pair }

fn entry(call: Str, answer: Str, player_led: Bool = false) -> Entry {
  Entry { call: spelling_of(pair(call)), answer: spelling_of(pair(answer)), player_led }
}

fn expect_to_come_back(played: Evening, seed: u32, book: Songbook) {
  saved = json.encode(diary_of(played, seed))
  restored = json.decode<Diary>(saved).replay(book) else panic("the diary was refused")
  expect restored.band == played.band and restored.called_in_after == played.called_in_after
  expect restored.calls == played.calls and restored.turns == played.turns
}

test "an evening of answers, passes and a lead comes back as it was at each point" {
  answered = each(0b000000, 0b000001, 0b101010, 0b111111)
  book = songbook.built_in()
  band = each(Band.all)
  var played = Evening(band, deal.calls(7, band, book))
  for round in 0..call_count {
    if (answered >> round) & 1 == 1 {
      _ = played.answer(Call(played.calls[0], band).answers(book)[0], book)
    } else {
      played.pass(1)
    }

    expect_to_come_back(played, 7, book)
  }

  played.add_lead(Call(pair("ZORP ZORPE"), band).judge(pair("PLAN PLANE"), book))
  expect_to_come_back(played, 7, book)
}

// These take from one to three steps. Some are calls of the saucer's too, which can be led only if
// they weren't answered.
const leads: List<Text> = [
  "TAP TAPE", "STAR RATS", "TOP STOP", "A AT", "ZORP ZORPY", "QZX SXZQ", "STRESSED DESSERTS",
  "SALT SLAT", "QZX SQZXED", "XYZ ZYX", "UU SUU", "PAN SNAP", "BAD BAND",
]

test "an evening comes back at each point on its way to twelve lamps" (
  seed: u32,
  answered: [Bool; 6],
) {
  set_time_limit(2m)
  expect_every_point_to_come_back(:village, leads, seed, answered)
}

test "a big-band evening comes back at each point on its way to twelve lamps" {
  set_time_limit(2m)
  seed = each(0..4)
  big_leads: List<Text> = [
    "CAT DOG", "MOUSE MICE", "SHIFT HIT", "EARTH HEART", "SING SANG", "TAPE TAP",
  ]
  answered = List.filled_by(6, round => (round + seed) % 3 > 0)
  expect_every_point_to_come_back(:big, big_leads + leads[..6], u32(seed), answered)
}

fn expect_every_point_to_come_back(band: Band, texts: [Text], seed: u32, answered: [Bool]) {
  book = songbook.built_in()
  var played = Evening(band, deal.calls(seed, band, book)), rng = random.new(seed)
  for is_answered in answered {
    answer =
      rng.choice(Call(played.calls[0], band).answers(book)) else panic("a call has no answer")
    if is_answered { _ = played.answer(answer, book) } else { played.pass(1) }
    expect_to_come_back(played, seed, book)
  }

  for text in rng.sample(texts, texts.size) {
    if played.objection_to(pair(text)) is not none { continue }
    :imitation(exchange) =
      saucer.reply_to(pair(text), band, book, [], rng.below(100)) else panic("a lead has no reply")
    played.add_lead(exchange)
    expect_to_come_back(played, seed, book)
  }

  expect played.is_full()
}

test "a diary that play couldn't have written is refused" {
  good = entry("TAP TAPE", "PIN PINE")
  entries: List<Entry> = each(
    [entry("TAP TAPE", "PAL PEAL")],
    [entry("TAP TAPE", "ZORP ZORPE")],
    [entry("CAN CANE", "PIN PINE")],
    [entry("CAT DOG", "PIN PINE", player_led: true)],
    [good, good],
    [Entry { ..good, answer: Spelling { first: "", second: "7" } }],
  )
  book = songbook.built_in()
  expect Diary { seed: 1, calls_left: 0, entries }.replay(book) is none
  expect Diary { seed: 1, calls_left: 6, entries: [good] }.replay(book) is none
  expect Diary { seed: 1, calls_left: 5, entries: [good] }.replay(book) is not none
}

test "a diary is judged by the band that it names, or by the village band if it names none" {
  book = songbook.built_in()
  entries = [entry("CAT DOG", "CATS DOGS", player_led: true)]
  expect Diary { seed: 1, calls_left: 0, entries, band: :big }.replay(book) is not none
  expect Diary { seed: 1, calls_left: 0, entries, band: :village }.replay(book) is none
  expect json.decode<Diary>(`{"seed":1,"calls_left":6,"entries":[]}`).band == :village
}

test "an evening comes back at each point, whenever the big band is called in" {
  set_time_limit(2m)
  (book, lit) = (songbook.built_in(), each(0..12))
  var played = Evening(:village, deal.calls(lit, :village, book))
  for _ in 0..min(lit, 3) {
    _ = played.answer(Call(played.calls[0], :village).answers(book)[0], book)
  }

  played.pass(played.calls.size)
  for letter in "ABCDEFGHIJKL".chars {
    if played.turns.size == lit {
      played.call_in_big_band()
      expect_to_come_back(played, u32(lit), book)
    }

    // The big band would refuse the village band's answer, and the other way round.
    (lead, reply) = if played.band == :village {
      ("WXYZ{letter} {letter}WXYZ", "PEARS SPEAR")
    } else {
      ("SING{letter} SANG{letter}", "RING RANG")
    }

    if played.is_full() { break }
    played.add_lead(Call(pair(lead), played.band).judge(pair(reply), book))
    expect_to_come_back(played, u32(lit), book)
  }

  expect played.is_full() and played.band == :big
}

test "a diary is refused unless the big band was called in where play could have done it" {
  book = songbook.built_in()
  entries = [
    entry("TAP TAPE", "PIN PINE"),
    entry("EARTH HEART", "PEARS SPEAR", player_led: true),
    entry("SING SANG", "RING RANG", player_led: true),
  ]
  good = Diary { seed: 1, calls_left: 0, entries, called_in_after: 2 }
  expect good.replay(book)?.band == :big
  for lit in [0, 1, 3, 4] {
    expect Diary { ..good, called_in_after: u8(lit) }.replay(book) is none
  }

  empty = Diary { seed: 1, calls_left: 0, entries: [], called_in_after: 0 }
  expect empty.replay(book)?.band == :big
  expect Diary { ..empty, called_in_after: 1 }.replay(book) is none
  expect Diary { ..empty, calls_left: 1 }.replay(book) is none
  expect Diary { ..empty, band: :big }.replay(book) is none
}
