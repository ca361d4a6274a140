import ./call { Miss }
import ./word { pair, spell }

fn book() -> Songbook { Songbook("tap tape pin pine pal peal star rats top pot") }

fn reversal(lead: Str) -> Exchange {
  Call(pair(lead), :village).judge(pair("STAR RATS"), book()) catch _ {
    panic("that isn't a reversal")
  }
}

test "a miss leaves the call waiting, and an answer moves on to the next" {
  var evening = Evening(:village, [pair("TAP TAPE"), pair("STAR RATS")])
  expect evening.answer(pair("PAL PEAL"), book()) fails Miss.different_change
  expect evening.calls.size == 2 and evening.turns.is_empty()
  _ = evening.answer(pair("PIN PINE"), book())
  expect evening.calls == [pair("STAR RATS")]
  expect evening.words_heard().map(heard => spell(heard)) == ["TAP", "TAPE", "PIN", "PINE"]
}

test "the player leads only once the saucer's calls are answered or passed" {
  var evening = Evening(:village, [pair("TAP TAPE")])
  expect evening.leader() == :saucer
  expect evening.add_lead(reversal("LIVE EVIL")) fails Refusal.out_of_turn
  evening.pass(1)
  expect evening.leader() == :player and evening.turns.is_empty()
  expect evening.answer(pair("PIN PINE"), book()) fails Refusal.out_of_turn
  evening.add_lead(reversal("LIVE EVIL"))
  expect evening.turns.map(turn => turn.leader) == [:player]
}

test "a lead has to change its word, and can't light a second lamp" {
  var evening = Evening(:village, [])
  expect evening.objection_to(pair("TAP TAP")) == :unchanged
  evening.add_lead(reversal("LIVE EVIL"))
  expect evening.objection_to(pair("LIVE EVIL")) == :repeated
  expect evening.objection_to(pair("EVIL LIVE")) is none
}

test "there's room for twelve exchanges" {
  var evening = Evening(:village, [])
  for letter in "ABCDEFGHIJKL".chars { evening.add_lead(reversal("{letter}XYZ ZYX{letter}")) }
  expect evening.is_full()
  expect evening.add_lead(reversal("LIVE EVIL")) fails Refusal.lamps_full
}

test "a call that was answered can't be led, but one that was passed can" {
  var evening = Evening(:village, [pair("TAP TAPE"), pair("LIVE EVIL")])
  _ = evening.answer(pair("PIN PINE"), book())
  evening.pass(1)
  expect evening.objection_to(pair("TAP TAPE")) == :repeated
  expect evening.objection_to(pair("LIVE EVIL")) is none
}

test "an evening judges by its own band's steps" {
  (calls, listed) = ([pair("EARTH HEART")], Songbook("ash has pears spear"))
  var village = Evening(:village, calls), big = Evening(:big, calls)
  expect village.answer(pair("ASH HAS"), listed) fails Miss.different_change
  expect big.answer(pair("PEARS SPEAR"), listed) fails Miss.different_change
  expect village.answer(pair("PEARS SPEAR"), listed).recipe.size == 3
  expect big.answer(pair("ASH HAS"), listed).recipe.size == 2
}

test "calling in the big band keeps the exchanges so far, and leaves room for twelve in all" {
  var evening = Evening(:village, [pair("TAP TAPE")])
  _ = evening.answer(pair("PIN PINE"), book())
  evening.add_lead(reversal("LIVE EVIL"))
  before = copy evening.turns
  evening.call_in_big_band()
  expect evening.band == :big and evening.first_band() == :village
  expect evening.turns == before and evening.leader() == :player
  expect evening.objection_to(pair("LIVE EVIL")) == :repeated

  for letter in "ABCDEFGHIJ".chars {
    evening.add_lead(Call(pair("{letter}XYE {letter}XY"), :big).judge(pair("PINE PIN"), book()))
  }

  expect evening.is_full() and evening.turns[..2] == before
}
