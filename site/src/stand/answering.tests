import test_tabs { css, wait }
import ../rules/band { Band }
import ../sound/speaker { Speaker }
import ../helpers {
  FakeSpeaker, NoOldPages, answer, carry_on_from, fields, heading, hint, lamps_lit, lead,
  reload_and_carry_on, remark, start, start_over, tiles, type_pair,
}
import ../old_pages { OldPages }

with test_tabs, Speaker = FakeSpeaker {}, OldPages = NoOldPages {}

test "picking PIN and PINE answers the first call" {
  tab = start()
  expect heading(tab) == "The saucer plays TAP → TAPE" and tab.is_visible("Call 1 of 6")
  tab.click("PIN")
  tab.click("PINE")
  tab.click("Play my answer")
  wait(3s)
  expect heading(tab) == "The saucer understands!" and lamps_lit(tab) == 1
  tab.click("Next call")
  expect tab.is_visible("Call 2 of 6") and fields(tab) == ("", "")
}

test "a miss doesn't spell out a word that the songbook leaves out" {
  tab = start()
  answer(tab, "rap", "reap")
  expect remark(tab)
    == "Not quite. The saucer's change doesn't turn RAP into REAP, or any other word in the songbook."
}

test "a card can be put back, and a third card begins a new pair" {
  tab = start()
  tab.click("PINE")
  tab.click("PIN")
  tab.click("PINE")
  expect fields(tab) == ("", "PIN") and tab.texts(css(".cards [aria-pressed=true]")) == ["PIN"]
  type_pair(tab, "one", "two")
  tab.click("PINE")
  expect fields(tab) == ("PINE", "")
}

test "a hint gives the recipe, and lasts for one call" {
  tab = start()
  tab.click("Hint")
  expect tab.texts(css(".hint")) == ["Hint: add E at the end. Try starting from PIN."]
  tab.click("Pass")
  expect heading(tab) == "One answer was PIN → PINE" and lamps_lit(tab) == 0
  expect (tiles(tab, "saucer"), tiles(tab, "player")) == ("TAP → TAPE", "PIN → PINE")
  tab.click("Next call")
  expect tab.is_visible("Call 2 of 6") and tab.count(css(".hint")) == 0
}

test "all six calls can be answered from the cards, starting from each hint's word" {
  set_time_limit(2m)
  tab = start(each(Band.all))
  for round in 1..=6 {
    tab.click("Hint")
    first = hint(tab).first
    cards = tab.texts(css(".cards button"))
    expect cards.size == 12 and cards.has(first)
    for second in cards {
      if lamps_lit(tab) < round and second != first { answer(tab, first, second) }
    }

    expect lamps_lit(tab) == round
    tab.click(if round < 6 { "Next call" } else { "Take the lead" })
  }
}

test "each kind of miss at the big band's first call is explained" {
  tab = start(:big)
  expect heading(tab) == "The saucer plays TAPE → TAP"
  for (first, second, expected) in [
    ("pink", "pin", "Not quite. The saucer's change doesn't work on PINK."),
    ("at", "at", "Not quite. The saucer's change doesn't work on AT."),
    ("tap", "tape", "Not quite. The saucer's change doesn't work on TAP."),
    ("pine", "pie", "Not quite. The saucer's change turns PINE into PIN, not PIE."),
    (
      "pin",
      "pine",
      "So close! That's the right change, but backward. Try the words the other way round.",
    ),
    ("tape", "tap", "That's only an echo. Make the same change to a different word."),
    ("zorp", "pin", "ZORP isn't in the band's songbook. Try another word."),
  ] {
    answer(tab, first, second)
    expect remark(tab) == expected and lamps_lit(tab) == 0
  }
}

test "the big band's first call can be answered by either of its recipes" {
  (first, second, step) =
    each(("pine", "pin", "Drop the E at the end"), ("steep", "step", "Drop the E in fourth place"))
  tab = start(:big)
  tab.click("Hint")
  expect tab.texts(css(".hint")) == ["Hint: drop the E at the end. Try starting from PINE."]
  answer(tab, first, second)
  expect lamps_lit(tab) == 1 and tab.texts(css(".recipe ol .step")) == [step]
}

test "TIMER and TIGER aren't both dealt for TIMERS → TIGERS, but they count if they're typed" {
  tab = carry_on_from(`{"seed":4819,"calls_left":5,"entries":[],"band":"big"}`)
  cards = tab.texts(css(".cards button"))
  expect heading(tab) == "The saucer plays TIMERS → TIGERS" and cards.size == 12
  expect not (cards.has("TIMER") and cards.has("TIGER"))
  answer(tab, "timer", "tiger")
  expect heading(tab) == "The saucer understands!" and lamps_lit(tab) == 1
}

test "a saved evening is dealt the call, the cards and the hint that it always was" {
  (seed, calls_left, call, cards, first) = each(
    (7, 3, "GOAT → POT", "GAIT PER AGAIN PAL GEAR GALA PAIN GAIN GRAY PIT PRY PIN", "GRAY"),
    (
      4819,
      5,
      "TIMERS → TIGERS",
      "GOOSE MOOSE MAIN GATED FROG DRAM GUST MATED DRAG FROM GAIN MUST",
      "MAIN",
    ),
    (33786988, 2, "PENS → SEWS", "PINK SOLD PLAN PAN SALE SEW POND SAW SILK SLAW PANE PEN", "PAN"),
  )
  tab = carry_on_from(
    `{"seed":` + "{seed}" + `,"calls_left":` + "{calls_left}" + `,"entries":[],"band":"big"}`
  )
  expect heading(tab) == "The saucer plays {call}" and tab.is_visible("Call {7 - calls_left} of 6")
  expect tab.texts(css(".cards button")).join(" ") == cards
  tab.click("Hint")
  expect hint(tab).first == first
}

test "GOAT → POT has a hint of two steps, and its cards hide a miss beside an answer" {
  tab = carry_on_from(`{"seed":7,"calls_left":3,"entries":[],"band":"big"}`)
  tab.click("Hint")
  expect tab.texts(css(".hint")) == [
    "Hint: drop the A in third place, then change the G at the front to P. Try starting from GRAY.",
  ]
  answer(tab, "gait", "pit")
  expect remark(tab).starts_with("Not quite.") and lamps_lit(tab) == 0
  answer(tab, "gear", "per")
  expect heading(tab) == "The saucer understands!" and lamps_lit(tab) == 1
}

test "a saucer that a miss has puzzled stays so through a pass, until the next call" {
  (second, is_puzzled) = each(("peal", true), ("", false))
  tab = start()
  answer(tab, "pal", second)
  tab.click("Pass")
  expect (tab.count(css(".craft.puzzled")) == 1) == is_puzzled
  tab.click("Next call")
  expect tab.count(css(".craft.waiting")) == 1 and remark(tab) == ""
}

test "a hint outlasts a miss, but not a reload or starting over" {
  tab = start()
  tab.click("Hint")
  answer(tab, "pal", "peal")
  expect tab.count(css(".hint")) == 1
  reload_and_carry_on(tab, is_fresh: true)
  expect tab.count(css(".hint")) == 0

  tab.click("Hint")
  start_over(tab)
  tab.click("Strike up the band")
  expect tab.count(css(".hint")) == 0 and remark(tab) == "" and fields(tab) == ("", "")
}

test "the calls after the first can be skipped, and then a call that was passed can be led" {
  tab = start()
  expect not tab.is_visible("Skip to leading")
  tab.click("Pass")
  tab.click("Next call")
  tab.click("Skip to leading")
  tab.reload()
  expect tab.count(css("fieldset")) == 0
  tab.click("Carry on where you left off")
  expect not tab.is_visible("Play the fanfare")
  lead(tab, "tap", "tape")
  expect heading(tab).starts_with("The saucer replies") and lamps_lit(tab) == 1
}
