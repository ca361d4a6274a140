import random
import test_tabs { css, wait }
import ../rules/band { Band }
import ../rules/songbook
import ../sound/speaker { Speaker }
import ../helpers {
  FakeSpeaker, NoOldPages, answer, carry_on_from, fields, heading, hint, lamps_lit, lead, read_pair,
  reload_and_carry_on, remark, start, start_at, start_over, tiles, type_pair,
}
import ../old_pages { OldPages }

with test_tabs, Speaker = FakeSpeaker {}, OldPages = NoOldPages {}

test "picking PIN and PINE answers the first call" {
  tab = start()
  expect heading(tab) == "The saucer plays TAP → TAPE" and tab.is_visible("Call 1 of 6")
  tab.click("PIN")
  tab.click("PINE")
  tab.click("Play my answer")
  wait(3s)
  expect heading(tab) == "The saucer understands!" and lamps_lit(tab) == 1
  tab.click("Next call")
  expect tab.is_visible("Call 2 of 6") and fields(tab) == ("", "")
}

test "a typed answer may use another reading of the call, in either case" {
  tab = start()
  answer(tab, " step", "Steep ")
  expect tab.is_visible("STEP → STEEP changes just as TAP → TAPE does.")
}

test "an answer that leaves its word as it was lights a lamp, and isn't said to change" {
  tab = start_at("BOLT → BLOT")
  answer(tab, "book", "book")
  expect lamps_lit(tab) == 1
  expect tab.is_visible("The recipe for BOLT → BLOT leaves BOOK as it was, and that counts.")
}

test "whatever counts as an answer to a swap, the sheet says truly what became of its word" {
  set_time_limit(2m)
  text = each("SALT → SLAT", "FORM → FROM", "DEAL → LEAD", "DAIRY → DIARY")
  answers = Call(read_pair(text), :village).answers(songbook.built_in())
  var rng = random.new(1)
  for changes in [true, false] {
    drawn = rng.choice(answers.filter(it => (it.first != it.second) == changes))
      else panic("there's no such answer")
    tab = start_at(text)
    answer(tab, spell(drawn.first), spell(drawn.second))
    expect tab.texts(css("hgroup h2 + p")) == [
      if changes {
        "{drawn.text()} changes just as {text} does."
      } else {
        "The recipe for {text} leaves {spell(drawn.first)} as it was, and that counts."
      },
    ]
  }
}

test "a space before or after a word is ignored, whether or not it can break" {
  space = each(" ", "\u{a0}", "\u{202f}", "\u{2007}", " \u{a0} \u{a0}")
  tab = start()
  answer(tab, "P{space}IN", "PINE")
  expect remark(tab) == "The band can only play the letters A to Z."
  answer(tab, "PIN", space)
  expect remark(tab) == "The band needs two words: one to start from, and what it turns into."
  answer(tab, "{space}PIN{space}", "{space}PINE{space}")
  expect tab.is_visible("PIN → PINE changes just as TAP → TAPE does.") and lamps_lit(tab) == 1
}

test "each kind of mistake is explained, and lights no lamp" {
  (first, second, expected) = each(
    ("pal", "peal", "Not quite. The saucer's change turns PAL into PALE, not PEAL."),
    ("tap", "tape", "That's only an echo. Make the same change to a different word."),
    ("dog", "doge", "DOGE isn't in the band's songbook. Try another word."),
    ("pin", "", "The band needs two words: one to start from, and what it turns into."),
    ("p1n", "pine", "The band can only play the letters A to Z."),
    ("trombone", "trombonee", "The band runs out of breath after 8 letters."),
  )
  tab = start()
  answer(tab, first, second)
  expect remark(tab) == expected
  expect lamps_lit(tab) == 0 and tab.is_visible("Call 1 of 6") and fields(tab) == (first, second)
}

test "a miss doesn't spell out a word that the songbook leaves out" {
  tab = start()
  answer(tab, "rap", "reap")
  expect remark(tab)
    == "Not quite. The saucer's change doesn't turn RAP into REAP, or any other word in the songbook."
}

test "a backward answer can be switched round" {
  tab = start()
  answer(tab, "pine", "pin")
  expect remark(tab).starts_with("So close!")
  tab.click("Switch the words")
  expect fields(tab) == ("pin", "pine") and remark(tab) == ""
}

test "a card can be put back, and a third card begins a new pair" {
  tab = start()
  tab.click("PINE")
  tab.click("PIN")
  tab.click("PINE")
  expect fields(tab) == ("", "PIN") and tab.texts(css(".cards [aria-pressed=true]")) == ["PIN"]
  type_pair(tab, "one", "two")
  tab.click("PINE")
  expect fields(tab) == ("PINE", "")
}

test "a hint gives the recipe, and lasts for one call" {
  tab = start()
  tab.click("Hint")
  expect tab.texts(css(".hint")) == ["Hint: add E at the end. Try starting from PIN."]
  tab.click("Pass")
  expect heading(tab) == "One answer was PIN → PINE" and lamps_lit(tab) == 0
  expect (tiles(tab, "saucer"), tiles(tab, "player")) == ("TAP → TAPE", "PIN → PINE")
  tab.click("Next call")
  expect tab.is_visible("Call 2 of 6") and tab.count(css(".hint")) == 0
}

test "the tiles show the call, and follow what's typed" {
  tab = start()
  expect (tiles(tab, "saucer"), tiles(tab, "player")) == ("TAP → TAPE", "? → ?")
  tab.type("First word", "pa l")
  expect tiles(tab, "player") == "PAL → ?"
  answer(tab, "pal", "peal")
  expect tab.count(css(".craft.puzzled")) == 1
  answer(tab, "pal", "pale")
  expect (tiles(tab, "saucer"), tiles(tab, "player")) == ("TAP → TAPE", "PAL → PALE")
  expect tab.count(css(".craft.delighted")) == 1
}

test "the recipe that's revealed is the one that the answer followed" {
  tab = start()
  answer(tab, "step", "steep")
  expect tab.texts(css(".recipe ol .step")) == ["Add E as the fourth letter"]
  expect tab.texts(css(".working.saucer")) == ["TAP → TAPE"]
  expect tab.texts(css(".working.player")) == ["STEP → STEEP"]
  expect tab.texts(css(".working mark")) == ["E", "E"]
  tab.click("1 other recipe for this call, just as simple")
  expect tab.texts(css("details li")) == ["Add E at the end"]
}

test "all six calls can be answered from the cards, starting from each hint's word" {
  set_time_limit(2m)
  tab = start(each(Band.all))
  for round in 1..=6 {
    tab.click("Hint")
    first = hint(tab).first
    cards = tab.texts(css(".cards button"))
    expect cards.size == 12 and cards.has(first)
    for second in cards {
      if lamps_lit(tab) < round and second != first { answer(tab, first, second) }
    }

    expect lamps_lit(tab) == round
    tab.click(if round < 6 { "Next call" } else { "Take the lead" })
  }
}

test "each kind of miss at the big band's first call is explained" {
  tab = start(:big)
  expect heading(tab) == "The saucer plays TAPE → TAP"
  for (first, second, expected) in [
    ("pink", "pin", "Not quite. The saucer's change doesn't work on PINK."),
    ("at", "at", "Not quite. The saucer's change doesn't work on AT."),
    ("tap", "tape", "Not quite. The saucer's change doesn't work on TAP."),
    ("pine", "pie", "Not quite. The saucer's change turns PINE into PIN, not PIE."),
    (
      "pin",
      "pine",
      "So close! That's the right change, but backward. Try the words the other way round.",
    ),
    ("tape", "tap", "That's only an echo. Make the same change to a different word."),
    ("zorp", "pin", "ZORP isn't in the band's songbook. Try another word."),
  ] {
    answer(tab, first, second)
    expect remark(tab) == expected and lamps_lit(tab) == 0
  }
}

test "the big band's first call can be answered by either of its recipes" {
  (first, second, step) =
    each(("pine", "pin", "Drop the E at the end"), ("steep", "step", "Drop the E in fourth place"))
  tab = start(:big)
  tab.click("Hint")
  expect tab.texts(css(".hint")) == ["Hint: drop the E at the end. Try starting from PINE."]
  answer(tab, first, second)
  expect lamps_lit(tab) == 1 and tab.texts(css(".recipe ol .step")) == [step]
}

test "TIMER and TIGER aren't both dealt for TIMERS → TIGERS, but they count if they're typed" {
  tab = carry_on_from(`{"seed":4819,"calls_left":5,"entries":[],"band":"big"}`)
  cards = tab.texts(css(".cards button"))
  expect heading(tab) == "The saucer plays TIMERS → TIGERS" and cards.size == 12
  expect not (cards.has("TIMER") and cards.has("TIGER"))
  answer(tab, "timer", "tiger")
  expect heading(tab) == "The saucer understands!" and lamps_lit(tab) == 1
}

test "a saved evening is dealt the call, the cards and the hint that it always was" {
  (seed, calls_left, call, cards, first) = each(
    (7, 3, "GOAT → POT", "GAIT PER AGAIN PAL GEAR GALA PAIN GAIN GRAY PIT PRY PIN", "GRAY"),
    (
      4819,
      5,
      "TIMERS → TIGERS",
      "GOOSE MOOSE MAIN GATED FROG DRAM GUST MATED DRAG FROM GAIN MUST",
      "MAIN",
    ),
    (33786988, 2, "PENS → SEWS", "PINK SOLD PLAN PAN SALE SEW POND SAW SILK SLAW PANE PEN", "PAN"),
  )
  tab = carry_on_from(
    `{"seed":` + "{seed}" + `,"calls_left":` + "{calls_left}" + `,"entries":[],"band":"big"}`
  )
  expect heading(tab) == "The saucer plays {call}" and tab.is_visible("Call {7 - calls_left} of 6")
  expect tab.texts(css(".cards button")).join(" ") == cards
  tab.click("Hint")
  expect hint(tab).first == first
}

test "GOAT → POT has a hint of two steps, and its cards hide a miss beside an answer" {
  tab = carry_on_from(`{"seed":7,"calls_left":3,"entries":[],"band":"big"}`)
  tab.click("Hint")
  expect tab.texts(css(".hint")) == [
    "Hint: drop the A in third place, then change the G at the front to P. Try starting from GRAY.",
  ]
  answer(tab, "gait", "pit")
  expect remark(tab).starts_with("Not quite.") and lamps_lit(tab) == 0
  answer(tab, "gear", "per")
  expect heading(tab) == "The saucer understands!" and lamps_lit(tab) == 1
}

test "the first word's fault is the one that's named, and only a pair that's played puzzles" {
  (first, second, expected, is_puzzled) = each(
    ("TROMBONES", "", "The band runs out of breath after 8 letters.", false),
    ("", "P1N", "The band needs two words: one to start from, and what it turns into.", false),
    ("TROMBONES!", "PIN", "The band can only play the letters A to Z.", false),
    ("ZORP", "ZORPE", "ZORP isn't in the band's songbook. Try another word.", true),
  )
  tab = start()
  answer(tab, first, second)
  expect remark(tab) == expected and (tab.count(css(".craft.puzzled")) == 1) == is_puzzled
}

test "a saucer that a miss has puzzled stays so through a pass, until the next call" {
  (second, is_puzzled) = each(("peal", true), ("", false))
  tab = start()
  answer(tab, "pal", second)
  tab.click("Pass")
  expect (tab.count(css(".craft.puzzled")) == 1) == is_puzzled
  tab.click("Next call")
  expect tab.count(css(".craft.waiting")) == 1 and remark(tab) == ""
}

test "a hint outlasts a miss, but not a reload or starting over" {
  tab = start()
  tab.click("Hint")
  answer(tab, "pal", "peal")
  expect tab.count(css(".hint")) == 1
  reload_and_carry_on(tab, is_fresh: true)
  expect tab.count(css(".hint")) == 0

  tab.click("Hint")
  start_over(tab)
  tab.click("Strike up the band")
  expect tab.count(css(".hint")) == 0 and remark(tab) == "" and fields(tab) == ("", "")
}

test "the calls after the first can be skipped, and then a call that was passed can be led" {
  tab = start()
  expect not tab.is_visible("Skip to leading")
  tab.click("Pass")
  tab.click("Next call")
  tab.click("Skip to leading")
  tab.reload()
  expect tab.count(css("fieldset")) == 0
  tab.click("Carry on where you left off")
  expect not tab.is_visible("Play the fanfare")
  lead(tab, "tap", "tape")
  expect heading(tab).starts_with("The saucer replies") and lamps_lit(tab) == 1
}
