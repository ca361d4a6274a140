// The form in which the player makes a pair, and the remarks that appear in it.
import test_tabs { css, wait }
import ../helpers {
  FakeSpeaker, NoOldPages, answer, fields, heading, lamps_lit, remark, start, type_pair,
}
import ../old_pages { OldPages }
import ../sound/speaker { Speaker }

with test_tabs, Speaker = FakeSpeaker {}, OldPages = NoOldPages {}

test "a typed answer may use another reading of the call, in either case" {
  tab = start()
  answer(tab, " step", "Steep ")
  expect tab.is_visible("STEP → STEEP changes just as TAP → TAPE does.")
}

test "a space before or after a word is ignored, whether or not it can break" {
  space = each(" ", "\u{a0}", "\u{202f}", "\u{2007}", " \u{a0} \u{a0}")
  tab = start()
  answer(tab, "P{space}IN", "PINE")
  expect remark(tab) == "The band can only play the letters A to Z."
  answer(tab, "PIN", space)
  expect remark(tab) == "The band needs two words: one to start from, and what it turns into."
  answer(tab, "{space}PIN{space}", "{space}PINE{space}")
  expect tab.is_visible("PIN → PINE changes just as TAP → TAPE does.") and lamps_lit(tab) == 1
}

test "each kind of mistake is explained, and lights no lamp" {
  (first, second, expected) = each(
    ("pal", "peal", "Not quite. The saucer's change turns PAL into PALE, not PEAL."),
    ("tap", "tape", "That's only an echo. Make the same change to a different word."),
    ("dog", "doge", "DOGE isn't in the band's songbook. Try another word."),
    ("pin", "", "The band needs two words: one to start from, and what it turns into."),
    ("p1n", "pine", "The band can only play the letters A to Z."),
    ("trombone", "trombonee", "The band runs out of breath after 8 letters."),
  )
  tab = start()
  answer(tab, first, second)
  expect remark(tab) == expected
  expect lamps_lit(tab) == 0 and tab.is_visible("Call 1 of 6") and fields(tab) == (first, second)
}

test "the first word's fault is the one that's named, and only a pair that's played puzzles" {
  (first, second, expected, is_puzzled) = each(
    ("TROMBONES", "", "The band runs out of breath after 8 letters.", false),
    ("", "P1N", "The band needs two words: one to start from, and what it turns into.", false),
    ("TROMBONES!", "PIN", "The band can only play the letters A to Z.", false),
    ("ZORP", "ZORPE", "ZORP isn't in the band's songbook. Try another word.", true),
  )
  tab = start()
  answer(tab, first, second)
  expect remark(tab) == expected and (tab.count(css(".craft.puzzled")) == 1) == is_puzzled
}

test "a backward answer can be switched round" {
  tab = start()
  answer(tab, "pine", "pin")
  expect remark(tab).starts_with("So close!")
  tab.click("Switch the words")
  expect fields(tab) == ("pin", "pine") and remark(tab) == ""
}

test "nothing can change an answer, or give it twice, while it's being played" {
  tab = start()
  type_pair(tab, "pin", "pine")
  tab.press_in("Second word", "enter")
  wait(1s)
  tab.press_in("Second word", "enter")
  expect tab.is_disabled("Pass") and tab.is_disabled("PIN") and tab.is_disabled("Switch the words")
  expect tab.attribute("First word", "readonly") is not none
  wait(10s)
  expect heading(tab) == "The saucer understands!" and lamps_lit(tab) == 1
}
