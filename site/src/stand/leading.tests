import test_tabs { css, wait }
import ../helpers { FakeSpeaker, heading, lamps_lit, lead, remark, start, start_leading, tiles }
import ../rules/songbook
import ../sound/speaker { Speaker }

with test_tabs, Speaker = FakeSpeaker {}

test "the band gets the lead after the sixth call" {
  tab = start()
  for _ in 0..5 {
    tab.click("Pass")
    tab.click("Next call")
  }

  expect tab.is_visible("Call 6 of 6")
  tab.click("Pass")
  tab.click("Take the lead")
  expect heading(tab) == "Play the saucer any pair" and tiles(tab, "saucer") == "? ?"
}

test "the saucer imitates a made-up pair with listed words, and reveals its recipe" {
  tab = start_leading()
  lead(tab, "zorp", "zorpy")
  reply = pair(tiles(tab, "saucer"))
  expect reply.second == reply.first + ['Y'] and songbook.built_in().lists(reply)
  expect heading(tab) == "The saucer replies {reply.text()}" and lamps_lit(tab) == 2
  expect tiles(tab, "band") == "ZORP ZORPY"
  expect tab.texts(css(".recipe ol .step")) == ["Add Y at the end"]
  expect tab.texts(css(".working.band")) == ["ZORP → ZORPY"]
  expect tab.texts(css(".working.saucer")) == [reply.text()]
  expect Speaker.playing?.notes.first()?.instrument == :trombone
}

test "a recipe of several steps is worked through in order" {
  tab = start_leading()
  lead(tab, "qzx", "sxzq")
  expect tab.texts(css(".recipe ol .step")) == ["Reverse the word", "Add S at the front"]
  expect tab.texts(css(".working.band")) == ["QZX → X·Q", "··· → SXZQ"]
  expect tab.texts(css(".working.band mark")) == ["X", "·", "Q", "S"]
}

test "the saucer admits it when it has no reply" {
  (first, second, reason) = each(
    ("cat", "dog", "since it loses the letter C"),
    ("triangle", "integral", "since it would take more than 3 steps"),
    ("tap", "tapq", "(add Q at the end), but no other pair in the songbook changes that way"),
  )
  tab = start_leading()
  lead(tab, first, second)
  expect remark(tab).starts_with("The saucer has no reply.") and remark(tab).contains(reason)
  expect lamps_lit(tab) == 1 and tiles(tab, "saucer") == "? ?"
  expect tab.count(css(".craft.puzzled")) == 1
}

test "a lead has to change something, and can't be used twice" {
  tab = start_leading()
  lead(tab, "tap", "TAP")
  expect remark(tab) == "Those are the same word. Give the saucer a change to copy."
  lead(tab, "tap", "tape")
  expect remark(tab) == "That call is already in the fanfare. Try a new one."
    and lamps_lit(tab) == 1
}

test "every idea but the last gets a reply, and is then taken off the list" {
  tab = start_leading()
  for idea in ideas[..ideas.size - 1] {
    tab.click(idea.text())
    wait(3s)
    expect heading(tab).starts_with("The saucer replies")
      and tiles(tab, "band") == idea.text().replace(" →", "")
    tab.click("Lead again")
  }

  expect tab.texts(css(".ideas button")) == ["CAT → DOG"] and lamps_lit(tab) == 6
}

test "a swap marks both letters, and the recipes that aren't listed are counted" {
  tab = start_leading()
  lead(tab, "xyz", "zyx")
  tab.click("4 other recipes for this call, just as simple")
  expect tab.count(css("details li")) == 4
  tab.click("Lead again")

  // There are two swaps, in either order, and each has four readings.
  lead(tab, "vwxyz", "wvxzy")
  expect tab.texts(css(".working.band mark")).sorted() == ["V", "W", "Y", "Z"]
  tab.click("31 other recipes for this call, just as simple")
  expect tab.count(css("details li")) == 5 and tab.is_visible("…and 27 more")
}

test "the saucer doesn't repeat itself while it has other replies" {
  tab = start_leading()
  var replies = Set<Text>()

  // The songbook has FOR, HAS, PAR and SIX to add TY to.
  for letter in "ABCD".chars {
    lead(tab, "{letter}QQ", "{letter}QQTY")
    replies.add(tiles(tab, "saucer"))
    tab.click("Lead again")
  }

  expect replies.size == 4
}
