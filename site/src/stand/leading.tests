import test_tabs { css, wait }
import ../helpers {
  FakeSpeaker, NoOldPages, heading, lamps_lit, lead, read_pair, remark, start, start_leading, tiles,
}
import ../old_pages { OldPages }
import ../rules/songbook
import ../sound/speaker { Speaker }

with test_tabs, Speaker = FakeSpeaker {}, OldPages = NoOldPages {}

test "the player gets the lead after the sixth call" {
  tab = start()
  for _ in 0..5 {
    tab.click("Pass")
    tab.click("Next call")
  }

  expect tab.is_visible("Call 6 of 6")
  tab.click("Pass")
  tab.click("Take the lead")
  expect heading(tab) == "Play the saucer any pair" and tiles(tab, "saucer") == "? → ?"
}

test "the saucer imitates a made-up pair with listed words, and reveals its recipe" {
  tab = start_leading()
  lead(tab, "zorp", "zorpy")
  reply = read_pair(tiles(tab, "saucer"))
  expect reply.second == reply.first + ['Y'] and songbook.built_in().lists(reply)
  expect heading(tab) == "The saucer replies {reply.text()}" and lamps_lit(tab) == 2
  expect tiles(tab, "player") == "ZORP → ZORPY"
  expect tab.texts(css(".recipe ol .step")) == ["Add Y at the end"]
  expect tab.texts(css(".working.player")) == ["ZORP → ZORPY"]
  expect tab.texts(css(".working.saucer")) == [reply.text()]
  expect Speaker.playing?.notes.first()?.instrument == :trombone
}

test "the saucer admits it when it has no reply" {
  (first, second, reason) = each(
    ("cat", "dog", "since it loses the letter C"),
    ("triangle", "integral", "since it would take more than 3 steps"),
    ("tap", "tapq", "(add Q at the end), but no other pair in the songbook changes that way"),
  )
  tab = start_leading()
  lead(tab, first, second)
  expect remark(tab).starts_with("The saucer has no reply.") and remark(tab).contains(reason)
  expect lamps_lit(tab) == 1 and tiles(tab, "saucer") == "? → ?"
  expect tab.count(css(".craft.puzzled")) == 1
}

test "a lead has to change something, and can't be used twice" {
  tab = start_leading()
  lead(tab, "tap", "TAP")
  expect remark(tab) == "Those are the same word. Give the saucer a change to copy."
  lead(tab, "tap", "tape")
  expect remark(tab) == "That call is already in the fanfare. Try a new one."
    and lamps_lit(tab) == 1
}

test "every idea but the last gets a reply, and is then taken off the list" {
  (band, last) = each((Band.village, "CAT → DOG"), (Band.big, "BLACK → WHITE"))
  tab = start_leading(band)
  for idea in ideas(band)[..5] {
    tab.click(idea.text())
    wait(3s)
    expect heading(tab).starts_with("The saucer replies") and tiles(tab, "player") == idea.text()
    tab.click("Lead again")
  }

  expect tab.texts(css(".ideas button")) == [last] and lamps_lit(tab) == 6
  tab.click(last)
  wait(3s)
  expect remark(tab).starts_with("The saucer has no reply.")
}

test "the saucer doesn't repeat itself while it has other replies" {
  tab = start_leading()
  var replies = Set<Text>()

  // The songbook has FOR, HAS, PAR and SIX to add TY to.
  for letter in "ABCD".chars {
    lead(tab, "{letter}QQ", "{letter}QQTY")
    replies.add(tiles(tab, "saucer"))
    tab.click("Lead again")
  }

  expect replies.size == 4
}

test "each band's sheet names its own kinds of step" {
  expect start_leading().texts(css("h2 + p")) == [
    "Made-up words are welcome. The saucer can insert a letter, swap two letters' places or reverse the word, in up to 3 steps.",
  ]
  tab = start_leading(:big)
  expect tab.texts(css("h2 + p")) == [
    "Made-up words are welcome. The saucer can insert, drop or replace a letter, swap two letters' places or reverse the word, in up to 3 steps.",
  ]
  expect tab.texts(css(".ideas button")).has("CAT → DOG")
}

test "SING → SANG gets a reply that changes an I to an A" {
  tab = start_leading(:big)
  lead(tab, "sing", "sang")
  reply = read_pair(tiles(tab, "saucer"))
  [step] = tab.texts(css(".recipe ol .step")) else panic("there should be one step")
  expect step is "Change the I in second place to A" | "Change the I in third-last place to A"
  at = if step.contains("second") { 1 } else { reply.first.size - 3 }
  expect reply.first[at] == 'I'
    and reply.second == reply.first[..at] + ['A'] + reply.first[at + 1..]
  tab.click("1 other recipe for this call, just as simple")
  expect tab.texts(css("details li")).size == 1 and not tab.texts(css("details li")).has(step)
}

test "in a village evening, SING → SANG is told of the big band" {
  tab = start_leading()
  lead(tab, "sing", "sang")
  expect remark(tab)
    == "The saucer has no reply. SING → SANG has no recipe, since it loses the letter I, and no "
      + "insertion, swap or reversal takes a letter away. The big band can drop and replace letters."
}

test "EARTH → HEART takes the big band two steps, and the village band three" {
  tab = start_leading(:big)
  lead(tab, "earth", "heart")
  expect tiles(tab, "saucer") is "AH → HA" | "ASH → HAS" | "EH → HE" | "EARTHY → HEARTY"
  [add, drop] = tab.texts(css(".recipe ol .step")).sorted() else panic("there should be two steps")
  expect add.starts_with("Add H") and drop.starts_with("Drop the H")

  village = start_leading()
  lead(village, "earth", "heart")
  expect village.count(css(".recipe ol .step")) == 3
}

test "the big band's saucer admits it when it has no reply" {
  tab = start_leading(:big)
  lead(tab, "black", "white")
  expect remark(tab)
    == "The saucer has no reply. BLACK → WHITE has no recipe, since it would take more than 3 steps."
  lead(tab, "mum", "dad")
  expect remark(tab)
    == "The saucer has no reply. It sees the recipe for MUM → DAD (change the M at the front to D, "
      + "then change the U in second place to A, then change the M at the end to D), but no other "
      + "pair in the songbook changes that way."
  expect lamps_lit(tab) == 1
}
