// Calling in the big band, by the button that comes with a remark.
import test_tabs { BrowserTab, css, wait }
import ./helpers {
  FakeSpeaker, NoOldPages, answer, band_named, carry_on_from, fields, heading, lamps_lit, lead,
  read_pair, reload_and_carry_on, remark, start, start_leading, tiles, tune_for, tune_playing,
}
import ./old_pages { OldPages }
import ./sound/speaker { Speaker }

with test_tabs, Speaker = FakeSpeaker {}, OldPages = NoOldPages {}

const button = "Call in the big band"
const village_is_playing = "The village band is playing"
const big_band_is_playing = "The big band is playing"

fn call_in_for(tab: BrowserTab, first: Str, second: Str) {
  lead(tab, first, second)
  tab.click(button)
  wait(3s)
}

test "SING → SANG can call in the big band, which plays it at once and gets a reply" {
  tab = start_leading()
  expect not tab.is_visible(button)
  lead(tab, "sing", "sang")
  expect remark(tab).ends_with("The big band can drop and replace letters.")
  expect band_named(tab) == village_is_playing and tab.count(css(".bulb")) == 0

  tab.click(button)
  expect band_named(tab) == big_band_is_playing and tab.count(css(".bulb")) == 23
  expect tune_playing(Speaker.playing) == tune_for("player", "SING → SANG")
  expect remark(tab) == "" and not tab.is_visible(button) and lamps_lit(tab) == 1

  wait(3s)
  reply = read_pair(tiles(tab, "saucer"))
  expect heading(tab) == "The saucer replies {reply.text()}" and lamps_lit(tab) == 2
  expect [1, reply.first.size - 3].any(
    at => reply.first.get(at) == 'I'
      and reply.second == reply.first[..at] + ['A'] + reply.first[at + 1..]
  )
}

test "the big band stays, with its own sheet, and its exchanges follow the village band's" {
  tab = start_leading()
  call_in_for(tab, "sing", "sang")
  tab.click("Lead again")
  expect tab.has_text(
    css("h2 + p"),
    "insert, drop or replace a letter, swap two letters' places or reverse the word",
  )
  expect tab.is_visible("MOUSE → MICE")
  lead(tab, "cat", "dog")
  expect heading(tab) == "The saucer replies CATS → DOGS"
  tab.click("Play the fanfare")
  expect tab.texts(css("ol b:first-child")) == ["TAP → TAPE", "SING → SANG", "CAT → DOG"]
  expect tab.is_visible("You answered 1 call, and the saucer copied 2 of yours.")
}

test "the big band stays even if its first lead gets no reply" {
  tab = start_leading()
  call_in_for(tab, "black", "white")
  expect band_named(tab) == big_band_is_playing
  expect remark(tab).ends_with("since it would take more than 3 steps.")
  expect not tab.is_visible(button) and lamps_lit(tab) == 1
  if each(false, true) { reload_and_carry_on(tab) }

  lead(tab, "cat", "bat")
  expect heading(tab).starts_with("The saucer replies") and lamps_lit(tab) == 2
}

test "no other remark has the button" {
  (first, second, reason) = each(
    ("tuba", "tubaz", "no other pair in the songbook changes that way"),
    ("go", "goings", "more than 3 steps"),
    ("tap", "tape", "already in the fanfare"),
    ("tap", "tap", "the same word"),
    ("sing", "s4ng", "A to Z"),
  )
  tab = start_leading()
  lead(tab, "sing", "sang")
  expect tab.is_visible(button)
  lead(tab, first, second)
  expect remark(tab).contains(reason) and not tab.is_visible(button)
}

test "an answer that loses a letter doesn't get the button, and nor does a big-band lead" {
  tab = start()
  answer(tab, "sing", "sang")
  expect remark(tab).starts_with("Not quite.") and not tab.is_visible(button)

  big = start_leading(:big)
  lead(big, "black", "white")
  expect remark(big).starts_with("The saucer has no reply.") and not big.is_visible(button)
}

test "changing a word takes the remark and the button away, and the village band plays on" {
  tab = start_leading()
  lead(tab, "cat", "bat")
  expect tab.is_visible(button)
  tab.type("Second word", "cart")
  expect remark(tab) == "" and not tab.is_visible(button)
  tab.click("Play it to the saucer")
  wait(3s)
  expect heading(tab).starts_with("The saucer replies") and band_named(tab) == village_is_playing
}

test "the button goes whenever else the remark does" {
  tab = start_leading()
  tab.click("CAT → DOG")
  wait(3s)
  expect tab.is_visible(button)
  match each("switch", "fanfare", "reload") {
    "switch" => tab.click("Switch the words")
    "fanfare" => {
      tab.click("Play the fanfare")
      tab.click("Keep talking")
    }
    else => reload_and_carry_on(tab)
  }

  expect remark(tab) == "" and not tab.is_visible(button) and band_named(tab) == village_is_playing
}

test "a village exchange keeps its recipe after the big band comes, and after a reload" {
  tab = start_leading()
  lead(tab, "earth", "heart")
  tab.click("Play the fanfare")
  before = tab.texts(css("ol li"))
  expect before[1].split_text(", then ").list().size == 3
  tab.click("Keep talking")
  call_in_for(tab, "sing", "sang")
  tab.click("Play the fanfare")
  after = tab.texts(css("ol li"))
  expect after.size == 3 and after[..2] == before

  tab.reload()
  expect band_named(tab) == big_band_is_playing and lamps_lit(tab) == 3
  expect tab.texts(css("p > b")) == ["TAP", "TAPE"] and tab.count(css("fieldset")) == 0
  tab.click("Carry on where you left off")
  expect tab.is_visible("MOUSE → MICE") and not tab.is_visible("EARTH → HEART")
  tab.click("Play the fanfare")
  expect tab.texts(css("ol li")) == after
}

test "a reload just after the button keeps the big band and the words, even with no lamp lit" {
  tab = carry_on_from(`{"seed":1,"calls_left":0,"entries":[]}`)
  lead(tab, "sing", "sang")
  tab.click(button)
  reload_and_carry_on(tab)
  expect band_named(tab) == big_band_is_playing and heading(tab) == "Play the saucer any pair"
  expect fields(tab) == ("SING", "SANG") and lamps_lit(tab) == 0
}

test "the big band can light the twelfth lamp" {
  tab = start_leading()
  for letter in "ABCDEFGHIJ".chars {
    lead(tab, "{letter}QQ", "{letter}QQS")
    tab.click("Lead again")
  }

  call_in_for(tab, "sing", "sang")
  expect lamps_lit(tab) == 12 and tab.is_visible("That's every lamp lit!")
}
