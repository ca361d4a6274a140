// What a tab saves, and what a reload brings back. Back and Forward are tested by scripts in test/.
import test_tabs { css, open_tab, wait }
import ./helpers {
  FakeSpeaker, NoOldPages, answer, band_named, carry_on_from, fields, heading, lamps_lit, lead,
  reload_and_carry_on, score, start, start_leading, type_pair,
}
import ./old_pages { OldPages }
import ./sound/speaker { Speaker }

with test_tabs, Speaker = FakeSpeaker {}, OldPages = NoOldPages {}

test "a reload keeps the call, its cards and the lamps" {
  tab = start()
  answer(tab, "pin", "pine")
  tab.click("Next call")
  tab.click("Pass")
  tab.click("Next call")
  (call, cards) = (heading(tab), tab.texts(css(".cards button")))
  reload_and_carry_on(tab)
  expect tab.is_visible("Call 3 of 6") and lamps_lit(tab) == 1
  expect heading(tab) == call and tab.texts(css(".cards button")) == cards
}

test "a reload keeps the player's leads, and another tab has its own evening" {
  tab = start_leading()
  lead(tab, "zorp", "zorpy")
  before = score(tab)
  tab.reload()
  expect score(tab) == before and lamps_lit(tab) == 2
  expect lamps_lit(open_tab("/")) == 0
}

test "a big-band evening outlasts a reload" {
  tab = start(:big)
  answer(tab, "pine", "pin")
  tab.click("Next call")
  tab.click("Pass")
  tab.click("Next call")
  (call, cards) = (heading(tab), tab.texts(css(".cards button")))
  tab.reload()
  expect band_named(tab) == "The big band is playing" and tab.count(css("fieldset")) == 0
  tab.click("Carry on where you left off")
  expect tab.is_visible("Call 3 of 6") and lamps_lit(tab) == 1
  expect heading(tab) == call and tab.texts(css(".cards button")) == cards
}

test "a reload during the big band's first call keeps the band, the cards and the typed words" {
  tab = start(:big)
  type_pair(tab, "pine", "pi")
  cards = tab.texts(css(".cards button"))
  tab.reload()
  expect tab.is_checked("The big band")
  tab.click("The big band")
  tab.click("Strike up the band")
  expect tab.texts(css(".cards button")) == cards and fields(tab) == ("pine", "pi")
}

test "an evening in the first version's format opens with all its lamps, and the clearest recipes" {
  entries = [
    `{"call":{"first":"TAP","second":"TAPE"},"answer":{"first":"PIN","second":"PINE"},"band_led":false}`,
    `{"call":{"first":"TAG","second":"STAGE"},"answer":{"first":"HAD","second":"SHADE"},"band_led":false}`,
    `{"call":{"first":"HIT","second":"SHIFT"},"answer":{"first":"HAT","second":"SHAFT"},"band_led":true}`,
    `{"call":{"first":"CAR","second":"SCARE"},"answer":{"first":"TON","second":"STONE"},"band_led":true}`,
  ]
  tab = carry_on_from(`{"seed":13,"calls_left":0,"entries":[` + entries.join(",") + "]}")
  expect lamps_lit(tab) == 4 and band_named(tab) == "The village band is playing"
  tab.click("Play the fanfare")
  expect tab.texts(css("ol small")) == [
    "Add E at the end",
    "Add S at the front, then add E at the end",
    "Add S at the front, then add F as the second-last letter",
    "Add E at the end, then add S at the front",
  ]
}

test "an evening that called in the big band opens as it was saved, and is saved the same again" {
  entries = [
    `{"call":{"first":"TAP","second":"TAPE"},"answer":{"first":"PIN","second":"PINE"},"band_led":false}`,
    `{"call":{"first":"EARTH","second":"HEART"},"answer":{"first":"PEARS","second":"SPEAR"},"band_led":true}`,
    `{"call":{"first":"SING","second":"SANG"},"answer":{"first":"RING","second":"RANG"},"band_led":true}`,
  ]
  saved = `{"seed":1,"calls_left":0,"entries":[`
    + entries.join(",")
    + `],"band":"village","called_in_after":2}`
  tab = carry_on_from(saved)
  expect band_named(tab) == "The big band is playing" and lamps_lit(tab) == 3
  expect tab.stored(:session, "evening") == saved

  tab.click("Play the fanfare")
  expect tab.texts(css("ol small")) == [
    "Add E at the end",
    "Swap the first and second-last letters, then swap the second and third letters, then reverse the word",
    "Change the I in second place to A",
  ]
  tab.click("Save as WAV")
  wait(1s)
  expect tab.downloads().map(file => file.body.size) == [2_917_700]
}

test "a damaged save gives a fresh evening" {
  tab = start_leading()
  saved = tab.stored(:session, "evening") else panic("nothing was saved")
  tab.store(:session, "evening", each("\{oops", saved.replace("PINE", "PINK")), is_heard: false)
  tab.reload()
  expect tab.is_visible("Strike up the band") and lamps_lit(tab) == 0
}

test "the typed words and Mute are saved in the form that they always were" {
  words = `{"first":"pin","second":"pi"}`
  tab = start()
  type_pair(tab, "pin", "pi")
  tab.click("Mute")
  expect tab.stored(:session, "draft") == words and tab.stored(:session, "muted") == "true"

  other = open_tab("/")
  other.store(:session, "draft", words, is_heard: false)
  other.store(:session, "muted", "true", is_heard: false)
  other.reload()
  expect other.attribute("Mute", "aria-pressed") == "true"
  other.click("Strike up the band")
  expect fields(other) == ("pin", "pi")
}

test "the typed words, Mute and the evening go on working when storage is full" {
  tab = start()
  tab.set_storage_full(true)
  type_pair(tab, "pine", "pin")
  tab.click("Switch the words")
  tab.click("Mute")
  expect fields(tab) == ("pin", "pine") and Speaker.is_muted
  tab.click("Play my answer")
  wait(3s)
  tab.click("Next call")
  expect fields(tab) == ("", "") and lamps_lit(tab) == 1
}
