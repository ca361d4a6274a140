import test_tabs { css, open_tab, wait }
import ../helpers {
  FakeSpeaker, NoOldPages, answer, band_named, fields, heading, lamps_lit, start, tiles, tune_for,
  tune_playing, type_pair,
}
import ../old_pages { OldPages }
import ../sound/speaker { Speaker }

with test_tabs, Speaker = FakeSpeaker {}, OldPages = NoOldPages {}

test "a fresh tab offers the village band first, and its sheet follows the band that's picked" {
  tab = open_tab("/")
  expect tab.texts(css("fieldset b")) == ["The village band", "The big band"]
  expect tab.is_checked("The village band") and band_named(tab) == "The village band is playing"
  expect tab.texts(css("p > b")) == ["TAP", "TAPE"] and tab.has_text(css("ol"), "PIN → PINE.")

  tab.click("The big band")
  expect not tab.is_checked("The village band") and band_named(tab) == "The big band is playing"
  expect tab.texts(css("p > b")) == ["TAPE", "TAP"] and tab.has_text(css("ol"), "PINE → PIN.")
  expect tiles(tab, "saucer") == "TAPE → TAP" and Speaker.playing is none

  tab.click("Strike up the band")
  expect heading(tab) == "The saucer plays TAPE → TAP" and tab.is_visible("Call 1 of 6")
  expect tune_playing(Speaker.playing) == tune_for("saucer", "TAPE → TAP")
}

test "a reload during the big band's first call keeps the band, the cards and the typed words" {
  tab = start(:big)
  type_pair(tab, "pine", "pi")
  cards = tab.texts(css(".cards button"))
  tab.reload()
  expect tab.is_checked("The big band")
  tab.click("The big band")
  tab.click("Strike up the band")
  expect tab.texts(css(".cards button")) == cards and fields(tab) == ("pine", "pi")
}

test "the big band has more musicians in the picture, and an arch of lights" {
  tab = open_tab("/")
  expect tab.count(css(".musician")) == 6 and tab.count(css(".bulb")) == 0
  tab.click("The big band")
  expect tab.count(css(".musician")) == 11 and tab.count(css(".bulb")) == 23
  expect tab.attribute(css(".stage svg"), "aria-label")
    == "A flying saucer hovers over a big brass band"

  // Its back row joins in with the front.
  tab.click("Strike up the band")
  expect tab.count(css(".playing")) == 4 and tab.count(css(".playing.for-saucer")) == 4
}

test "a big-band evening outlasts a reload" {
  tab = start(:big)
  answer(tab, "pine", "pin")
  tab.click("Next call")
  tab.click("Pass")
  tab.click("Next call")
  (call, cards) = (heading(tab), tab.texts(css(".cards button")))
  tab.reload()
  expect band_named(tab) == "The big band is playing" and tab.count(css("fieldset")) == 0
  tab.click("Carry on where you left off")
  expect tab.is_visible("Call 3 of 6") and lamps_lit(tab) == 1
  expect heading(tab) == call and tab.texts(css(".cards button")) == cards
}
