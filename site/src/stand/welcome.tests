import test_tabs { css, open_tab, wait }
import ../helpers {
  FakeSpeaker, NoOldPages, answer, band_named, carry_on_from, fields, heading, lamps_lit, start,
  start_over, tiles, tune_for, tune_playing, type_pair,
}
import ../old_pages { OldPages }
import ../sound/speaker { Speaker }

with test_tabs, Speaker = FakeSpeaker {}, OldPages = NoOldPages {}

test "a fresh tab offers the village band first, and its sheet follows the band that's picked" {
  tab = open_tab("/")
  expect tab.texts(css("fieldset b")) == ["The village band", "The big band"]
  expect tab.is_checked("The village band") and band_named(tab) == "The village band is playing"
  expect tab.texts(css("p > b")) == ["TAP", "TAPE"] and tab.has_text(css("ol"), "PIN → PINE.")

  tab.click("The big band")
  expect not tab.is_checked("The village band") and band_named(tab) == "The big band is playing"
  expect tab.texts(css("p > b")) == ["TAPE", "TAP"] and tab.has_text(css("ol"), "PINE → PIN.")
  expect tiles(tab, "saucer") == "TAPE → TAP" and Speaker.playing is none

  tab.click("Strike up the band")
  expect heading(tab) == "The saucer plays TAPE → TAP" and tab.is_visible("Call 1 of 6")
  expect tune_playing(Speaker.playing) == tune_for("saucer", "TAPE → TAP")
}

test "a big-band evening outlasts a reload, and starting over can bring back the village band" {
  tab = start(:big)
  answer(tab, "pine", "pin")
  tab.click("Next call")
  tab.click("Pass")
  tab.click("Next call")
  (call, cards) = (heading(tab), tab.texts(css(".cards button")))
  tab.reload()
  expect band_named(tab) == "The big band is playing" and tab.count(css("fieldset")) == 0
  tab.click("Carry on where you left off")
  expect tab.is_visible("Call 3 of 6") and lamps_lit(tab) == 1
  expect heading(tab) == call and tab.texts(css(".cards button")) == cards

  start_over(tab)
  expect tab.is_checked("The village band")
  tab.click("Strike up the band")
  expect heading(tab) == "The saucer plays TAP → TAPE" and lamps_lit(tab) == 0
  expect band_named(tab) == "The village band is playing"
}

test "a reload during the big band's first call keeps the band, the cards and the typed words" {
  tab = start(:big)
  type_pair(tab, "pine", "pi")
  cards = tab.texts(css(".cards button"))
  tab.reload()
  expect tab.is_checked("The big band")
  tab.click("The big band")
  tab.click("Strike up the band")
  expect tab.texts(css(".cards button")) == cards and fields(tab) == ("pine", "pi")
}

test "starting over with no lamp lit offers the bands too, and stops the tune and the remark" {
  tab = start()
  answer(tab, "pal", "peal")
  expect tab.count(css(".craft.puzzled")) == 1
  start_over(tab)
  expect Speaker.playing is none and tab.count(css(".craft.puzzled")) == 0
  tab.click("The big band")
  tab.click("Strike up the band")
  expect heading(tab) == "The saucer plays TAPE → TAP" and fields(tab) == ("", "")
}

test "a village lead that's under way doesn't reach a new big-band evening" {
  tab = carry_on_from(`{"seed":1,"calls_left":0,"entries":[]}`)
  type_pair(tab, "zorp", "zorpy")
  tab.click("Play it to the saucer")
  wait(each(0ms, 1s))
  start_over(tab)
  tab.click("The big band")
  tab.click("Strike up the band")
  wait(5s)
  expect heading(tab) == "The saucer plays TAPE → TAP" and lamps_lit(tab) == 0
}

test "the big band has more musicians in the picture, and an arch of lights" {
  tab = open_tab("/")
  expect tab.count(css(".musician")) == 6 and tab.count(css(".bulb")) == 0
  tab.click("The big band")
  expect tab.count(css(".musician")) == 11 and tab.count(css(".bulb")) == 23
  expect tab.attribute(css(".stage svg"), "aria-label")
    == "A flying saucer hovers over a big brass band"

  // Its back row joins in with the front.
  tab.click("Strike up the band")
  expect tab.count(css(".playing")) == 4 and tab.count(css(".playing.for-saucer")) == 4
}
