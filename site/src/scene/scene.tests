import test_tabs { css, open_tab }
import ../helpers { FakeSpeaker, NoOldPages, answer, start, tiles }
import ../old_pages { OldPages }
import ../sound/speaker { Speaker }

with test_tabs, Speaker = FakeSpeaker {}, OldPages = NoOldPages {}

test "the saucer arrives with twelve dark lamps" {
  tab = open_tab("/")
  expect tab.count(css(".lamp")) == 12 and tab.count(css(".lamp.lit")) == 0
}

test "the big band has more musicians in the picture, and an arch of lights" {
  tab = open_tab("/")
  expect tab.count(css(".musician")) == 6 and tab.count(css(".bulb")) == 0
  tab.click("The big band")
  expect tab.count(css(".musician")) == 11 and tab.count(css(".bulb")) == 23
  expect tab.attribute(css(".stage svg"), "aria-label")
    == "A flying saucer hovers over a big brass band"

  // Its back row joins in with the front.
  tab.click("Strike up the band")
  expect tab.count(css(".playing")) == 4 and tab.count(css(".playing.for-saucer")) == 4
}

test "the tiles show the call, and follow what's typed" {
  tab = start()
  expect (tiles(tab, "saucer"), tiles(tab, "player")) == ("TAP → TAPE", "? → ?")
  tab.type("First word", "pa l")
  expect tiles(tab, "player") == "PAL → ?"
  answer(tab, "pal", "peal")
  expect tab.count(css(".craft.puzzled")) == 1
  answer(tab, "pal", "pale")
  expect (tiles(tab, "saucer"), tiles(tab, "player")) == ("TAP → TAPE", "PAL → PALE")
  expect tab.count(css(".craft.delighted")) == 1
}
