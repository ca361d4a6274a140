import test_tabs { css, open_tab, wait }
import ./helpers { FakeSpeaker, answer, lead, start }

test "the saucer arrives with twelve dark lamps" with test_tabs {
  tab = open_tab("/")
  expect tab.count(css(".lamp")) == 12 and tab.count(css(".lamp.lit")) == 0
}

test "the page fits a phone, from the first call to the fanfare"
    with test_tabs, Speaker = FakeSpeaker {} {
  set_time_limit(2m)
  tab = start()
  tab.resize(360, 740)
  expect not tab.overflows_horizontally(css("html"))
  answer(tab, "pin", "pine")
  tab.click("Next call")
  tab.click("Skip to leading")
  lead(tab, "stressed", "desserts")
  expect not tab.overflows_horizontally(css("html"))
  tab.click("Play the fanfare")
  wait(1s)
  expect not tab.overflows_horizontally(css("html"))
}
