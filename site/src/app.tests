import test_tabs { css, wait }
import ./helpers { FakeSpeaker, NoOldPages, answer, lead, start, start_leading }
import ./old_pages { OldPages }

with OldPages = NoOldPages {}

test "the page fits a phone, from the first call to the fanfare"
    with test_tabs, Speaker = FakeSpeaker {} {
  set_time_limit(2m)
  tab = start()
  tab.resize(360, 740)
  expect not tab.overflows_horizontally(css("html"))
  answer(tab, "pin", "pine")
  tab.click("Next call")
  tab.click("Skip to leading")
  lead(tab, "stressed", "desserts")
  expect not tab.overflows_horizontally(css("html"))
  tab.click("Play the fanfare")
  wait(1s)
  expect not tab.overflows_horizontally(css("html"))
}

test "no run of clicks and keys breaks the page" with test_tabs, Speaker = FakeSpeaker {} {
  set_time_limit(2m)
  tab = if each(false, true) { start_leading() } else { start() }
  tab.run_random_steps(80)
}

test "the browser's own audio plays, mutes and stops without an error" with test_tabs {
  set_time_limit(2m)
  tab = start_leading()
  tab.click("Mute")
  tab.click("Play the fanfare")
  wait(2s)
  expect tab.count(css(".playing")) > 0
  tab.click("Stop")
  expect tab.is_visible("Play it again") and tab.browser_messages().is_empty()
}
