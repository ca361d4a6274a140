import test_tabs { css, wait }
import ./helpers {
  FakeSpeaker, NoOldPages, answer, heading, lamps_lit, lead, remark, start, start_leading,
}
import ./old_pages { OldPages }

with OldPages = NoOldPages {}

test "the page fits a phone, from the first call to the fanfare"
    with test_tabs, Speaker = FakeSpeaker {} {
  set_time_limit(2m)
  tab = start()
  tab.resize(360, 740)
  expect not tab.overflows_horizontally(css("html"))
  answer(tab, "pin", "pine")
  tab.click("Next call")
  tab.click("Skip to leading")
  lead(tab, "stressed", "desserts")
  expect not tab.overflows_horizontally(css("html"))
  tab.click("Play the fanfare")
  wait(1s)
  expect not tab.overflows_horizontally(css("html"))
}

test "no run of clicks and keys breaks the page" with test_tabs, Speaker = FakeSpeaker {} {
  set_time_limit(2m)
  tab = if each(false, true) { start_leading() } else { start() }
  tab.run_random_steps(80)
}

test "the browser's own audio plays, mutes and stops without an error" with test_tabs {
  set_time_limit(2m)
  tab = start_leading()
  tab.click("Mute")
  tab.click("Play the fanfare")
  wait(2s)
  expect tab.count(css(".playing")) > 0
  tab.click("Stop")
  expect tab.is_visible("Play it again") and tab.browser_messages().is_empty()
}

test "the evening in README.md goes as it says" with test_tabs, Speaker = FakeSpeaker {} {
  tab = start()
  for label in ["PIN", "PINE", "Play my answer"] { tab.click(label) }
  wait(3s)
  expect heading(tab) == "The saucer understands!" and lamps_lit(tab) == 1
  tab.click("Next call")
  tab.click("Skip to leading")
  lead(tab, "LISTEN", "SILENT")
  expect heading(tab).starts_with("The saucer replies") and tab.is_visible(css(".recipe"))
  tab.click("Lead again")
  lead(tab, "SING", "SANG")
  expect remark(tab).contains("it loses the letter I")
  tab.click("Call in the big band")
  wait(3s)
  tab.click("Play the fanfare")
  expect heading(tab) == "Fanfare for Band and Saucer, in 3 Exchanges"
  tab.click("Save as WAV")
  wait(1s)
  expect tab.downloads().size == 1
}
