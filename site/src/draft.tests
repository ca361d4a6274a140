import test_tabs { wait }
import ./helpers {
  FakeSpeaker, NoOldPages, fields, reload_and_carry_on, start, start_leading, type_pair,
}
import ./old_pages { OldPages }
import ./sound/speaker { Speaker }

with test_tabs, Speaker = FakeSpeaker {}, OldPages = NoOldPages {}

test "a lead that's being typed is still there after the fanfare" {
  tab = start_leading()
  type_pair(tab, "zorp", "zor")
  tab.click("Play the fanfare")
  tab.click("Keep talking")
  expect fields(tab) == ("zorp", "zor")
}

test "a lead that the saucer has yet to reply to is still there after a reload" {
  tab = start_leading()
  type_pair(tab, "zorp", "zorpy")
  if each(false, true) { tab.click("Play it to the saucer") }
  wait(1s)
  reload_and_carry_on(tab)
  expect fields(tab) == ("zorp", "zorpy")
}

test "giving up on a call clears its words, and a reload doesn't bring them back" {
  tab = start()
  tab.click("Pass")
  tab.click("Next call")
  type_pair(tab, "zorp", "zorpy")
  button = each("Pass", "Skip to leading", "Start over")
  tab.click(button)
  reload_and_carry_on(tab, is_fresh: button == "Start over")
  expect fields(tab) == ("", "")
}

test "a pair that has lit a lamp doesn't come back after a reload" {
  tab = if each(false, true) { start_leading() } else { start() }
  type_pair(tab, "pal", "pale")
  tab.press_in("Second word", "enter")
  wait(3s)
  reload_and_carry_on(tab)
  expect fields(tab) == ("", "")
}
