import test_tabs { wait }
import ./helpers { FakeSpeaker, fields, start_leading, type_pair }
import ./sound/speaker { Speaker }

with test_tabs, Speaker = FakeSpeaker {}

test "a lead that's being typed is still there after the fanfare" {
  tab = start_leading()
  type_pair(tab, "zorp", "zor")
  tab.click("Play the fanfare")
  tab.click("Keep talking")
  expect fields(tab) == ("zorp", "zor")
}

test "a lead that the saucer has yet to reply to is still there after a reload" {
  tab = start_leading()
  type_pair(tab, "zorp", "zorpy")
  if each(false, true) { tab.click("Play it to the saucer") }
  wait(1s)
  tab.reload()
  tab.click("Carry on where you left off")
  expect fields(tab) == ("zorp", "zorpy")
}
