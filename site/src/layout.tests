// What can be seen in windows of different shapes. These tests run in Chromium.
import test_tabs { css }
import ./helpers { FakeSpeaker, start }
import ./sound/speaker { Speaker }

with test_tabs, Speaker = FakeSpeaker {}

test "a small phone shows the scene, and needs no sideways scrolling" {
  set_time_limit(2m)
  tab = start()
  tab.resize(320, 454)
  expect not tab.overflows_horizontally(css("html"))
  expect tab.bounding_box(css(".stage")).width >= 300.0
}
