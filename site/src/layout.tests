// What can be seen in windows of different shapes. These tests run in Chromium.
import test_tabs { css }
import ./helpers { FakeSpeaker, start }
import ./sound/speaker { Speaker }

with test_tabs, Speaker = FakeSpeaker {}

test "a small phone shows the scene, and needs no sideways scrolling" {
  set_time_limit(2m)
  tab = start()
  tab.resize(320, 454)
  expect not tab.overflows_horizontally(css("html"))
  expect tab.bounding_box(css(".stage")).width >= 300.0
}

test "a window of any shape shows the saucer, and has room across it for the whole stand" {
  set_time_limit(2m)
  tab = start()
  for width in [320, 383, 450, 560, 561, 667, 832, 833, 1400] {
    for height in [256, 340, 479, 480, 900] {
      tab.resize(width, height)
      expect not tab.overflows_horizontally(css("html"))
      expect not tab.overflows_horizontally(css(".stand"))

      saucer = tab.bounding_box(css(".craft"))
      expect saucer.width >= 50.0
      expect saucer.x >= 0.0 and saucer.x + saucer.width <= F64(width)
      expect saucer.y >= 0.0 and saucer.y + saucer.height <= F64(height)
    }
  }
}
