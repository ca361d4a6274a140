// What can be seen in windows of different shapes. These tests run in Chromium.
import test_tabs { css, open_blank_tab, wait }
import ./helpers { FakeSpeaker, NoOldPages, answer, is_in_sight, lead, start, start_leading }
import ./old_pages { OldPages }
import ./rules/band { Band }
import ./sound/speaker { Speaker }

with test_tabs, Speaker = FakeSpeaker {}, OldPages = NoOldPages {}

test "a small phone shows the scene, and needs no sideways scrolling" {
  set_time_limit(2m)
  tab = start()
  tab.resize(320, 454)
  expect not tab.overflows_horizontally(css("html"))
  expect tab.bounding_box(css(".stage")).width >= 300.0
}

test "a window of any shape shows the saucer, and has room across it for the whole stand" {
  set_time_limit(2m)
  tab = start()
  for width in [320, 383, 450, 560, 561, 667, 832, 833, 1400] {
    for height in [256, 340, 479, 480, 900] {
      tab.resize(width, height)
      expect not tab.overflows_horizontally(css("html"))
      expect not tab.overflows_horizontally(css(".stand"))

      saucer = tab.bounding_box(css(".craft"))
      expect saucer.width >= 50.0
      expect saucer.x >= 0.0 and saucer.x + saucer.width <= F64(width)
      expect saucer.y >= 0.0 and saucer.y + saucer.height <= F64(height)
    }
  }
}

test "a phone shows the saucer's reply, and a long recipe from its first step" {
  set_time_limit(2m)
  tab = start_leading()
  tab.resize(390, 664)
  lead(tab, "listen", "silent")
  expect is_in_sight(tab, "h2", 664)
  expect is_in_sight(tab, ".recipe ol > li:first-child", 664)
}

test "each sheet on the stand opens with its heading in sight" {
  set_time_limit(2m)
  (width, height) = each((320, 454), (390, 664), (844, 340), (1280, 560))
  tab = open_blank_tab()
  tab.resize(width, height)
  tab.visit("/")
  expect is_in_sight(tab, "h2", height)
  tab.click("Strike up the band")
  expect is_in_sight(tab, "h2", height)

  // A miss stays on its sheet, and there it's the remark that has to be seen.
  answer(tab, "pal", "peal")
  expect is_in_sight(tab, "p.remark", height)
  answer(tab, "pin", "pine")
  expect is_in_sight(tab, "h2", height)

  for button in [
    "Next call", "Pass", "Next call", "Skip to leading", "LISTEN → SILENT", "Play the fanfare",
    "Keep talking",
  ] {
    tab.click(button)
    wait(3s)
    expect is_in_sight(tab, "h2", height)
  }
}

test "a phone's first screen has the button that starts the evening" {
  set_time_limit(2m)
  tab = open_blank_tab()
  tab.resize(390, 664)
  tab.visit("/")
  expect is_in_sight(tab, "button.primary", 664) and is_in_sight(tab, "fieldset", 664)
  tab.click("The big band")
  expect is_in_sight(tab, "button.primary", 664)
}

test "a dot in a working is as wide as a letter, in both bands" {
  set_time_limit(2m)
  tab = start_leading(each(Band.all))
  lead(tab, "hit", "shift")

  // The first line is HIT and four characters, and the second is four dots and SHIFT.
  letters = tab.bounding_box(css("li:first-child > .working.player span:first-child")).width
  dots = tab.bounding_box(css("li:last-child > .working.player span:first-child")).width
  expect tab.texts(css("li:last-child > .working.player span")) == ["····", "SHIFT"]
  expect (dots / 4.0 - letters / 3.0).abs() < 0.5
}

test "a small phone has room for the big band's longest working" {
  set_time_limit(2m)
  tab = start_leading(:big)
  tab.resize(320, 454)
  lead(tab, "qwmzxjks", "sqwmzxjk")
  expect tab.count(css(".working")) > 0 and not tab.overflows_horizontally(css("html"))
  expect not tab.overflows_horizontally(css(".recipe"))
}
