import test_tabs { css, open_tab }
import ../helpers { FakeSpeaker, NoOldPages, band_named, heading, tiles, tune_for, tune_playing }
import ../old_pages { OldPages }
import ../sound/speaker { Speaker }

with test_tabs, Speaker = FakeSpeaker {}, OldPages = NoOldPages {}

test "a fresh tab offers the village band first, and its sheet follows the band that's picked" {
  tab = open_tab("/")
  expect tab.texts(css("fieldset b")) == ["The village band", "The big band"]
  expect tab.is_checked("The village band") and band_named(tab) == "The village band is playing"
  expect tab.texts(css("p > b")) == ["TAP", "TAPE"] and tab.has_text(css("ol"), "PIN → PINE.")

  tab.click("The big band")
  expect not tab.is_checked("The village band") and band_named(tab) == "The big band is playing"
  expect tab.texts(css("p > b")) == ["TAPE", "TAP"] and tab.has_text(css("ol"), "PINE → PIN.")
  expect tiles(tab, "saucer") == "TAPE → TAP" and Speaker.playing is none

  tab.click("Strike up the band")
  expect heading(tab) == "The saucer plays TAPE → TAP" and tab.is_visible("Call 1 of 6")
  expect tune_playing(Speaker.playing) == tune_for("saucer", "TAPE → TAP")
}
