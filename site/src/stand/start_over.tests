import test_tabs { css, wait }
import ../helpers {
  FakeSpeaker, NoOldPages, answer, band_named, carry_on_from, fields, finale_of_two, heading,
  is_in_sight, lamps_lit, lead, reload_and_carry_on, start, start_leading, start_over, tune_for,
  tune_playing, type_pair,
}
import ../model { Model, answer_from_hint, expect_to_match, reload }
import ../old_pages { OldPages }
import ../sound/speaker { Speaker }

with test_tabs, Speaker = FakeSpeaker {}, OldPages = NoOldPages {}

test "a new evening asks first, and then begins again from TAP" {
  tab = finale_of_two()
  tab.click("New evening")
  tab.click("Cancel")
  expect lamps_lit(tab) == 2
  tab.click("New evening")
  tab.click("Start afresh")
  tab.click("Strike up the band")
  expect heading(tab) == "The saucer plays TAP → TAPE" and lamps_lit(tab) == 0
}

test "starting over with no lamp lit offers the bands too, and stops the tune and the remark" {
  tab = start()
  answer(tab, "pal", "peal")
  expect tab.count(css(".craft.puzzled")) == 1
  start_over(tab)
  expect Speaker.playing is none and tab.count(css(".craft.puzzled")) == 0
  tab.click("The big band")
  tab.click("Strike up the band")
  expect heading(tab) == "The saucer plays TAPE → TAP" and fields(tab) == ("", "")
}

test "after starting over, the keyboard alone can pick the big band and strike it up" {
  set_time_limit(2m)
  tab = start_leading()
  tab.resize(320, 454)
  tab.press_in("Start over", "enter")
  tab.press_in("Start afresh", "enter")
  expect tab.is_focused("Strike up the band") and is_in_sight(tab, "h2", 454)
  expect not tab.overflows_horizontally(css("html"))
  for key in ["shift+tab", "right", "tab", "enter"] { tab.press(key) }
  expect tab.is_visible("The saucer plays TAPE → TAP")
}

test "starting over brings back the village band, after a big-band evening that was reloaded" {
  tab = start(:big)
  answer(tab, "pine", "pin")
  tab.click("Next call")
  tab.click("Pass")
  tab.click("Next call")
  reload_and_carry_on(tab)
  start_over(tab)
  expect tab.is_checked("The village band")
  tab.click("Strike up the band")
  expect heading(tab) == "The saucer plays TAP → TAPE" and lamps_lit(tab) == 0
  expect band_named(tab) == "The village band is playing"
}

test "a reload after starting over brings back the new evening, and not the old one" {
  tab = start()
  var model = Model {}
  answer_from_hint(tab, edit model)
  start_over(tab)
  tab.click("Strike up the band")
  model = Model {}
  if each(false, true) { reload(tab, model) }
  expect_to_match(tab, model)

  // The calls after the first depend on the new evening's seed.
  for _ in 0..5 {
    answer_from_hint(tab, edit model)
    reload(tab, model)
    expect_to_match(tab, model)
  }
}

test "starting over while an answer is being played forgets that answer" {
  tab = start()
  type_pair(tab, "pin", "pine")
  tab.click("Play my answer")
  wait(1s)
  start_over(tab)
  tab.click("Strike up the band")
  wait(5s)
  expect tab.is_visible("Call 1 of 6") and lamps_lit(tab) == 0 and tab.is_enabled("PIN")
}

test "starting over while the saucer thinks about a lead forgets that lead" {
  tab = start_leading()
  type_pair(tab, "zorp", "zorpy")
  tab.click("Play it to the saucer")
  wait(each(0ms, 1s))
  start_over(tab)
  tab.click("Strike up the band")
  wait(5s)
  expect heading(tab) == "The saucer plays TAP → TAPE" and lamps_lit(tab) == 0
  expect tune_playing(Speaker.playing) == tune_for("saucer", "TAP → TAPE")
}

test "a village lead that's under way doesn't reach a new big-band evening" {
  tab = carry_on_from(`{"seed":1,"calls_left":0,"entries":[]}`)
  type_pair(tab, "zorp", "zorpy")
  tab.click("Play it to the saucer")
  wait(each(0ms, 1s))
  start_over(tab)
  tab.click("The big band")
  tab.click("Strike up the band")
  wait(5s)
  expect heading(tab) == "The saucer plays TAPE → TAP" and lamps_lit(tab) == 0
}

test "starting over brings back the village band, even while the big band plays its first lead" {
  tab = start_leading()
  lead(tab, "sing", "sang")
  tab.click("Call in the big band")
  wait(each(0s, 3s))
  start_over(tab)
  wait(3s)
  if each(false, true) { tab.reload() }
  expect tab.is_checked("The village band") and band_named(tab) == "The village band is playing"
  tab.click("Strike up the band")
  expect heading(tab) == "The saucer plays TAP → TAPE" and lamps_lit(tab) == 0
}
