// Where the focus goes when a lead gets no reply. These tests run in Chromium.
import test_tabs { BrowserTab, css, wait }
import ./helpers { FakeSpeaker, NoOldPages, is_in_sight, lead, remark, start_leading, type_pair }
import ./old_pages { OldPages }
import ./sound/speaker { Speaker }

with test_tabs, Speaker = FakeSpeaker {}, OldPages = NoOldPages {}

fn has_focus_on_a_control(tab: BrowserTab) -> Bool {
  tab.count(css("form :is(button, input):focus, .ideas button:focus")) == 1
}

test "an idea that gets no reply leaves the focus on the leading sheet, and the remark in sight" {
  set_time_limit(2m)
  tab = start_leading()
  tab.resize(390, 844)
  tab.press_in("CAT → DOG", "enter")
  wait(3s)
  expect remark(tab).starts_with("The saucer has no reply.") and is_in_sight(tab, "p.remark", 844)
  expect has_focus_on_a_control(tab)
}

type Way = press_idea | click_idea | double_click_idea | press_button | click_button | press_enter

// Between them, these meet all three reasons for having no reply.
fn lead_in_vain(tab: BrowserTab, way: Way) {
  match way {
    :press_idea => tab.press_in("CAT → DOG", "space")
    :click_idea => tab.click("CAT → DOG")
    :double_click_idea => {
      // Typing clears the last remark, whose going would move the idea away between the clicks.
      tab.type("First word", "")
      tab.double_click("CAT → DOG")
    }
    :press_button => {
      type_pair(tab, "triangle", "integral")
      tab.press_in("Play it to the saucer", "enter")
    }
    :click_button => {
      type_pair(tab, "tap", "tapq")
      tab.click("Play it to the saucer")
    }
    :press_enter => {
      type_pair(tab, "cat", "cot")
      tab.press_in("Second word", "enter")
    }
  }
}

test "however a lead with no reply was made, the focus is on the sheet or where the player put it" {
  set_time_limit(3m)
  (width, height) = each((320, 454), (390, 844), (1280, 560))
  tab = start_leading()
  tab.resize(width, height)
  for way in Way.all {
    lead_in_vain(tab, way)
    wait(3s)
    expect remark(tab).starts_with("The saucer has no reply.")
      and is_in_sight(tab, "p.remark", height)
    expect has_focus_on_a_control(tab)
    if way == :press_enter { expect tab.is_focused("Second word") }

    elsewhere = if Int(way) % 2 == 0 { "Mute" } else { "First word" }
    lead_in_vain(tab, way)
    wait(1s)
    tab.focus(elsewhere)
    wait(2s)
    expect tab.is_focused(elsewhere) and is_in_sight(tab, "p.remark", height)
  }
}

test "the button that calls in the big band is in sight with its remark, and works by keyboard" {
  set_time_limit(2m)
  (width, height) = each((320, 454), (390, 664), (844, 340), (1280, 560))
  tab = start_leading()
  tab.resize(width, height)
  lead(tab, "black", "white")
  expect is_in_sight(tab, "p.remark", height) and is_in_sight(tab, "#remark button", height)
  expect not tab.overflows_horizontally(css(".stand"))

  tab.press("tab")
  expect tab.is_focused("Call in the big band")
  tab.press("enter")
  expect tab.is_focused("Play it to the saucer")
  wait(3s)
  expect remark(tab).ends_with("more than 3 steps.") and is_in_sight(tab, "p.remark", height)
  expect tab.is_focused("Play it to the saucer")
}
