import random
import test_tabs { BrowserTab, css, role, wait }
import ./helpers {
  FakeSpeaker, NoOldPages, answer, heading, lead, remark, start, start_leading, tiles, type_pair,
}
import ./old_pages { OldPages }
import ./sound/speaker { Speaker }

with test_tabs, Speaker = FakeSpeaker {}, OldPages = NoOldPages {}

// What the status regions say. A screen reader reads one out when it changes.
fn announced(tab: BrowserTab) -> List<Text> {
  tab.texts(role(:status)).filter(text => not text.is_empty())
}

test "an answer that counts, a pass and a reply are announced, and the button gets the focus" {
  tab = start()
  answer(tab, "pin", "pine")
  expect announced(tab) == ["The saucer understands!"] and tab.is_focused("Next call")
  tab.press("enter")
  tab.click("Pass")
  expect announced(tab) == ["One answer was {tiles(tab, "player")}"]
  expect tab.is_focused("Next call")
  tab.press("enter")
  tab.click("Skip to leading")
  lead(tab, "stressed", "desserts")
  expect announced(tab) == ["The saucer replies {tiles(tab, "saucer")}"]
  expect tab.is_focused("Lead again")
}

// How the turn ended, as someone who sees the page is told.
fn ending_shown(tab: BrowserTab) -> Text {
  if tab.is_visible("First word") { remark(tab) } else { heading(tab) }
}

// These get a reply, one with hidden strings, no words or no recipe, and are refused if repeated.
const pairs = [
  ("pin", "pine"), ("listen", "silent"), ("zorp", "qzorpq"), ("zorp", "zorpings"), ("rat", "rats"),
]

test "however a turn ends, what's shown is announced once, and nothing else is" {
  set_time_limit(2m)
  var rng = random.new(each(0..3))
  tab = start()
  for _ in 0..20 {
    // A region that appears along with its text may not be read out, so the ones that will be
    // needed have to be there already.
    expect announced(tab).is_empty()
    regions = tab.count(css("main > [role=status]"))
    if tab.is_visible("Pass") and rng.below(3) > 0 {
      tab.click("Pass")
    } else {
      (first, second) = pairs[rng.below(pairs.size)]
      type_pair(tab, first, second)
      tab.press("enter")
      wait(3s)
    }

    expect announced(tab) == [ending_shown(tab)] and regions == 1
    if tab.is_visible("First word") { tab.type("First word", "") } else { tab.press("enter") }
  }
}

test "a turn that ends behind a dialog, where nothing can be read, is announced once that closes" {
  set_time_limit(2m)
  (first, second) = pairs[each(0..pairs.size)]
  tab = start_leading()
  type_pair(tab, first, second)
  tab.press("enter")
  tab.click("Start over")
  wait(3s)
  unheard = announced(tab)
  tab.press("escape")
  wait(1s)
  expect announced(tab) == unheard + [ending_shown(tab)]

  // The next dialog doesn't have it said again.
  heard = announced(tab)
  always(
    () => announced(tab) == heard,
    () => {
      tab.click("Start over")
      tab.press("escape")
      wait(1s)
    },
  )
}
