import test_tabs { BrowserTab, role }
import ../helpers { FakeSpeaker, NoOldPages, answer, lead, start, tiles }
import ../old_pages { OldPages }
import ../sound/speaker { Speaker }

with test_tabs, Speaker = FakeSpeaker {}, OldPages = NoOldPages {}

// What the status regions say. A screen reader reads one out when it changes.
fn announced(tab: BrowserTab) -> List<Text> {
  tab.texts(role(:status)).filter(text => not text.is_empty())
}

fn pair_shown(tab: BrowserTab, side: Str) -> Text { tiles(tab, side).replace(" ", " → ") }

test "an answer that counts, a pass and a reply are announced, and the button gets the focus" {
  tab = start()
  answer(tab, "pin", "pine")
  expect announced(tab) == ["The saucer understands!"] and tab.is_focused("Next call")
  tab.press("enter")
  tab.click("Pass")
  expect announced(tab) == ["One answer was {pair_shown(tab, "band")}"]
  expect tab.is_focused("Next call")
  tab.press("enter")
  tab.click("Skip to leading")
  lead(tab, "stressed", "desserts")
  expect announced(tab) == ["The saucer replies {pair_shown(tab, "saucer")}"]
  expect tab.is_focused("Lead again")
}
