import random
import test_tabs { BrowserTab, css, open_tab, wait }
import ./music/phrases
import ./sound/speaker { Speaker }
import ./helpers {
  FakeSpeaker, NoOldPages, heading, lamps_lit, reload_and_carry_on, start, start_leading,
  start_over, tiles, tune_for, tune_playing, type_pair,
}
import ./old_pages { OldPages }

with test_tabs, Speaker = FakeSpeaker {}, OldPages = NoOldPages {}

// The letters that light up on a side's tiles during the next while, with no repeats in a row.
fn flashes(tab: BrowserTab, side: Str, time: Duration) -> Text {
  var seen = "", last = ""
  for _ in 0..time.ms() / 50 {
    lit = tab.texts(css(".tiles.{side} .lit")).join("")
    if lit != last { seen.add(lit) }
    last = lit
    wait(50ms)
  }

  seen
}

test "the saucer flashes TAP and then TAPE, while the low brass plays" {
  tab = start()
  expect tab.count(css(".playing")) == 2 and tab.count(css(".playing.for-saucer")) == 2
  expect flashes(tab, "saucer", 3s) == "TAPTAPE"
  expect tab.count(css(".playing")) == 0 and tab.count(css(".tile.lit")) == 0
  tab.click("Replay")
  expect flashes(tab, "saucer", 3s) == "TAPTAPE"
}

test "the band plays a card that's picked, and a letter that's typed" {
  tab = start()
  tab.click("PIN")
  expect tab.count(css(".playing")) == 2 and tab.count(css(".playing.for-saucer")) == 0
  expect flashes(tab, "player", 2s) == "PIN"
  tab.type("Second word", "s")
  expect flashes(tab, "player", 1s) == "S"
  tab.type("Second word", "")
  expect flashes(tab, "player", 1s) == ""
}

test "the saucer reacts once it has heard the whole answer" {
  tab = start()
  type_pair(tab, "pin", "pine")
  tab.press_in("Second word", "enter")
  expect flashes(tab, "player", 2s) == "PINPINE" and lamps_lit(tab) == 0
  wait(500ms)
  expect heading(tab) == "The saucer understands!" and lamps_lit(tab) == 1
}

test "the loudspeaker gets the notes of the letters that flash" {
  tab = start()
  expect Speaker.playing?.notes.filter(note => note.instrument == :trombone).map(note => note.pitch)
    == [51, 56, 60, 51, 56, 60, 63]
  tab.click("PIN")
  expect Speaker.playing?.notes.map(note => note.pitch) == [72, 70, 65]
}

test "the band plays the player's answer, and then cheers or shrugs" {
  (first, second, reaction) =
    each(("PIN", "PINE", phrases.cheer()), ("PAL", "PEAL", phrases.shrug()))
  tab = start()
  type_pair(tab, first, second)
  tab.click("Play my answer")
  expect tune_playing(Speaker.playing) == tune_for("player", "{first} → {second}")
  wait(3s)
  expect Speaker.playing == reaction
}

test "the band plays the answer to a call that's passed, and then the next call" {
  tab = start()
  tab.click("Pass")
  expect tune_playing(Speaker.playing) == tune_for("player", "PIN → PINE")
  tab.click("Next call")
  expect tiles(tab, "saucer") != "TAP → TAPE"
  expect tune_playing(Speaker.playing) == tune_for("saucer", tiles(tab, "saucer"))
}

test "the band plays the player's lead, and then the saucer's own reply" {
  tab = start_leading()

  // The reply can't have the lead's tune, since no listed word is five of the same note.
  type_pair(tab, "qqqqq", "qqqqqy")
  tab.click("Play it to the saucer")
  expect tune_playing(Speaker.playing) == tune_for("player", "QQQQQ → QQQQQY")
  wait(3s)
  reply = tiles(tab, "saucer")
  expect heading(tab) == "The saucer replies {reply}"
  expect tune_playing(Speaker.playing) == tune_for("saucer", reply)
}

test "the saucer plays no letters when it has no reply" {
  tab = start_leading()
  type_pair(tab, "cat", "dog")
  tab.click("Play it to the saucer")
  wait(3s)
  expect Speaker.playing == phrases.shrug()
}

test "muting the band leaves its lights on" {
  tab = start()
  tab.click("Mute")
  expect Speaker.is_muted and tab.attribute("Mute", "aria-pressed") == "true"
  expect flashes(tab, "saucer", 3s) == "TAPTAPE"
  tab.click("Mute")
  expect not Speaker.is_muted
}

test "Mute is still pressed after a reload" {
  tab = start()
  tab.click("Mute")
  tab.reload()
  expect tab.attribute("Mute", "aria-pressed") == "true"
}

test "only the Mute button mutes a tab or brings its sound back" {
  set_time_limit(2m)
  var rng = random.new(each(0..3)), wants_quiet = false
  tab = start()
  for _ in 0..16 {
    match rng.below(4) {
      0 => {
        tab.click("Mute")
        wants_quiet = not wants_quiet
      }
      1 => {
        Speaker.set_muted(false)  // The real loudspeaker doesn't outlast its page.
        reload_and_carry_on(tab, is_fresh: true)
      }
      2 => {
        start_over(tab)
        tab.click("Strike up the band")
      }
      else => tab.click("Replay")
    }

    expect Speaker.is_muted == wants_quiet
      and tab.attribute("Mute", "aria-pressed") == "{wants_quiet}"
  }
}

test "a new tab starts with sound" {
  start().click("Mute")
  expect open_tab("/").attribute("Mute", "aria-pressed") == "false"
}
