import test_tabs { css, wait }
import ../helpers {
  FakeSpeaker, NoOldPages, answer, finale_of_two, heading, lamps_lit, lead, reload_and_carry_on,
  score, start, start_leading, tiles, tune_for, tune_playing,
}
import ../old_pages { OldPages }
import ../sound/mix
import ../sound/speaker { Speaker }

with test_tabs, Speaker = FakeSpeaker {}, OldPages = NoOldPages {}

test "the fanfare has the exchanges that worked, and no others" {
  tab = start()
  expect tab.count(css("#score svg")) == 0
  answer(tab, "pal", "peal")
  answer(tab, "pin", "pine")
  tab.click("Next call")
  tab.click("Pass")
  tab.click("Next call")
  tab.click("Skip to leading")
  lead(tab, "cat", "dog")
  lead(tab, "zorp", "zorpy")
  reply = tiles(tab, "saucer")
  tab.click("Play the fanfare")
  expect score(tab) == ["TAP → TAPE", "PIN → PINE", "ZORP → ZORPY", copy reply]
  expect score(tab, "text.player") == ["PIN → PINE", "ZORP → ZORPY"]
  expect tab.texts(css("ol b")) == ["TAP → TAPE", "PIN → PINE", "ZORP → ZORPY", reply]
  expect tab.texts(css("ol small")) == ["Add E at the end", "Add Y at the end"]
  expect heading(tab) == "Fanfare for Band and Saucer, in 2 Exchanges"
  expect Speaker.playing?.notes.count(note => note.spot is not none) == 7 + 7 + 9 + 9
}

test "the tally tells answers from leads" {
  tab = finale_of_two()
  tab.click("Keep talking")
  lead(tab, "zorp", "zorpy")
  tab.click("Play the fanfare")
  expect tab.is_visible("You answered 1 call, and the saucer copied 2 of yours.")
}

test "the score writes TAP as three rising notes in its first bar" {
  tab = start()
  answer(tab, "pin", "pine")
  expect tab.count(css(".note.saucer")) == 7 and tab.count(css(".note.player")) == 7
  places = [1, 2, 3, 4].map(n => tab.attribute(css(".note:nth-of-type({n})"), "transform") else "")
  expect places.join(" ") == "translate(7 49) translate(23 40) translate(39 31) translate(77 49)"
}

test "the scene and the program follow the fanfare, which can be stopped and played again" {
  tab = finale_of_two()
  wait(3s)
  expect tiles(tab, "player") == "PIN → PINE"
    and tab.texts(css("[aria-current=true] b.player")) == ["PIN → PINE"]
  wait(3s)
  expect tiles(tab, "player") == "QQQ → QQQTY"
    and score(tab, ".current text.player") == ["QQQ → QQQTY"]
  expect tab.count(css(".burst")) > 0
  tab.click("Stop")
  expect Speaker.playing is none and tab.count(css(".playing, .burst, .current")) == 0
  tab.click("Play it again")
  wait(11s)
  expect tab.is_visible("Stop")
  wait(2s)
  expect tab.is_visible("Play it again")
}

test "the tiles follow the fanfare through each of four exchanges" {
  set_time_limit(2m)
  tab = start_leading()
  var shown: List<(Text, Text)> = [("PIN → PINE", "TAP → TAPE")]
  for first in ["ZORP", "QZ", "UUU"] {
    lead(tab, first, "{first}Y")
    shown.push(("{first} → {first}Y", tiles(tab, "saucer")))
    tab.click("Lead again")
  }

  // The opening lasts two bars of 0.92 seconds, and each exchange four.
  tab.click("Play the fanfare")
  for pairs in shown {
    wait(3680ms)
    expect (tiles(tab, "player"), tiles(tab, "saucer")) == pairs
    expect score(tab, ".current text.player") == [pairs.0]
    expect tab.texts(css("[aria-current=true] b.player")) == [pairs.0]
  }
}

test "going back to the conversation stops the fanfare, and keeps its exchanges" {
  tab = finale_of_two()
  tab.click("Keep talking")
  expect Speaker.playing is none
    and heading(tab) == "Play the saucer any pair"
    and lamps_lit(tab) == 2
}

test "there's no fanfare until something has been understood" {
  tab = start()
  tab.click("Pass")
  tab.click("Next call")
  tab.click("Skip to leading")
  expect not tab.is_visible("Play the fanfare")
  lead(tab, "zorp", "zorpy")
  expect tab.is_visible("Play the fanfare")
}

test "once every lamp is lit, only the fanfare is left" {
  set_time_limit(2m)
  tab = start_leading()
  for letter in "ABCDEFGHIJK".chars {
    lead(tab, "{letter}ZZ", "{letter}ZZE")
    if lamps_lit(tab) < 12 { tab.click("Lead again") }
  }

  expect lamps_lit(tab) == 12 and not tab.is_visible("Lead again")
  tab.click("Play the fanfare")
  expect tab.count(css("ol li")) == 12 and not tab.is_visible("Keep talking")
  reload_and_carry_on(tab)
  expect heading(tab) == "Fanfare for Band and Saucer, in 12 Exchanges"
}

test "the fanfare that's played, and the one that's saved, have every exchange in order" {
  set_time_limit(2m)
  tab = start_leading()
  var tune = tune_for("saucer", "TAP → TAPE") + tune_for("player", "PIN → PINE")
  for (first, second) in [("ZORP", "ZORPY"), ("QZX", "XZQ"), ("UU", "SUU")] {
    lead(tab, first, second)
    tune += tune_for("player", "{first} → {second}") + tune_for("saucer", tiles(tab, "saucer"))
    tab.click("Lead again")
  }

  tab.click("Play the fanfare")
  expect tune_playing(Speaker.playing) == tune
  played = mix.record(Speaker.playing else panic("nothing is playing"))

  tab.click("Save as WAV")
  wait(1s)
  [file] = tab.downloads() else panic("there should be one download")
  expect file.body.size == 44 + 4 * played.left.size
  expect stray_samples(file.body, 44, played.left) == 0
  expect stray_samples(file.body, 46, played.right) == 0
}

// How many of a WAV channel's samples are more than a rounding away from those that were played.
fn stray_samples(file: [u8], first_at: Int, played: [F32]) -> Int {
  var strays = 0
  for at, sample in played {
    saved = i16.wrap(file.le16(first_at + 4 * at) else panic("the file is short"))
    if (F64(saved) - 32767.0 * F64(sample)).abs() > 1.0 { strays += 1 }
  }

  strays
}

test "the fanfare can be saved as a sound file of the right length" {
  tab = finale_of_two()
  tab.click("Save as WAV")
  wait(1s)
  [file] = tab.downloads() else panic("there should be one download")
  expect file.name == "saucer-fanfare.wav" and file.body.starts_with("RIFF")

  // Thirteen bars of 0.92 seconds, and 0.9 for the echo.
  expect (file.body.size - 44) / 4 / 441 == 1286
}
