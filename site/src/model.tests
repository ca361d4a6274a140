// A plain model of what the player should see and hear, and moves that are made on both it and the
// page.
import test_tabs { BrowserTab, css }
import ./helpers {
  FakeSpeaker, Hint, answer, fields, heading, hint, lamps_lit, lead, reload_and_carry_on, remark,
  score, tiles, tune_for, tune_playing, words_of,
}
import ./reader { obey }
import ./sound/speaker { Speaker }

with Speaker = FakeSpeaker {}

pub data Lamp { leader: Text, call: Text, follower: Text, answer: Text }
pub data Model { calls_left: Int = 6, lamps: List<Lamp> = [], typed: (Text, Text) = ("", "") }

pub fn answer_from_hint(tab: BrowserTab, edit model: Model) {
  call = tiles(tab, "saucer")
  if tab.is_visible("Hint") { tab.click("Hint") }
  Hint { recipe: english, first } = hint(tab)
  second = obey(english, first) else panic("the hint's recipe doesn't suit its word")
  cards = tab.texts(css(".cards button"))
  expect obey(english, words_of(call).0) == words_of(call).1
    and cards.has(first)
    and cards.has(second)

  answer(tab, first, second)
  model.calls_left -= 1
  model.typed = ("", "")
  model.lamps.push(Lamp {
    leader: "saucer",
    call,
    follower: "player",
    answer: "{first} → {second}",
  })

  tab.click(css("button.primary"))
}

pub fn lead_with(tab: BrowserTab, edit model: Model, call: Str) {
  (first, second) = words_of(call)
  lead(tab, first, second)
  if model.lamps.any(lamp => lamp.call == call) {
    expect remark(tab) == "That call is already in the fanfare. Try a new one."
    model.typed = (first, second)
    return
  }

  reply = tiles(tab, "saucer")
  expect reply != call and tune_playing(Speaker.playing) == tune_for("saucer", reply)
  model.typed = ("", "")
  model.lamps.push(Lamp { leader: "player", call, follower: "saucer", answer: reply })
  tab.click("Lead again")
}

// A reload changes nothing that the player was looking at.
pub fn reload(tab: BrowserTab, model: Model) {
  before = (heading(tab), tab.texts(css(".cards button")), tab.texts(css(".ideas button")))
  reload_and_carry_on(tab, is_fresh: model.calls_left == 6)
  expect (heading(tab), tab.texts(css(".cards button")), tab.texts(css(".ideas button"))) == before
}

pub fn hear_fanfare(tab: BrowserTab, model: Model) {
  expect tab.is_visible("Play the fanfare") == not model.lamps.is_empty()
  if model.lamps.is_empty() { return }
  tab.click("Play the fanfare")
  expect tune_playing(Speaker.playing) == model.lamps.flat_map(
    lamp => tune_for(lamp.leader, lamp.call) + tune_for(lamp.follower, lamp.answer)
  )
  expect tab.texts(css("ol b")) == model.lamps.flat_map(lamp => [copy lamp.call, copy lamp.answer])
  tab.click("Keep talking")
}

pub fn expect_to_match(tab: BrowserTab, model: Model) {
  expect lamps_lit(tab) == model.lamps.size
  expect fields(tab) == model.typed
  expect score(tab) == model.lamps.flat_map(lamp => [copy lamp.call, copy lamp.answer])
  expect score(tab, "text.player") == model.lamps.map(lamp => if lamp.leader == "player" {
    copy lamp.call
  } else {
    copy lamp.answer
  })

  expect tab.is_visible(
    if model.calls_left > 0 { "Call {7 - model.calls_left} of 6" } else { "Your lead" }
  )
}
