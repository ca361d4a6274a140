// Plays whole evenings on the page, beside a plain model of what the player should see and hear.
import random
import test_tabs { BrowserTab, css, wait }
import ./helpers {
  FakeSpeaker, Hint, NoOldPages, answer, band_named, fields, heading, hint, lamps_lit, lead,
  reload_and_carry_on, remark, score, start, start_over, tiles, tune_for, tune_playing, words_of,
}
import ./old_pages { OldPages }
import ./reader { obey }
import ./sound/speaker { Speaker }

with test_tabs, Speaker = FakeSpeaker {}, OldPages = NoOldPages {}

type Whim = succeed | blunder | give_up | reload | hear_fanfare

data Lamp { leader: Text, call: Text, follower: Text, answer: Text }
data Model { calls_left: Int = 6, lamps: List<Lamp> = [], typed: (Text, Text) = ("", "") }

// There are few of these, so that they come up twice. The first is also the saucer's first call.
const leads = ["TAP → TAPE", "ZORP → ZORPY", "QZX → SXZQ", "STRESSED → DESSERTS", "UU → SUU"]
const big_band_leads = ["TAPE → TAP", "ZORP → ZARP", "CAT → DOG", "EARTH → HEART", "SQZX → XZQ"]

fn answer_from_hint(tab: BrowserTab, edit model: Model) {
  call = tiles(tab, "saucer")
  if tab.is_visible("Hint") { tab.click("Hint") }
  Hint { recipe: english, first } = hint(tab)
  second = obey(english, first) else panic("the hint's recipe doesn't suit its word")
  cards = tab.texts(css(".cards button"))
  expect obey(english, words_of(call).0) == words_of(call).1
    and cards.has(first)
    and cards.has(second)

  answer(tab, first, second)
  model.calls_left -= 1
  model.typed = ("", "")
  model.lamps.push(Lamp {
    leader: "saucer",
    call,
    follower: "player",
    answer: "{first} → {second}",
  })

  tab.click(css("button.primary"))
}

fn lead_with(tab: BrowserTab, edit model: Model, call: Str) {
  (first, second) = words_of(call)
  lead(tab, first, second)
  if model.lamps.any(lamp => lamp.call == call) {
    expect remark(tab) == "That call is already in the fanfare. Try a new one."
    model.typed = (first, second)
    return
  }

  reply = tiles(tab, "saucer")
  expect reply != call and tune_playing(Speaker.playing) == tune_for("saucer", reply)
  model.typed = ("", "")
  model.lamps.push(Lamp { leader: "player", call, follower: "saucer", answer: reply })
  tab.click("Lead again")
}

// A reload changes nothing that the player was looking at.
fn reload(tab: BrowserTab, model: Model) {
  before = (heading(tab), tab.texts(css(".cards button")), tab.texts(css(".ideas button")))
  reload_and_carry_on(tab, is_fresh: model.calls_left == 6)
  expect (heading(tab), tab.texts(css(".cards button")), tab.texts(css(".ideas button"))) == before
}

fn hear_fanfare(tab: BrowserTab, model: Model) {
  expect tab.is_visible("Play the fanfare") == not model.lamps.is_empty()
  if model.lamps.is_empty() { return }
  tab.click("Play the fanfare")
  expect tune_playing(Speaker.playing) == model.lamps.flat_map(
    lamp => tune_for(lamp.leader, lamp.call) + tune_for(lamp.follower, lamp.answer)
  )
  expect tab.texts(css("ol b")) == model.lamps.flat_map(lamp => [copy lamp.call, copy lamp.answer])
  tab.click("Keep talking")
}

fn expect_to_match(tab: BrowserTab, model: Model) {
  expect lamps_lit(tab) == model.lamps.size
  expect fields(tab) == model.typed
  expect score(tab) == model.lamps.flat_map(lamp => [copy lamp.call, copy lamp.answer])
  expect score(tab, "text.player") == model.lamps.map(lamp => if lamp.leader == "player" {
    copy lamp.call
  } else {
    copy lamp.answer
  })

  expect tab.is_visible(
    if model.calls_left > 0 { "Call {7 - model.calls_left} of 6" } else { "Your lead" }
  )
}

test "the lamps, the score and the fanfare keep just what worked, through any reload" {
  set_time_limit(2m)
  var model = Model {}
  play_beside_the_model(start(), edit model, each(0..4), leads, ("cat", "dog"))
}

test "a big-band evening keeps just what worked too, and its band" {
  set_time_limit(3m)
  var model = Model {}
  play_beside_the_model(start(:big), edit model, each(0..2), big_band_leads, ("black", "white"))
}

test "an evening that calls in the big band keeps what worked for both bands" {
  set_time_limit(3m)
  (tab, seed) = (start(), each(4..6))
  var model = Model {}
  play_beside_the_model(tab, edit model, seed, leads, ("cat", "dog"))
  expect model.calls_left == 0

  lead(tab, "black", "white")
  tab.click("Call in the big band")
  wait(3s)
  model.typed = ("BLACK", "WHITE")
  expect_to_match(tab, model)
  expect band_named(tab) == "The big band is playing"
  play_beside_the_model(tab, edit model, seed, big_band_leads[..3], ("black", "white"))
  expect model.lamps.any(lamp => lamp.call == "CAT → DOG")
}

fn play_beside_the_model(
  tab: BrowserTab,
  edit model: Model,
  seed: Int,
  choices: [Str],
  blunder: (Str, Str),
) {
  var rng = random.new(seed)
  band = band_named(tab)
  for _ in 0..28 {
    is_answering = model.calls_left > 0
    match rng.choice([Whim.succeed, :succeed, :blunder, :give_up, :reload, :hear_fanfare])
        else :succeed {
      :succeed if is_answering => answer_from_hint(tab, edit model)
      :succeed => lead_with(tab, edit model, choices[rng.below(choices.size)])
      :give_up if is_answering => {
        tab.click("Pass")
        model.calls_left -= 1
        model.typed = ("", "")
        tab.click(css("button.primary"))
      }
      :blunder | :give_up => {
        if is_answering {
          answer(tab, blunder.0, blunder.1)
        } else {
          lead(tab, blunder.0, blunder.1)
        }

        model.typed = (blunder.0, blunder.1)
      }
      :reload => reload(tab, model)
      :hear_fanfare => if not is_answering { hear_fanfare(tab, model) }
    }

    expect_to_match(tab, model)
    expect band_named(tab) == band
  }
}

test "a reload after starting over brings back the new evening, and not the old one" {
  tab = start()
  var model = Model {}
  answer_from_hint(tab, edit model)
  start_over(tab)
  tab.click("Strike up the band")
  model = Model {}
  if each(false, true) { reload(tab, model) }
  expect_to_match(tab, model)

  // The calls after the first depend on the new evening's seed.
  for _ in 0..5 {
    answer_from_hint(tab, edit model)
    reload(tab, model)
    expect_to_match(tab, model)
  }
}
