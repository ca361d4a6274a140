// Plays whole evenings on the page, beside the model in model.tests.
import random
import test_tabs { BrowserTab, css, wait }
import ./helpers { FakeSpeaker, NoOldPages, answer, band_named, lead, start }
import ./model { Model, answer_from_hint, expect_to_match, hear_fanfare, lead_with, reload }
import ./old_pages { OldPages }
import ./sound/speaker { Speaker }

with test_tabs, Speaker = FakeSpeaker {}, OldPages = NoOldPages {}

type Whim = succeed | blunder | give_up | reload | hear_fanfare

// There are few of these, so that they come up twice. The first is also the saucer's first call.
const leads = ["TAP → TAPE", "ZORP → ZORPY", "QZX → SXZQ", "STRESSED → DESSERTS", "UU → SUU"]
const big_band_leads = ["TAPE → TAP", "ZORP → ZARP", "CAT → DOG", "EARTH → HEART", "SQZX → XZQ"]

test "the lamps, the score and the fanfare keep just what worked, through any reload" {
  set_time_limit(2m)
  var model = Model {}
  play_beside_the_model(start(), edit model, each(0..4), leads, ("cat", "dog"))
}

test "a big-band evening keeps just what worked too, and its band" {
  set_time_limit(3m)
  var model = Model {}
  play_beside_the_model(start(:big), edit model, each(0..2), big_band_leads, ("black", "white"))
}

test "an evening that calls in the big band keeps what worked for both bands" {
  set_time_limit(3m)
  (tab, seed) = (start(), each(4..6))
  var model = Model {}
  play_beside_the_model(tab, edit model, seed, leads, ("cat", "dog"))
  expect model.calls_left == 0

  lead(tab, "black", "white")
  tab.click("Call in the big band")
  wait(3s)
  model.typed = ("BLACK", "WHITE")
  expect_to_match(tab, model)
  expect band_named(tab) == "The big band is playing"
  play_beside_the_model(tab, edit model, seed, big_band_leads[..3], ("black", "white"))
  expect model.lamps.any(lamp => lamp.call == "CAT → DOG")
}

fn play_beside_the_model(
  tab: BrowserTab,
  edit model: Model,
  seed: Int,
  choices: [Str],
  blunder: (Str, Str),
) {
  var rng = random.new(seed)
  band = band_named(tab)
  for _ in 0..28 {
    is_answering = model.calls_left > 0
    match rng.choice([Whim.succeed, :succeed, :blunder, :give_up, :reload, :hear_fanfare])
        else :succeed {
      :succeed if is_answering => answer_from_hint(tab, edit model)
      :succeed => lead_with(tab, edit model, choices[rng.below(choices.size)])
      :give_up if is_answering => {
        tab.click("Pass")
        model.calls_left -= 1
        model.typed = ("", "")
        tab.click(css("button.primary"))
      }
      :blunder | :give_up => {
        if is_answering {
          answer(tab, blunder.0, blunder.1)
        } else {
          lead(tab, blunder.0, blunder.1)
        }

        model.typed = (blunder.0, blunder.1)
      }
      :reload => reload(tab, model)
      :hear_fanfare => if not is_answering { hear_fanfare(tab, model) }
    }

    expect_to_match(tab, model)
    expect band_named(tab) == band
  }
}
