import random { Rng }
import test_tabs { BrowserTab, css }
import unicode
import ../helpers {
  FakeSpeaker, NoOldPages, answer, heading, hint, lamps_lit, lead, read_pair, reload_and_carry_on,
  start, start_at, start_leading, tiles, words_of,
}
import ../old_pages { OldPages }
import ../reader { obey, working_line }
import ../rules/band { Band }
import ../rules/recipe { follow }
import ../rules/songbook { Songbook }
import ../rules/word { Pair, pair, spell, word }
import ../sound/speaker { Speaker }

with test_tabs, Speaker = FakeSpeaker {}, OldPages = NoOldPages {}

const legend = "Dots stand for letters that don't spell a songbook word yet."

// Follows the card's English from a side's first tile word, and expects to pass through each line
// of that side's working on the way to its second.
fn expect_working(tab: BrowserTab, side: Str, book: Songbook) {
  own = "{tiles(tab, "player")} {tiles(tab, "saucer")}"
  (first, second) = words_of(tiles(tab, side))
  var reached: Text = first, lines = List<Text>()
  for step in tab.texts(css(".recipe ol .step")) {
    line = working_line(
      step,
      reached,
      text => own.words().list().has(text) or book.words.has(word(text)),
    )
    lines.push(line else panic("a step can't be taken"))
    reached = obey(step, reached) else panic("a step can't be taken")
  }

  expect tab.texts(css(".working.{side}")) == lines and reached == second
}

fn expect_card(tab: BrowserTab, book: Songbook) {
  expect_working(tab, "player", book)
  expect_working(tab, "saucer", book)
  expect tab.is_visible(legend) == tab.texts(css(".working")).any(line => line.contains("·"))
}

test "a lead's card works both pairs through the steps that it names, and so does the program" {
  set_time_limit(2m)
  (first, second, step_count) = each(
    ("JJJJJJ", "JJJJJEJ", 1),
    ("QWZXJKV", "QWZXKJV", 1),
    ("QZX", "SXZQ", 2),
    ("LISTEN", "SILENT", 3),
    ("EARTH", "HEART", 3),
    ("QZX", "SQZXED", 3),
  )
  tab = start_leading()
  lead(tab, first, second)
  expect tiles(tab, "player") == "{first} → {second}"
  expect_card(tab, songbook.built_in())
  steps = tab.texts(css(".recipe ol .step"))
  expect steps.size == step_count

  tab.click("Play the fanfare")
  expect tab.texts(css("ol small"))[1].lower_ascii() == steps.join(", then ").lower_ascii()
}

test "a passed call's card works the call and its answer through the hint's recipe" {
  set_time_limit(2m)
  book = songbook.built_in()
  tab = start(each(Band.all))
  for round in 1..=6 {
    tab.click("Hint")
    hinted = hint(tab)
    tab.click("Pass")
    expect_card(tab, book)
    steps = tab.texts(css(".recipe ol .step")).join(", then ")
    expect hinted.recipe.lower_ascii() == steps.lower_ascii()
    expect hinted.first == words_of(tiles(tab, "player")).0
    if round < 6 { tab.click("Next call") }
  }
}

test "each of the other recipes on a card fits the call, and none is listed twice" {
  tab = start_leading()
  lead(tab, "vwxyz", "wvxzy")
  tab.click(css("summary"))
  others = tab.texts(css("details .step"))
  expect others.size == 4 and others.all(other => obey(other, "VWXYZ") == "WVXZY")
  kept = tab.texts(css(".recipe ol .step")).join(", then ")
  expect Set.of((others + [kept]).map(text => text.lower_ascii())).size == 5
}

// The runs of capitals in some text, where a dot counts as a capital.
fn strings_in(text: Str) -> List<Text> {
  unicode
    .split_where(text, c => c is not 'A'..='Z' | '·')
    .filter(run => not run.is_empty())
    .map(run => "{run}")
}

test "the working of an innocent lead spells nothing rude" {
  (first, second) = each(("HIT", "SHIFT"), ("CARP", "SCRAP"))
  tab = start_leading()
  lead(tab, first, second)
  expect heading(tab).starts_with("The saucer replies") and lamps_lit(tab) == 2
  shown = strings_in(tab.screen())
  expect shown.has(second)
  expect shown.filter(text => text is "SHIT" | "SHAT" | "HIFT" | "HAFT" | "CRAP") == []
}

// Between them these take every kind of step, first, last and in the middle.
const long_calls = [
  "HIT SHIFT", "CARP SCRAP", "PAN SNAP", "TAP STRAPS", "EARTH HEART", "LISTEN SILENT", "AT TAPS",
  "STOP SPOTS", "TEA EAT", "TOP SPOTS",
]

const long_big_band_calls = [
  "SHIFT HIT", "SCRAP CARP", "STRAPS TAP", "STEAM MAST", "MOUSE MICE", "STOP POD", "CATS HAT",
  "RAIN TRAM", "STARE RAT", "LISTEN SILENT",
]

// A lead that follows one of those calls' recipes, from a listed word or a made-up one.
fn lead_like_a_long_call(edit rng: Rng, band: Band, book: Songbook) -> Pair {
  texts = if band == :village { long_calls } else { long_big_band_calls }
  call = Call(pair(texts[rng.below(texts.size)]), band)
  if rng.chance(0.5) { return rng.choice(call.answers(book)) else call.pair }
  var first = rng.sample(word("BCFIKSUZ"), call.pair.first.size)

  // A drop or a replacement needs its own letter, so the call's are put back until it has that.
  for at in rng.sample(List.filled_by(first.size, it => it), first.size) {
    if follow(call.recipes[0], first) is none { first[at] = call.pair.first[at] }
  }

  Pair { first, second: follow(call.recipes[0], first) else panic("a recipe suits its own call") }
}

test "the page shows two letters at most of anything that's neither listed nor the player's own" {
  set_time_limit(2m)
  book = songbook.built_in()
  var rng = random.new(each(0..3)), typed = List<Text>()
  band = each(Band.all)
  tab = start_leading(band)
  for _ in 0..10 {
    drawn = lead_like_a_long_call(edit rng, band, book)
    typed.extend([spell(drawn.first), spell(drawn.second)])
    lead(tab, spell(drawn.first), spell(drawn.second))
    ideas = strings_in(tab.texts(css(".ideas button")).join(" "))
    strangers = strings_in(tab.screen()).filter(
      text => text.replace("·", "").size > 2
        and not (typed + ideas).has(text)
        and (text.contains("·") or not book.words.has(word(text)))
    )
    expect strangers == []
    if not tab.is_visible("Lead again") { continue }
    expect_card(tab, book)
    tab.click("Lead again")
  }

  expect lamps_lit(tab) >= 8
}

test "the recipe that's revealed goes by way of listed words, if one does" {
  (first, second, steps, lines) = each(
    (
      "TON",
      "STONE",
      ["Add E at the end", "Add S at the front"],
      ["CAR → CARE", "TON → TONE", "CARE → SCARE", "TONE → STONE"],
    ),
    (
      "LID",
      "SLIDE",
      ["Add S at the front", "Add E at the end"],
      ["CAR → SCAR", "LID → SLID", "SCAR → SCARE", "SLID → SLIDE"],
    ),
  )
  tab = start_at("CAR → SCARE")
  answer(tab, first, second)
  expect tab.texts(css(".recipe ol .step")).join(", ") == steps.join(", ")
  expect tab.texts(css(".working")).join(", ") == lines.join(", ") and not tab.is_visible(legend)
}

test "the recipe that's revealed hides one string rather than two, and outlasts a reload" {
  tab = start_at("TAG → STAGE")
  answer(tab, "had", "shade")
  expect tab.texts(css(".working")) == ["TAG → STAG", "HAD → S···", "STAG → STAGE", "···· → SHADE"]
  expect tab.texts(css(".working mark")) == ["S", "S", "E", "E"] and tab.is_visible(legend)
  reload_and_carry_on(tab)
  tab.click("Play the fanfare")
  expect tab.texts(css("ol small")) == ["Add S at the front, then add E at the end"]
}

test "a hint and a pass reveal the recipe that the same answer would" {
  call = each("CAR → SCARE", "PAN → SNAP", "TAG → STAGE", "RAIN → TRAINS", "POT → STOP")
  tab = start_at(call)
  tab.click("Hint")
  hinted = hint(tab)
  tab.click("Pass")
  judged = Call(read_pair(call), :village)
    .judge(read_pair(tiles(tab, "player")), songbook.built_in()).recipe
  expect hinted.recipe == wording.recipe_text(judged)
  expect tab.texts(css(".recipe ol .step")) == judged.map(step => wording.instruction([step]))
}

test "of two recipes that hide as much, the plainer is revealed" {
  tab = start_at("POT → STOP")
  answer(tab, "carp", "scrap")
  expect tab.texts(css(".working.player")) == ["CARP → ·RA·", "···· → SCRAP"]
}

test "a lead's own words are spelled out, and what's between them isn't" {
  (first, second, opening, lines, other_lines) = each(
    ("HIT", "SHIFT", "Add S", "HIT → S···, ···· → SHIFT", "HIT → ··F·, ···· → SHIFT"),
    ("ZORP", "PROZY", "Add Y", "ZORP → Y····, Y···P → PROZY", "ZORP → P··Z, ···· → PROZY"),
  )
  tab = start_leading()
  lead(tab, first, second)

  // The order of the steps depends on the reply that the saucer happens to choose.
  opens_so = tab.texts(css(".recipe ol .step"))[0].starts_with(opening)
  expect tab.texts(css(".working.player")).join(", ") == if opens_so { lines } else { other_lines }
  expect tab.is_visible(legend)
}

test "CAT → DOG goes by way of COT and COTS, and has no dots" {
  tab = start_leading(:big)
  lead(tab, "cat", "dog")
  expect heading(tab) == "The saucer replies CATS → DOGS"
  expect tab.texts(css(".recipe ol .step"))[0] == "Change the A in second place to O"
  lines = tab.texts(css(".working"))
  expect lines.size == 6 and lines[..2] == ["CAT → COT", "CATS → COTS"]
  expect not lines.any(line => line.contains("·")) and not tab.is_visible(legend)
}

test "a dropped letter is marked on the left, and a replacement's new one on the right" {
  tab = start_leading(:big)
  lead(tab, "mouse", "mice")
  expect heading(tab) == "The saucer replies ROUSE → RICE" and tab.is_visible(legend)
  expect tab.texts(css(".working"))
    == ["MOUSE → MUSE", "ROUSE → RUSE", "MUSE → ·I··", "RUSE → RISE", "··S· → MICE", "RISE → RICE"]
  expect tab.texts(css(".working span:first-child mark")) == ["O", "O"]
  expect tab.texts(css(".working span:last-child mark")) == ["I", "I", "C", "C"]
}

test "the working of an innocent lead that drops letters spells nothing rude" {
  tab = start_leading(:big)
  lead(tab, "shift", "hit")
  expect heading(tab).starts_with("The saucer replies")
  drops_s_first = tab.texts(css(".recipe ol .step"))[0].starts_with("Drop the S")
  expect tab.texts(css(".working.player"))
    == ["SHIFT → ····", if drops_s_first { "··F· → HIT" } else { "S··· → HIT" }]
  shown = strings_in(tab.screen())
  expect shown.has("SHIFT") and not shown.has("SHIT") and not shown.has("HIFT")
}

test "the recipe that's revealed is the one that the answer followed" {
  tab = start()
  answer(tab, "step", "steep")
  expect tab.texts(css(".recipe ol .step")) == ["Add E as the fourth letter"]
  expect tab.texts(css(".working.saucer")) == ["TAP → TAPE"]
  expect tab.texts(css(".working.player")) == ["STEP → STEEP"]
  expect tab.texts(css(".working mark")) == ["E", "E"]
  tab.click("1 other recipe for this call, just as simple")
  expect tab.texts(css("details li")) == ["Add E at the end"]
}

test "a recipe of several steps is worked through in order" {
  tab = start_leading()
  lead(tab, "qzx", "sxzq")
  expect tab.texts(css(".recipe ol .step")) == ["Reverse the word", "Add S at the front"]
  expect tab.texts(css(".working.player")) == ["QZX → X·Q", "··· → SXZQ"]
  expect tab.texts(css(".working.player mark")) == ["X", "·", "Q", "S"]
}

test "a swap marks both letters, and the recipes that aren't listed are counted" {
  tab = start_leading()
  lead(tab, "xyz", "zyx")
  tab.click("4 other recipes for this call, just as simple")
  expect tab.count(css("details li")) == 4
  tab.click("Lead again")

  // There are two swaps, in either order, and each has four readings.
  lead(tab, "vwxyz", "wvxzy")
  expect tab.texts(css(".working.player mark")).sorted() == ["V", "W", "Y", "Z"]
  tab.click("31 other recipes for this call, just as simple")
  expect tab.count(css("details li")) == 5 and tab.is_visible("…and 27 more")
}
