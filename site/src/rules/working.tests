import ./step { Change, Places }
import ./word { pair }

fn text_of(seen: Glimpse) -> Text {
  seen.map(letter => if letter is some(shown) { "{Char(shown)}" } else { "·" }).join("")
}

// The answer's lines, in a songbook that has none of the strings between the steps.
fn answer_lines(steps: [Step], call: Str, answer: Str) -> List<Text> {
  working_of(steps, pair(call), pair(answer), Songbook("pin")).answer
    .map(line => "{text_of(line.before)} → {text_of(line.after)}")
}

const add_s = Step.insert('S', 1)

test "a hidden string keeps an insertion's letter, on the right only" {
  expect answer_lines([add_s, :insert('F', -2)], "HAT SHAFT", "HIT SHIFT")
    == ["HIT → S···", "···· → SHIFT"]
  expect answer_lines([:insert('F', -2), add_s], "HAT SHAFT", "HIT SHIFT")
    == ["HIT → ··F·", "···· → SHIFT"]
}

test "a hidden string keeps a swap's two letters, on both sides" {
  expect answer_lines([:swap(Places { low: 2, high: 3 }), add_s], "POT SPTO", "CARP SCRAP")
    == ["CARP → ·RA·", "···· → SCRAP"]
  expect answer_lines([add_s, :swap(Places { low: 3, high: 4 })], "POT SPTO", "CARP SCRAP")
    == ["CARP → S····", "··AR· → SCRAP"]
}

test "a hidden string keeps a reversal's first and last letters, on both sides" {
  expect answer_lines([:insert('Y', 1), :reverse], "TRAP PARTY", "ZORP PROZY")
    == ["ZORP → Y····", "Y···P → PROZY"]
  expect answer_lines([:reverse, :insert('Y', -1)], "TRAP PARTY", "ZORP PROZY")
    == ["ZORP → P··Z", "···· → PROZY"]
}

test "a hidden string keeps a drop's letter, on the left only" {
  expect answer_lines([:drop('S', 1), :drop('F', -2)], "SHAFT HAT", "SHIFT HIT")
    == ["SHIFT → ····", "··F· → HIT"]
  expect answer_lines([:drop('F', -2), :drop('S', 1)], "SHAFT HAT", "SHIFT HIT")
    == ["SHIFT → ····", "S··· → HIT"]
}

test "a hidden string keeps a replacement's old letter on the left, and its new one on the right" {
  steps: List<Step> = [
    :replace(Change { from: 'U', to: 'I' }, 2),
    :replace(Change { from: 'S', to: 'C' }, 3),
  ]
  expect answer_lines(steps, "RUSE RICE", "MUSE MICE") == ["MUSE → ·I··", "··S· → MICE"]
}

test "a string is spelled out if it's listed, or is any of the exchange's own words" {
  steps: List<Step> = [:reverse, add_s]
  expect answer_lines(steps, "QZX SXZQ", "NIP SPIN") == ["NIP → PIN", "PIN → SPIN"]
  expect answer_lines(steps, "QZX SXZQ", "XZQ SQZX") == ["XZQ → QZX", "QZX → SQZX"]
  expect answer_lines(steps, "QZX SXZQ", "QZXS SSXZQ") == ["QZXS → SXZQ", "SXZQ → SSXZQ"]
}

test "a step can act on both letters of a string of two, which then has no dots" {
  expect answer_lines([:insert('Q', -1), :reverse], "Z QZ", "X QX") == ["X → ·Q", "XQ → QX"]

  steps: List<Step> = [:reverse, :swap(Places { low: -1, high: 1 })]
  expect not working_of(steps, pair("STOP SOTP"), pair("AT AT"), Songbook("pots")).has_dots()
  expect working_of(steps, pair("STOP SOTP"), pair("AT AT"), Songbook("")).has_dots()
}
