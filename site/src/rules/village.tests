// The village band plays just as it did before there was a big band. The digests here were taken
// from that version, with its songbook.
import codec
import sha256
import ./call { Call }
import ./deal/deal
import ./deal/hand { hand_for }
import ./saucer
import ./songbook
import ./word { pair, spell }
import ./wording { recipe_text }

fn digest(lines: [Text]) -> Text { codec.hex(sha256.sha256(lines.join("\n"))[..8]) }

test "the village band is dealt the calls and the cards that it always was" {
  set_time_limit(2m)
  book = songbook.built_in()
  var lines = List<Text>()
  for seed in 0..12 {
    for dealt in deal.calls(seed, :village, book) {
      hand = hand_for(Call(dealt, :village), book, seed)
      lines.extend([dealt.text(), hand.solution.text()])
      lines.append(hand.cards.map(card => spell(card)))
    }
  }

  expect digest(lines) == "c6addef5369b1714"
}

const leads = [
  "TAP TAPE", "TOP POT", "SALT SLAT", "PAN SNAP", "POT STOP", "HIT SHIFT", "CARP SCRAP", "TEA EAT",
  "EARTH HEART", "LISTEN SILENT", "TAP STRAPS", "VWXYZ WVXZY", "SSSSE ESSSSS", "TAP TAPQ",
  "CAT COT", "TAPE TAP", "TRIANGLE INTEGRAL",
]

test "the village band has the recipes, answers and replies that it always had, in their order" {
  set_time_limit(2m)
  book = songbook.built_in()
  var lines = List<Text>()
  for seed, text in leads {
    call = Call(pair(text), :village)
    lines.append(call.recipes.map(steps => recipe_text(steps)))
    lines.append(call.answers(book).map(answer => answer.text()))
    lines.push(match saucer.reply_to(call.pair, :village, book, [], seed) {
      :imitation(exchange) => "{exchange.answer.text()}: {recipe_text(exchange.recipe)}"
      :no_words(steps) => recipe_text(steps)
      :no_recipe => "no recipe"
    })
  }

  expect digest(lines) == "061a0840251a41ff"
}
