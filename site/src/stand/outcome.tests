// What the sheet says once a turn is over.
import random
import test_tabs { css }
import ../helpers {
  FakeSpeaker, NoOldPages, answer, heading, lamps_lit, lead, read_pair, start_at, start_leading,
  tiles, words_of,
}
import ../old_pages { OldPages }
import ../rules/call { Call }
import ../rules/saucer { reply_to }
import ../rules/songbook
import ../rules/word { Pair, spell, word }
import ../sound/speaker { Speaker }

with test_tabs, Speaker = FakeSpeaker {}, OldPages = NoOldPages {}

test "an answer that leaves its word as it was lights a lamp, and isn't said to change" {
  tab = start_at("BOLT → BLOT")
  answer(tab, "book", "book")
  expect lamps_lit(tab) == 1
  expect tab.is_visible("The recipe for BOLT → BLOT leaves BOOK as it was, and that counts.")
}

test "whatever counts as an answer to a swap, the sheet says truly what became of its word" {
  set_time_limit(2m)
  text = each("SALT → SLAT", "FORM → FROM", "DEAL → LEAD", "DAIRY → DIARY")
  answers = Call(read_pair(text), :village).answers(songbook.built_in())
  var rng = random.new(1)
  for changes in [true, false] {
    drawn = rng.choice(answers.filter(it => (it.first != it.second) == changes))
      else panic("there's no such answer")
    tab = start_at(text)
    answer(tab, spell(drawn.first), spell(drawn.second))
    expect tab.texts(css("hgroup h2 + p")) == [
      if changes {
        "{drawn.text()} changes just as {text} does."
      } else {
        "The recipe for {text} leaves {spell(drawn.first)} as it was, and that counts."
      },
    ]
  }
}

test "a reply that leaves its word as it was says so, and another reply doesn't" {
  tab = start_leading(:big)
  lead(tab, "shout", "south")
  (kept, _) = words_of(tiles(tab, "saucer"))
  expect kept is "AH" | "EH" | "OH" and lamps_lit(tab) == 2
  expect heading(tab) == "The saucer replies {kept} → {kept}"
  expect tab.texts(css("h2 + p"))
    == ["The recipe for SHOUT → SOUTH leaves {kept} as it was, and that counts."]
  tab.click("Lead again")
  lead(tab, "cat", "dog")
  expect heading(tab) == "The saucer replies CATS → DOGS" and tab.count(css("h2 + p")) == 0
}

// Draws leads that move one letter, until one gets the kind of reply that's asked for.
fn lead_that_moves_a_letter(seed: Int, reply_changes: Bool) -> Pair {
  var rng = random.new(seed)
  book = songbook.built_in()
  loop {
    var first = word("ABEHSU")
    rng.shuffle(edit first)
    var second = copy first
    moved = second.remove(rng.below(3))
    second.insert(3 + rng.below(3), moved)
    drawn = Pair { first, second }
    if reply_to(drawn, :big, book, [], 0) is :imitation(exchange)
        and (exchange.answer.first != exchange.answer.second) == reply_changes {
      return drawn
    }
  }
}

test "whatever the saucer replies, the sheet has a line about it just when its word is unchanged" {
  set_time_limit(2m)
  changes = each(true, false)
  drawn = lead_that_moves_a_letter(each(0..3), changes)
  tab = start_leading(:big)
  lead(tab, spell(drawn.first), spell(drawn.second))
  (kept, _) = words_of(tiles(tab, "saucer"))
  line = "The recipe for {drawn.text()} leaves {kept} as it was, and that counts."
  expect lamps_lit(tab) == 2
  expect tab.texts(css("h2 + p")) == if changes { [] } else { [line] }
}
