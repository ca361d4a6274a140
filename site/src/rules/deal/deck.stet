// The pairs of words that a call's cards are dealt from.
import random { Rng }
import ../call { Call, counts }
import ../songbook { Songbook }
import ../word { Pair, Word }
import ./big_band_misses { Slip, misses_by }
import ./dull { are_plurals, dull_answer }
import ./rounds { opening }
import ./village_misses { most_tempting, near_misses }

// The answers and the misses are in the order that they're to be dealt.
pub data Deck {
  answers: List<Pair>,
  misses: List<Pair>,
  dull: Pair?,  // The call's dull answer, if that counts.
}

pub fn deck_for(call: Call, book: Songbook, edit rng: Rng) -> Deck {
  spec dull_counts = counts(dull_answer(call.pair), call.pair, call.band, book)
  claim result.dull == if dull_counts { some(dull_answer(call.pair)) } else { none }

  every_answer = call.answers(book)
  var answers = shortlist(every_answer, call.pair, edit rng)
  if call.pair == opening(call.band).call { answers.insert(0, opening(call.band).answer) }
  misses = tempting_misses(call, book, edit rng)
  dull = dull_answer(call.pair)
  Deck { answers, misses, dull: if every_answer.has(dull) { dull } else { none } }
}

// The most tempting go first. The big band's have the right letters in the wrong place, or failing
// that, a wrong letter in the right place.
fn tempting_misses(call: Call, book: Songbook, edit rng: Rng) -> List<Pair> {
  match call.band {
    :village => most_tempting(shortlist(near_misses(call, book), call.pair, edit rng))
    :big => Slip.all.flat_map(slip => shortlist(misses_by(slip, call, book), call.pair, edit rng))
  }
}

// Shuffles the pairs that make good cards. Those of the call's own size go first, since there it
// doesn't matter which end of the word someone counts from.
fn shortlist(pairs: [Pair], call: Pair, edit rng: Rng) -> List<Pair> {
  claim every pair: Pair {
    result.has(pair) == (pairs.has(pair) and makes_good_cards(pair, call))
  }

  var kept = pairs.filter(pair => makes_good_cards(pair, call))
  rng.shuffle(edit kept)
  kept.sorted_by(pair => (pair.first.size - call.first.size).abs())
}

pub fn makes_good_cards(pair: Pair, call: Pair) -> Bool {
  repeats_call = [pair.first, pair.second].any(used => used == call.first or used == call.second)
  pair.first != pair.second and not are_plurals(pair) and not repeats_call
}
