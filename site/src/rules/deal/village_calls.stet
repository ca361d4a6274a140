// Draws the village band's calls from a short list.
import random
import ../evening { are_different }
import ../word { Pair }
import ./rounds { call_count }

// An evening has one call from each row. They add a letter at the front, add one inside,
// reverse, swap, and then take two steps.
pub const choices_by_round: List<List<Text>> = [
  ["TAP TAPE"],
  ["TOP STOP", "RAIN TRAIN", "RING BRING", "LAY PLAY", "LOCK CLOCK"],
  ["BAD BAND", "CAP CLAP", "TIP TRIP", "SAND STAND", "PAN PAIN"],
  ["STAR RATS", "LIVE EVIL", "WOLF FLOW", "PART TRAP", "DRAW WARD"],
  ["SALT SLAT", "FORM FROM", "BOLT BLOT", "DEAL LEAD", "DAIRY DIARY"],
  ["CAR SCARE", "PAN SNAP", "TAG STAGE", "RAIN TRAINS", "POT STOP"],
]

const pairs_by_round: List<List<Pair>> =
  choices_by_round.map(choices => choices.map(text => word.pair(text)))

pub fn draw(seed: Int) -> List<Pair> {
  claim result.size == call_count and are_different(result)

  var rng = random.new(seed)
  pairs_by_round.map(choices => copy choices[rng.below(choices.size)])
}
