// What the two bands' evenings have in common. The saucer makes one call in each round, and the
// first call is always the same for a band.
import ../band { Band }
import ../word { Pair }

pub const call_count = 6

// The pair that opens an evening, and the answer that its hint points to.
pub data Opening { call: Pair, answer: Pair }

const village_opening = Opening { call: word.pair("TAP TAPE"), answer: word.pair("PIN PINE") }
const big_opening = Opening { call: word.pair("TAPE TAP"), answer: word.pair("PINE PIN") }

pub fn opening(band: Band) -> Opening {
  if band == :village { village_opening } else { big_opening }
}

// An evening's seed also deals the cards for each of its calls.
pub fn hand_seed(seed: Int, calls_left: Int) -> Int { seed + calls_left }
