// Chooses the saucer's calls for an evening. The cards for each of them are dealt in hand.stet.
import ../band { Band }
import ../evening { are_different }
import ../songbook { Songbook }
import ../word { Pair }
import ./big_band_calls
import ./rounds { call_count }
import ./village_calls

pub fn calls(seed: Int, band: Band, book: Songbook) -> List<Pair> {
  claim result.size == call_count and are_different(result)

  if band == :village { village_calls.draw(seed) } else { big_band_calls.draw(seed, book) }
}
