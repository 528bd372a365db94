// A stretch of a slug's way through one segment, on which it moves and thins at a steady rate.

import ./layout { most_share_per_mm }
import ./units { Billionths, Milliseconds, billion }

// Its times count from the start of the round that it's in.
internal data Leg {
  start_ms: Milliseconds,
  // In billionths of a millimetre per millisecond.
  speed: Int where 0 <= it <= 1000 * billion,
  // In billionths of a millilitre. It's 0 unless the segment climbs.
  share_per_mm: Int where 0 <= it <= most_share_per_mm,
  // The slug's own, as the leg begins.
  creep: Billionths,
  unshed: Billionths,
}

// Returns how far the tail has gone by this time, if the leg lasts that long.
internal fn Leg.travel_mm(self, time_ms: Milliseconds) -> i128 {
  claim never panics
  claim 0 <= result <= 1000 * Int.max_value()
  claim result == (@speed * max(time_ms - @start_ms, 0) + @creep) / billion

  (i128(@speed) * max(time_ms - @start_ms, 0) + @creep) / billion
}

// Returns what the slug has lost by this time, if the leg and its liquid last that long.
internal fn Leg.loss_ml(self, time_ms: Milliseconds) -> i128 {
  claim never panics
  claim result >= 0

  (@travel_mm(time_ms) * @share_per_mm + @unshed) / billion
}
