// A stretch of a slug's way through one segment, on which it moves and thins at a steady rate.
//
// All the arithmetic of travel and loss is here. A slug moves and sheds by it, and the runoff asks
// it how much of that had been shed by a given time, so the two always agree.

import ./layout { most_share_per_mm }
import ./units { Billionths, Milliseconds, billion }

// The longest segment, and a millisecond of the fastest gas. This shows that nothing overflows.
internal const longest_leg_mm = 10_000_000 + 1000

// Its times count from the start of the round that it's in.
internal data Leg {
  start_ms: Milliseconds,
  end_ms: Milliseconds,
  // In billionths of a millimetre per millisecond.
  speed: Int where 0 <= it <= 1000 * billion,
  // In billionths of a millilitre. It's 0 unless the segment climbs.
  share_per_mm: Int where 0 <= it <= most_share_per_mm,
  // The slug's own, as the leg begins.
  creep: Billionths,
  unshed: Billionths,
} where start_ms <= end_ms and creep + speed * (end_ms - start_ms) < longest_leg_mm * billion

internal fn Leg.duration_ms(self) -> Int { @end_ms - @start_ms }

// Returns this leg, made to last until the tail has gone this far, or for `most_ms` if that's less.
internal fn Leg.reaching(self, distance_mm: Int, most_ms: Int) -> Leg {
  proved require 0 < distance_mm <= longest_leg_mm - 1000
  proved require 0 < most_ms <= Int.max_value() - @start_ms
  claim never panics

  Leg { ..self, end_ms: @start_ms + @time_to_go(distance_mm, most_ms) }
}

internal fn Leg.first_half(self) -> Leg { Leg { ..self, end_ms: @start_ms + @duration_ms() / 2 } }

// Returns how far the tail has gone by this time, in whole millimetres.
internal fn Leg.travel_mm(self, time_ms: Milliseconds) -> Int {
  claim never panics
  claim 0 <= result < longest_leg_mm
  claim result == (@speed * max(min(time_ms, @end_ms) - @start_ms, 0) + @creep) / billion

  @exact_travel(time_ms) / billion
}

// Returns what the slug has lost by this time, in whole millilitres, if its liquid lasts that long.
internal fn Leg.loss_ml(self, time_ms: Milliseconds) -> Int {
  claim never panics
  claim result >= 0

  Int(@exact_loss(time_ms) / billion)
}

// These two return the fractions that the slug carries on to its next leg.
internal fn Leg.creep_at_end(self) -> Billionths { @exact_travel(@end_ms) % billion }

internal fn Leg.unshed_at_end(self) -> Billionths { Int(@exact_loss(@end_ms) % billion) }

// Returns how long the slug takes to lose this much, which it does by the leg's end.
internal fn Leg.time_to_lose(self, volume_ml: Int) -> Int {
  proved require 0 < volume_ml <= @loss_ml(@end_ms)
  claim never panics
  claim 0 < result <= @duration_ms()

  distance_mm = Int((i128(volume_ml) * billion - @unshed - 1) / @share_per_mm) + 1
  @time_to_go(distance_mm, @duration_ms())
}

// Returns how long the tail takes to go this far, or `most_ms` if that's less.
fn Leg.time_to_go(self, distance_mm: Int, most_ms: Int) -> Int {
  proved require 0 < distance_mm <= longest_leg_mm and most_ms >= 0
  claim never panics

  left = distance_mm * billion - @creep
  if i128(@speed) * most_ms <= left { most_ms } else { left.ceil_div(@speed) }
}

// In billionths of a millimetre.
fn Leg.exact_travel(self, time_ms: Milliseconds) -> Int {
  claim never panics
  claim 0 <= result < longest_leg_mm * billion

  @speed * max(min(time_ms, @end_ms) - @start_ms, 0) + @creep
}

// In billionths of a millilitre.
fn Leg.exact_loss(self, time_ms: Milliseconds) -> i128 {
  i128(@travel_mm(time_ms)) * @share_per_mm + @unshed
}
