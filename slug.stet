// One slug: a plug of liquid that fills the bore from its tail to its front.

import ./events { SlugId }
import ./layout { Layout }
import ./terrain { segment_at }
import ./units { Elevation, GasVelocity, Holdup, Inclination, million }

// Motion is worked out in billionths of a millimetre, in which a millisecond's travel is exact.
const billion = 1_000_000_000

// Positions are measured from the inlet, so the tail has the smaller one.
pub type Slug {
  pub readonly id: SlugId,
  pub readonly tail_mm: Int,
  pub readonly front_mm: Int,
  pub readonly volume_ml: Int,
  // Travel that hasn't made a whole millimetre yet. Without it, short steps would lose distance.
  creep: Int where 0 <= it < billion = 0,
}

internal fn Slug.new(id: SlugId, tail_mm: Int, volume_ml: Int, layout: Layout) -> Slug {
  Slug { id, tail_mm, front_mm: tail_mm + layout.length_of(volume_ml), volume_ml }
}

// Returns the slug that this one and the one ahead make together. It starts at this one's tail, so
// liquid that would have overlapped pushes the front on.
internal fn Slug.merged_into(self, ahead: Slug, layout: Layout) -> Slug {
  var merged = Slug { ..self, id: ahead.id }
  merged.resize(@volume_ml + ahead.volume_ml, layout)
  merged
}

internal fn Slug.has_arrived(self, layout: Layout) -> Bool { @front_mm >= layout.length_mm }

// Moves the slug for `duration_ms`, or until it arrives, and returns how long that took.
//
// It goes in legs, each of which ends on the millisecond in which something may change, so the
// result is that of moving it one millisecond at a time.
internal fn Slug.advance(
  edit self,
  duration_ms: Int,
  gas: GasVelocity,
  layout: Layout,
  elevation: readonly fn(Int) -> Elevation,
  holdup: readonly fn(Int, GasVelocity, Inclination) -> Holdup,
) -> Int {
  var left_ms = duration_ms
  while left_ms > 0 and not @has_arrived(layout) {
    segment = segment_at(layout, @tail_mm, elevation)
    held_up = holdup(segment.middle_mm(), gas, segment.inclination())
    clear_mm = min(segment.end_mm - @tail_mm, layout.length_mm - @front_mm)
    left_ms -= @travel(speed_of(gas, held_up), clear_mm, left_ms)
  }

  duration_ms - left_ms
}

// The gas only flows in the part of the bore that liquid leaves free, and then has to push a plug
// that fills all of it. The result is in billionths of a millimetre per millisecond.
fn speed_of(gas: GasVelocity, held_up: Holdup) -> Int { gas * (million - held_up) }

// Moves the slug until it has gone `distance_mm` or `most_ms` have passed, and returns the time.
fn Slug.travel(edit self, speed: Int, distance_mm: Int, most_ms: Int) -> Int {
  if speed == 0 { return most_ms }

  time_ms = min(most_ms, (distance_mm * billion - @creep).ceil_div(speed))
  travel = @creep + speed * time_ms
  @creep = travel % billion
  @tail_mm += travel / billion
  @front_mm += travel / billion
  time_ms
}

fn Slug.resize(edit self, volume_ml: Int, layout: Layout) {
  @volume_ml = volume_ml
  @front_mm = @tail_mm + layout.length_of(volume_ml)
}
