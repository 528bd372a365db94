// The liquid in a pipe, and how it changes with time. Between these calls slugs may overlap or
// stick out of the pipe, until `settle` puts that right.

import ./events { Arrival, Report, SlugId }
import ./layout { Layout }
import ./merging { merge_touching }
import ./pools { Pools }
import ./slug { Slug }
import ./terrain { resting_place }
import ./units { Elevation, GasVelocity, Holdup, Inclination, Milliseconds }

// The slugs are listed from the inlet to the outlet.
internal data Line {
  layout: Layout,
  time_ms: Milliseconds = 0,
  slugs: List<Slug> = [],
  pools: Pools = Pools.new(),
}

internal fn Line.held_ml(self) -> Int { @slugs.sum(slug => slug.volume_ml) + @pools.held_ml() }

// A new slug goes behind any that has its tail at the same place, so that the older id survives.
internal fn Line.add_slug(edit self, id: SlugId, tail_mm: Int, volume_ml: Int) {
  at = @slugs.partition_point(slug => slug.tail_mm < tail_mm)
  @slugs.insert(at, Slug.new(id, tail_mm, volume_ml, @layout))
}

internal fn Line.pour(
  edit self,
  at_mm: Int,
  volume_ml: Int,
  elevation: readonly fn(Int) -> Elevation,
) {
  @pools.add(resting_place(@layout, at_mm, elevation), volume_ml)
}

// Runs the clock on to `end_ms`.
internal fn Line.run_until(
  edit self,
  end_ms: Milliseconds,
  gas: GasVelocity,
  elevation: readonly fn(Int) -> Elevation,
  holdup: readonly fn(Int, GasVelocity, Inclination) -> Holdup,
  edit report: Report,
) {
  @settle(edit report)
  while @time_ms < end_ms and not @slugs.is_empty() {
    @advance(substep_ms(end_ms - @time_ms, gas, @layout), gas, elevation, holdup)
    @settle(edit report)
  }

  @time_ms = end_ms
}

// Slugs are compared at least once for each segment that the gas travels. Otherwise, in a long
// step, one could run into another and fall back again unnoticed.
fn substep_ms(left_ms: Int, gas: GasVelocity, layout: Layout) -> Int {
  if gas == 0 { left_ms } else { min(left_ms, max(1, layout.segment_mm * 1000 / gas)) }
}

// Moves every slug for `most_ms`, or until the leading one arrives, so that it arrives on time.
fn Line.advance(
  edit self,
  most_ms: Int,
  gas: GasVelocity,
  elevation: readonly fn(Int) -> Elevation,
  holdup: readonly fn(Int, GasVelocity, Inclination) -> Holdup,
) {
  leader = @slugs.size - 1
  duration_ms = @slugs[leader].advance(most_ms, gas, @layout, edit @pools, elevation, holdup)
  for at in reverse 0..leader {
    _ = @slugs[at].advance(duration_ms, gas, @layout, edit @pools, elevation, holdup)
  }

  @time_ms += duration_ms
}

// Drops the slugs that have drained, merges those that have met, and then delivers any that has
// reached the outlet.
fn Line.settle(edit self, edit report: Report) {
  for slug in @slugs {
    if slug.has_drained() { report.drained.push(slug.id) }
  }

  @slugs.retain(slug => not slug.has_drained())
  @slugs = merge_touching(@slugs, @layout, edit report.merges)
  while @slugs.last() is some(slug) and slug.has_arrived(@layout) {
    report.arrivals.push(Arrival { id: slug.id, volume_ml: slug.volume_ml, time_ms: @time_ms })
    _ = @slugs.pop()
  }
}
