// The liquid in a pipe, and how it changes with time. Between these calls slugs may overlap or
// stick out of the pipe, until `settle` puts that right.

import ./events { Arrival, Report, SlugId }
import ./flow { Inflow, inflow_ml }
import ./layout { Layout }
import ./merging { merge_touching }
import ./pools { Pools }
import ./slug { Slug, are_apart, total_ml }
import ./terrain { resting_place }
import ./units { Elevation, GasVelocity, Holdup, Inclination, Milliseconds }

// The slugs are listed from the inlet to the outlet.
internal data Line {
  layout: Layout,
  time_ms: Milliseconds = 0,
  slugs: List<Slug> = [],
  pools: Pools = Pools.new(),
}

internal fn Line.held_ml(self) -> Int {
  claim result == @total_ml()

  @slugs.sum(slug => slug.volume_ml) + @pools.list.sum(pool => pool.volume_ml)
}

// A new slug goes behind any that has its tail at the same place, so that the older id survives.
internal fn Line.add_slugs(edit self, inflows: [Inflow], ids: [SlugId]) {
  require ids.size == inflows.size
  claim @total_ml() == (old self).total_ml() + inflow_ml(inflows)

  for done, inflow in inflows {
    invariant @total_ml() == (old self).total_ml() + inflow_ml(inflows[..done])

    at = @slugs.partition_point(slug => slug.tail_mm < inflow.at_mm)
    @slugs.insert(at, Slug.new(ids[done], inflow.at_mm, inflow.volume_ml, @layout))
  }
}

internal fn Line.pour(edit self, inflows: [Inflow], elevation: readonly fn(Int) -> Elevation) {
  claim @total_ml() == (old self).total_ml() + inflow_ml(inflows)

  for done, inflow in inflows {
    invariant @total_ml() == (old self).total_ml() + inflow_ml(inflows[..done])

    @pools.add(resting_place(@layout, inflow.at_mm, elevation), inflow.volume_ml)
  }
}

// Runs the clock on to `end_ms`.
internal fn Line.run_until(
  edit self,
  end_ms: Milliseconds,
  gas: GasVelocity,
  elevation: readonly fn(Int) -> Elevation,
  holdup: readonly fn(Int, GasVelocity, Inclination) -> Holdup,
  edit report: Report,
) {
  claim @total_ml() + report.total_ml() == (old self).total_ml() + (old report).total_ml()
  claim @is_settled()

  @settle(edit report)
  while @time_ms < end_ms and not @slugs.is_empty() {
    invariant @total_ml() + report.total_ml() == (old self).total_ml() + (old report).total_ml()
    invariant @is_settled()

    @advance(substep_ms(end_ms - @time_ms, gas, @layout), gas, elevation, holdup)
    @settle(edit report)
  }

  @time_ms = end_ms
}

// Slugs are compared at least once for each segment that the gas travels. Otherwise, in a long
// step, one could run into another and fall back again unnoticed.
fn substep_ms(left_ms: Int, gas: GasVelocity, layout: Layout) -> Int {
  if gas == 0 { left_ms } else { min(left_ms, max(1, layout.segment_mm * 1000 / gas)) }
}

// Moves every slug for `most_ms`, or until the leading one arrives, so that it arrives on time.
fn Line.advance(
  edit self,
  most_ms: Int,
  gas: GasVelocity,
  elevation: readonly fn(Int) -> Elevation,
  holdup: readonly fn(Int, GasVelocity, Inclination) -> Holdup,
) {
  claim @total_ml() == (old self).total_ml()

  leader = @slugs.size - 1
  duration_ms = @slugs[leader].advance(most_ms, gas, @layout, edit @pools, elevation, holdup)
  for at in reverse 0..leader {
    invariant @total_ml() == (old self).total_ml()

    _ = @slugs[at].advance(duration_ms, gas, @layout, edit @pools, elevation, holdup)
  }

  @time_ms += duration_ms
}

// Drops the slugs that have drained, merges those that have met, and then delivers any that has
// reached the outlet.
fn Line.settle(edit self, edit report: Report) {
  claim @total_ml() + report.total_ml() == (old self).total_ml() + (old report).total_ml()
  claim @is_settled()

  for slug in @slugs {
    if slug.has_drained() { report.drained.push(slug.id) }
  }

  @slugs.retain(slug => not slug.has_drained())
  @slugs = merge_touching(@slugs, @layout, edit report.merges)
  while @slugs.last() is some(slug) and slug.has_arrived(@layout) {
    invariant @total_ml() + report.total_ml() == (old self).total_ml() + (old report).total_ml()

    report.arrivals.push(Arrival { id: slug.id, volume_ml: slug.volume_ml, time_ms: @time_ms })
    _ = @slugs.pop()
  }
}

internal spec fn Line.total_ml(self) -> Int { total_ml(@slugs) + @pools.total_ml() }

internal spec fn Line.is_settled(self) -> Bool {
  are_apart(@slugs)
    and every slug in @slugs { 0 <= slug.tail_mm < slug.front_mm < @layout.length_mm }
}
