// Moves the slugs as time passes.

part of line

// Runs the clock on to `end_ms`, in rounds. In each, the slugs move and then settle.
internal fn Line.run_until(
  edit self,
  end_ms: Milliseconds,
  gas: GasVelocity,
  elevation: readonly fn(Int) -> Elevation,
  holdup: readonly fn(Int, GasVelocity, Inclination) -> Holdup,
  edit report: Report,
) {
  proved require @total_ml() <= @layout.capacity_ml()
  proved require end_ms >= @time_ms and report.arrivals.is_empty()
  proved require @ledger.is_sound(@slugs, report)
  claim @ledger.opening == (old @ledger).opening and @ledger.is_sound(@slugs, report)
  claim @ledger.scooped_ml() + @pools.total_ml()
    == (old @ledger).scooped_ml() + (old @pools).total_ml()
  claim if end_ms == old @time_ms {
    (if (old @ledger).only_gains() { @ledger.only_gains() })
      and (if (old @slugs).all(slug => slug.volume_ml > 0) { report.drained == old report.drained })
      and every pool in @pools.list { (old @pools).list.has(pool) }
  }

  claim @total_ml() + report.total_ml() == (old self).total_ml() + (old report).total_ml()
  claim @is_settled() and @covers_no_pool()
  claim accounts_for(old @slugs, old report, @slugs, report)
  claim if all_add_up(old report.merges) { all_add_up(report.merges) }
  claim @time_ms == end_ms and are_timely(report.arrivals, old @time_ms, end_ms)
  claim if (old self).suits(elevation) { @suits(elevation) }
  claim if @never_climbs(elevation) and (old @slugs).all(slug => slug.volume_ml > 0) {
    report.drained == old report.drained and @pools.total_ml() <= (old @pools).total_ml()
  }

  @settle(edit report)
  while @time_ms < end_ms and not @slugs.is_empty() {
    decreases (end_ms - @time_ms, @slugs.size)

    spec before = @slugs
    has_moved = @move_slugs(round_ms(end_ms - @time_ms, gas, @layout), gas, elevation, holdup)
    proof trading_is_sound(@ledger, before, @slugs, report)
    @ledger = proof_only(@ledger.with_trade(before, @slugs, report))
    @settle(edit report)

    // Every slug has stalled, so the rounds that are left would all be like this one.
    if not has_moved { break }
  }

  @time_ms = end_ms
}

// Slugs are compared at least once for each segment that the gas travels, or every millisecond if
// it's faster than that. Otherwise, in a long step, one could run into another and fall back again
// unnoticed.
fn round_ms(left_ms: Int, gas: GasVelocity, layout: Layout) -> Int {
  if gas == 0 { left_ms } else { min(left_ms, max(1, layout.segment_mm * 1000 / gas)) }
}

// Moves every slug through one round of at most `most_ms`, from the outlet back. Returns whether
// any of them moved at all.
fn Line.move_slugs(
  edit self,
  most_ms: Int,
  gas: GasVelocity,
  elevation: readonly fn(Int) -> Elevation,
  holdup: readonly fn(Int, GasVelocity, Inclination) -> Holdup,
) -> Bool {
  // The slugs have been compared since they last moved, and won't go far before they are again.
  proved require @is_settled() and @covers_no_pool()
  proved require most_ms == 1 or most_ms * gas <= @layout.segment_mm * 1000
  proved require @total_ml() <= @layout.capacity_ml()
  proved require not @slugs.is_empty() and 0 < most_ms <= Int.max_value() - @time_ms
  claim @slugs.size == old @slugs.size and every at, slug in @slugs {
    slug.could_come_from((old @slugs)[at], gas, @time_ms - old @time_ms)
  }

  claim result or every at, slug in @slugs { slug.place() == (old @slugs)[at].place() }

  // A step can't get stuck, since it's only cut short by a slug that's about to go.
  claim @time_ms == old @time_ms + most_ms or @slugs[@slugs.size - 1].has_ended(@layout)
  claim @total_ml() == (old self).total_ml()
  claim every id: SlugId { times_listed(@slugs, id) == times_listed(old @slugs, id) }
  claim old @time_ms <= @time_ms <= old @time_ms + most_ms
  claim if (old self).suits(elevation) { @suits(elevation) }
  claim if @never_climbs(elevation) {
    @pools.total_ml() <= (old @pools).total_ml() and @slugs.all(slug => slug.volume_ml > 0)
  }

  var runoff = Runoff.new(), duration_ms = most_ms, has_moved = false
  for at in reverse 0..@slugs.size {
    invariant @total_ml() + runoff.total_ml() == (old self).total_ml()
    invariant every behind in 0..at { @slugs[behind] == (old @slugs)[behind] }
    invariant every pool in @pools.list { (old @pools).list.has(pool) }
    invariant if (old self).suits(elevation) {
      @suits(elevation) and runoff.runs_low(@layout, elevation)
    }

    prove @slugs[at].volume_ml <= total_ml(@slugs)
    was = @slugs[at].place()
    taken_ms =
      @slugs[at].advance(duration_ms, gas, @layout, edit @pools, edit runoff, elevation, holdup)
    if @slugs[at].place() != was { has_moved = true }

    // The round ends as soon as the leader arrives or drains, so that each slug arrives on time.
    if at == @slugs.size - 1 { duration_ms = taken_ms }
  }

  prove total_ml(@slugs) >= 0 and @layout.capacity_ml() <= Int.max_value()
  runoff.pour_into(edit @pools)
  @time_ms += duration_ms
  has_moved
}
