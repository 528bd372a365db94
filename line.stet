// The liquid in a pipe, and how it changes with time. Between these calls slugs may overlap, lie
// over pools or stick out of the pipe, until `settle` puts that right.

import ./events {
  Arrival, Report, SlugId, Start, all_add_up, all_started_ml, are_starts_of, are_timely, started_ml,
  times_started,
}
import ./flow { Inflow, are_inside, inflow_ml }
import ./known_slopes { KnownSlopes, resting_place }
import ./layout { Layout }
import ./ledger {
  Ledger, entered_ml, is_settling, trading_is_sound, none_thinned, settling_is_sound,
  starting_is_sound,
}
import ./merging { merge_touching }
import ./pools { Pool, Pools, are_in_order, pooled_ml, same_pools_are_same_list }
import ./reserve { is_full, reserve_at }
import ./runoff { Runoff }
import ./slug { Slug, all_fill_bore, are_apart, are_distinct, listed_ml, times_listed, total_ml }
import ./terrain { never_climbs }
import ./units { Elevation, GasVelocity, Holdup, Inclination, Milliseconds }

// The slugs are listed from the inlet to the outlet.
internal type Line {
  internal readonly layout: Layout,
  internal readonly time_ms: Milliseconds = 0,
  internal readonly slugs: List<Slug> = [],
  internal readonly pools: Pools,
  slopes: KnownSlopes = KnownSlopes.new(),
  // The account of the latest step.
  internal readonly ledger: ProofOnly<Ledger> = proof_only(Ledger {}),
}
  claim all_fill_bore(@slugs, @layout)
  claim @pools.lie_before(@layout.length_mm) and @slopes.are_inside(@layout)

internal fn Line.new(layout: Layout) -> Line { Line { layout, pools: Pools.new(layout) } }

internal fn Line.held_ml(self) -> Int {
  proved require @total_ml() <= @layout.capacity_ml()
  claim never panics
  claim result == @total_ml()

  @slugs.sum(slug => slug.volume_ml) + @pools.held_ml
}

internal fn Line.add_slugs(edit self, inflows: [Inflow], ids: [SlugId]) {
  require ids.size == inflows.size
  proved require are_inside(inflows, @layout) and inflows.all(inflow => inflow.volume_ml >= 0)
  proved require @total_ml() + inflow_ml(inflows) <= @layout.capacity_ml()
  claim @total_ml() == (old self).total_ml() + inflow_ml(inflows)
  claim if inflows.is_empty() { @slugs == old @slugs }
  claim every slug in @slugs { slug.learned_from(old @slugs) }
  claim if (old @slugs).all(slug => slug.volume_ml > 0)
      and inflows.all(inflow => inflow.volume_ml > 0) {
    @slugs.all(slug => slug.volume_ml > 0)
  }

  claim every id: SlugId {
    times_listed(@slugs, id) == times_listed(old @slugs, id) + ids.count(each => each == id)
  }

  claim every id: SlugId {
    listed_ml(@slugs, id) == listed_ml(old @slugs, id) + entered_ml(inflows, ids, id)
  }

  for done, inflow in inflows {
    invariant every id: SlugId {
      listed_ml(@slugs, id) == listed_ml(old @slugs, id) + entered_ml(inflows, ids[..done], id)
    }

    invariant @total_ml() == (old self).total_ml() + inflow_ml(inflows[..done])

    insert_in_order(edit @slugs, Slug.new(ids[done], inflow.at_mm, inflow.volume_ml, @layout))
  }
}

// It goes behind any that has its tail at the same place, so that the id of the one that was there
// survives.
fn insert_in_order(edit slugs: List<Slug>, slug: Slug) {
  claim if are_apart(old slugs) and (old slugs).all(other => other.is_clear_of(slug)) {
    are_apart(slugs)
  }

  slugs.insert(slugs.partition_point(other => other.tail_mm < slug.tail_mm), slug)
}

internal fn Line.relocate(edit self, at: Int, tail_mm: Int) {
  require 0 <= at < @slugs.size
  proved require 0 <= tail_mm < @layout.length_mm and @total_ml() <= @layout.capacity_ml()
  claim @total_ml() == (old self).total_ml()
  claim every slug in @slugs { slug.learned_from(old @slugs) }
  claim if (old @slugs).all(slug => slug.volume_ml > 0) { @slugs.all(slug => slug.volume_ml > 0) }
  claim every id: SlugId {
    times_listed(@slugs, id) == times_listed(old @slugs, id)
      and listed_ml(@slugs, id) == listed_ml(old @slugs, id)
  }

  claim @slugs.any(slug => slug.is_put_at(tail_mm, (old @slugs)[at]))
  claim every other, slug in old @slugs { other == at or @slugs.has(slug) }
  claim if (old self).is_settled()
      and (old self).covers_no_pool()
      and are_distinct(old @slugs)
      and (old self).is_clear_for((old @slugs)[at], tail_mm) {
    @is_settled() and @covers_no_pool()
  }

  slug = @slugs.remove(at)
  moved = slug.put_at(tail_mm, @layout)
  prove if are_distinct(old @slugs) { times_listed(@slugs, slug.id) == 0 }
  prove if are_distinct(old @slugs) { @slugs.all(other => other.id != slug.id) }
  prove if are_apart(old @slugs) { are_apart(@slugs) }
  prove if are_distinct(old @slugs) and (old self).is_clear_for(slug, tail_mm) {
    @slugs.all(other => other.is_clear_of(moved))
  }

  insert_in_order(edit @slugs, moved)
}

internal fn Line.pour(edit self, inflows: [Inflow], elevation: readonly fn(Int) -> Elevation) {
  proved require are_inside(inflows, @layout) and inflows.all(inflow => inflow.volume_ml >= 0)
  proved require @total_ml() + inflow_ml(inflows) <= @layout.capacity_ml()
  claim @total_ml() == (old self).total_ml() + inflow_ml(inflows)
  claim if (old self).suits(elevation) and (old self).knows_slopes_of(elevation) {
    @suits(elevation) and @knows_slopes_of(elevation)
  }

  claim @pools.total_ml() == (old @pools).total_ml() + inflow_ml(inflows)
  claim if inflows.is_empty() { @pools.list == (old @pools).list }

  // In this order the inflows on one slope come together, so it's only looked up once.
  in_order = inflows.sorted_by(inflow => inflow.at_mm)
  for done, inflow in in_order {
    invariant @total_ml() == (old self).total_ml() + inflow_ml(in_order[..done])
    invariant @slopes.are_inside(@layout) and @pools.lie_before(@layout.length_mm)

    prove inflow_ml(in_order[..done]) + inflow.volume_ml <= inflow_ml(in_order)
    prove total_ml(@slugs) >= 0 and @total_ml() + inflow.volume_ml <= @layout.capacity_ml()
    at_mm = resting_place(@layout, inflow.at_mm, edit @slopes, elevation)
    @pools.add(at_mm, inflow.volume_ml)
  }
}

// Begins the account of a step, once its liquid has entered.
internal fn Line.open_ledger(edit self) {
  claim @ledger.opening == @slugs and @ledger.trades.is_empty()

  @ledger = proof_only(Ledger { opening: @slugs })
}

// Removes the pools that are full, and returns them from the inlet on.
internal fn Line.take_full_pools(
  edit self,
  plug_ml: Int,
  gas: GasVelocity,
  elevation: readonly fn(Int) -> Elevation,
  holdup: readonly fn(Int, GasVelocity, Inclination) -> Holdup,
) -> List<Pool> {
  // A pool that a slug has reached belongs to that slug.
  proved require are_apart(@slugs) and @covers_no_pool()
  proved require plug_ml >= 1
  claim @pools.total_ml() + pooled_ml(result) == (old @pools).total_ml()
  claim every pool in @pools.list { (old @pools).list.has(pool) }
  claim every pool in result { (old @pools).list.has(pool) }
  claim are_in_order(result)
  claim result == (old self).full_pools(plug_ml, gas, elevation, holdup)
  claim @full_pools(plug_ml, gas, elevation, holdup).is_empty()

  large = @pools.with_at_least(plug_ml)
  var full = List<Pool>()
  for pool in large {
    if is_full(pool, plug_ml, @layout, gas, elevation, holdup) { full.push(pool) }
  }

  prove full == large.filter(
    pool => pool.volume_ml >= reserve_at(@layout, pool.at_mm, gas, elevation, holdup) + plug_ml
  )
  prove every pool in @pools.list { reserve_at(@layout, pool.at_mm, gas, elevation, holdup) >= 0 }
  prove every pool in @full_pools(plug_ml, gas, elevation, holdup) { full.has(pool) }
  proof same_pools_are_same_list(full, @full_pools(plug_ml, gas, elevation, holdup))
  @pools.remove_all(full)
  full
}

// Makes a slug of each of these pools, which have been taken out of the line.
internal fn Line.start_slugs(edit self, pools: [Pool], ids: [SlugId], edit report: Report) {
  require ids.size == pools.size
  proved require every pool in pools { 0 <= pool.at_mm < @layout.length_mm and pool.volume_ml > 0 }
  proved require @total_ml() + pooled_ml(pools) <= @layout.capacity_ml()
  proved require report.starts.is_empty() and @ledger.is_sound(@slugs, report)
  proved require every id: SlugId {
    times_listed(@ledger.opening, id) + ids.count(each => each == id) <= 1
  }

  claim are_starts_of(report.starts, pools)
    and report.starts.all(start => start.time_ms == @time_ms)
  claim @total_ml() == (old self).total_ml() + pooled_ml(pools)
    and all_started_ml(report.starts) == pooled_ml(pools)
  claim @ledger.is_sound(@slugs, report) and @ledger.trades == (old @ledger).trades
  claim every id: SlugId {
    times_started(report.starts, id) == ids.count(each => each == id)
      and times_listed(@ledger.opening, id)
        == times_listed((old @ledger).opening, id) + times_started(report.starts, id)
      and listed_ml(@ledger.opening, id)
        == listed_ml((old @ledger).opening, id) + started_ml(report.starts, id)
  }

  claim every slug in @slugs { slug.learned_from(old @slugs) }
  claim if (old @slugs).all(slug => slug.volume_ml > 0) { @slugs.all(slug => slug.volume_ml > 0) }

  if pools.is_empty() { return }

  var started = List<Slug>()
  for at, pool in pools {
    invariant are_starts_of(report.starts, pools[..at])
      and report.starts.all(start => start.time_ms == @time_ms)
    invariant total_ml(started) == all_started_ml(report.starts) == pooled_ml(pools[..at])
    invariant all_fill_bore(started, @layout)
      and started.all(slug => slug.volume_ml > 0 and slug.learned_from([]))
    invariant every id: SlugId {
      times_listed(started, id)
        == times_started(report.starts, id)
        == ids[..at].count(each => each == id)
    }

    invariant every id: SlugId { listed_ml(started, id) == started_ml(report.starts, id) }

    prove pool.volume_ml <= pooled_ml(pools)
    started.push(Slug.new(ids[at], pool.at_mm, pool.volume_ml, @layout))
    report.starts.push(Start {
      id: ids[at],
      at_mm: pool.at_mm,
      volume_ml: pool.volume_ml,
      time_ms: @time_ms,
    })
  }

  // Inserting each in its place would be slow when many start behind many others.
  @slugs.extend(started)
  @slugs.sort_by(slug => slug.tail_mm)
  proof starting_is_sound(@ledger, old @slugs, started, @slugs, report)
  @ledger = proof_only(@ledger.with_started(started))
}

// Runs the clock on to `end_ms`, in rounds. In each, the slugs move and then settle.
internal fn Line.run_until(
  edit self,
  end_ms: Milliseconds,
  gas: GasVelocity,
  elevation: readonly fn(Int) -> Elevation,
  holdup: readonly fn(Int, GasVelocity, Inclination) -> Holdup,
  edit report: Report,
) {
  proved require @total_ml() <= @layout.capacity_ml()
  proved require end_ms >= @time_ms and report.arrivals.is_empty()
  proved require @ledger.is_sound(@slugs, report)
  claim @ledger.opening == (old @ledger).opening and @ledger.is_sound(@slugs, report)
  claim @ledger.scooped_ml() + @pools.total_ml()
    == (old @ledger).scooped_ml() + (old @pools).total_ml()
  claim if end_ms == old @time_ms {
    (if (old @ledger).only_gains() { @ledger.only_gains() })
      and (if (old @slugs).all(slug => slug.volume_ml > 0) { report.drained == old report.drained })
      and every pool in @pools.list { (old @pools).list.has(pool) }
  }

  claim @total_ml() + report.total_ml() == (old self).total_ml() + (old report).total_ml()
  claim @is_settled() and @covers_no_pool()
  claim accounts_for(old @slugs, old report, @slugs, report)
  claim if all_add_up(old report.merges) { all_add_up(report.merges) }
  claim @time_ms == end_ms and are_timely(report.arrivals, old @time_ms, end_ms)
  claim if (old self).suits(elevation) { @suits(elevation) }
  claim if @never_climbs(elevation) and (old @slugs).all(slug => slug.volume_ml > 0) {
    report.drained == old report.drained and @pools.total_ml() <= (old @pools).total_ml()
  }

  @settle(edit report)
  while @time_ms < end_ms and not @slugs.is_empty() {
    decreases (end_ms - @time_ms, @slugs.size)

    spec before = @slugs
    has_moved = @move_slugs(round_ms(end_ms - @time_ms, gas, @layout), gas, elevation, holdup)
    proof trading_is_sound(@ledger, before, @slugs, report)
    @ledger = proof_only(@ledger.with_trade(before, @slugs, report))
    @settle(edit report)

    // Every slug has stalled, so the rounds that are left would all be like this one.
    if not has_moved { break }
  }

  @time_ms = end_ms
}

// Slugs are compared at least once for each segment that the gas travels, or every millisecond if
// it's faster than that. Otherwise, in a long step, one could run into another and fall back again
// unnoticed.
fn round_ms(left_ms: Int, gas: GasVelocity, layout: Layout) -> Int {
  if gas == 0 { left_ms } else { min(left_ms, max(1, layout.segment_mm * 1000 / gas)) }
}

// Moves every slug through one round of at most `most_ms`, from the outlet back. Returns whether
// any of them moved at all.
fn Line.move_slugs(
  edit self,
  most_ms: Int,
  gas: GasVelocity,
  elevation: readonly fn(Int) -> Elevation,
  holdup: readonly fn(Int, GasVelocity, Inclination) -> Holdup,
) -> Bool {
  // The slugs have been compared since they last moved, and won't go far before they are again.
  proved require @is_settled() and @covers_no_pool()
  proved require most_ms == 1 or most_ms * gas <= @layout.segment_mm * 1000
  proved require @total_ml() <= @layout.capacity_ml()
  proved require not @slugs.is_empty() and 0 < most_ms <= Int.max_value() - @time_ms
  claim @slugs.size == old @slugs.size and every at, slug in @slugs {
    slug.could_come_from((old @slugs)[at], gas, @time_ms - old @time_ms)
  }

  claim result or every at, slug in @slugs { slug.place() == (old @slugs)[at].place() }

  // A step can't get stuck, since it's only cut short by a slug that's about to go.
  claim @time_ms == old @time_ms + most_ms or @slugs[@slugs.size - 1].has_ended(@layout)
  claim @total_ml() == (old self).total_ml()
  claim every id: SlugId { times_listed(@slugs, id) == times_listed(old @slugs, id) }
  claim old @time_ms <= @time_ms <= old @time_ms + most_ms
  claim if (old self).suits(elevation) { @suits(elevation) }
  claim if @never_climbs(elevation) {
    @pools.total_ml() <= (old @pools).total_ml() and @slugs.all(slug => slug.volume_ml > 0)
  }

  var runoff = Runoff.new(), duration_ms = most_ms, has_moved = false
  for at in reverse 0..@slugs.size {
    invariant @total_ml() + runoff.total_ml() == (old self).total_ml()
    invariant every behind in 0..at { @slugs[behind] == (old @slugs)[behind] }
    invariant every pool in @pools.list { (old @pools).list.has(pool) }
    invariant runoff.lies_before(@layout.length_mm)
    invariant if (old self).suits(elevation) {
      @suits(elevation) and runoff.runs_low(@layout, elevation)
    }

    prove @slugs[at].volume_ml <= total_ml(@slugs)
    was = @slugs[at].place()
    taken_ms =
      @slugs[at].advance(duration_ms, gas, @layout, edit @pools, edit runoff, elevation, holdup)
    if @slugs[at].place() != was { has_moved = true }

    // The round ends as soon as the leader arrives or drains, so that each slug arrives on time.
    if at == @slugs.size - 1 { duration_ms = taken_ms }
  }

  prove total_ml(@slugs) >= 0 and @layout.capacity_ml() <= Int.max_value()
  runoff.pour_into(edit @pools)
  @time_ms += duration_ms
  has_moved
}

// Delivery comes last, so slugs that meet at the outlet arrive as one, with every pool that they
// cover.
internal fn Line.settle(edit self, edit report: Report) {
  proved require @total_ml() <= @layout.capacity_ml()
  proved require @ledger.is_sound(@slugs, report)
  claim @total_ml() + report.total_ml() == (old self).total_ml() + (old report).total_ml()
  claim @is_settled() and @covers_no_pool()
  claim accounts_for(old @slugs, old report, @slugs, report)
  claim if all_add_up(old report.merges) { all_add_up(report.merges) }
  claim are_added_at(old report.arrivals, report.arrivals, @time_ms)
  claim @ledger.opening == (old @ledger).opening and @ledger.is_sound(@slugs, report)
  claim @ledger.scooped_ml() + @pools.total_ml()
    == (old @ledger).scooped_ml() + (old @pools).total_ml()
  claim @pools.total_ml() <= (old @pools).total_ml()
  claim if (old @ledger).only_gains() { @ledger.only_gains() }
  claim @slugs.size < old @slugs.size or not (old @slugs).any(slug => slug.has_ended(@layout))
  claim @slugs.size <= old @slugs.size
  claim every slug in @slugs { slug.learned_from(old @slugs) }
  claim every pool in @pools.list { (old @pools).list.has(pool) }
  claim if (old @slugs).all(slug => slug.volume_ml > 0) { report.drained == old report.drained }
  claim if (old self).is_settled() and (old self).covers_no_pool() {
    @slugs == old @slugs and @pools.list == (old @pools).list and report == old report
  }

  @merge_and_scoop(edit report)
  @deliver(edit report)
}

// A merge can push a front over a pool, and a pool can push it into the next slug, so this goes on
// until nothing changes.
internal fn Line.merge_and_scoop(edit self, edit report: Report) {
  proved require @total_ml() <= @layout.capacity_ml()
  proved require @ledger.is_sound(@slugs, report)
  claim @total_ml() == (old self).total_ml()
  claim are_apart(@slugs) and @slugs.all(slug => slug.volume_ml > 0) and @covers_no_pool()
  claim accounts_for(old @slugs, old report, @slugs, report)
  claim if all_add_up(old report.merges) { all_add_up(report.merges) }
  claim @ledger.opening == (old @ledger).opening and @ledger.is_sound(@slugs, report)
  claim @ledger.scooped_ml() + @pools.total_ml()
    == (old @ledger).scooped_ml() + (old @pools).total_ml()
  claim @pools.total_ml() <= (old @pools).total_ml()
  claim if (old @ledger).only_gains() { @ledger.only_gains() }
  claim @slugs.size <= old @slugs.size
  claim if @slugs.size == old @slugs.size {
    every at, slug in old @slugs { slug.volume_ml > 0 and slug.front_mm <= @slugs[at].front_mm }
  }

  claim every slug in @slugs { slug.learned_from(old @slugs) }
  claim every pool in @pools.list { (old @pools).list.has(pool) }
  claim if (old self).is_settled() and (old self).covers_no_pool() {
    @slugs == old @slugs and @pools.list == (old @pools).list and report == old report
  }

  claim if (old @slugs).all(slug => slug.volume_ml > 0) { report.drained == old report.drained }

  @merge(edit report)
  while @slugs.any(slug => @pools.has_any(slug.tail_mm, slug.front_mm)) {
    decreases @pools.total_ml()

    spec before = @slugs
    @scoop()
    proof trading_is_sound(@ledger, before, @slugs, report)
    @ledger = proof_only(@ledger.with_trade(before, @slugs, report))
    @merge(edit report)
  }
}

// Drops the slugs that have drained, and merges those of the rest that touch.
fn Line.merge(edit self, edit report: Report) {
  proved require @total_ml() <= @layout.capacity_ml()
  proved require @ledger.is_sound(@slugs, report)
  claim total_ml(@slugs) == total_ml(old @slugs)
  claim are_apart(@slugs) and @slugs.all(slug => slug.volume_ml > 0)
  claim accounts_for(old @slugs, old report, @slugs, report)
  claim if all_add_up(old report.merges) { all_add_up(report.merges) }
  claim @ledger.is_sound(@slugs, report)
  claim @slugs.size < old @slugs.size or @slugs == old @slugs
  claim if (old self).is_settled() { @slugs == old @slugs and report == old report }
  claim every slug in @slugs { slug.learned_from(old @slugs) }
  claim if (old @slugs).all(slug => slug.volume_ml > 0) { report.drained == old report.drained }

  drop_drained(edit @slugs, edit report.drained)
  @slugs = merge_touching(@slugs, @layout, edit report.merges)
  proof settling_is_sound(@ledger, old @slugs, old report, @slugs, report)
}

// Each slug takes in the pools that it covers, the leader first.
fn Line.scoop(edit self) {
  proved require @total_ml() <= @layout.capacity_ml()
  claim @total_ml() == (old self).total_ml()
  claim (old self).covers_no_pool() or @pools.total_ml() < (old @pools).total_ml()
  claim every pool in @pools.list { (old @pools).list.has(pool) }
  claim every id: SlugId { times_listed(@slugs, id) == times_listed(old @slugs, id) }
  claim @slugs.size == old @slugs.size
    and every at, slug in @slugs { slug.has_grown_from((old @slugs)[at]) }
  claim none_thinned(old @slugs, @slugs)

  for at in reverse 0..@slugs.size {
    invariant @pools.total_ml() < (old @pools).total_ml()
      or (@pools.list == (old @pools).list and every ahead in at..@slugs.size {
        @pools.is_dry((old @slugs)[ahead].tail_mm, (old @slugs)[ahead].front_mm)
      })

    @slugs[at].scoop(@slugs[at].tail_mm, @layout, edit @pools)
  }
}

fn drop_drained(edit slugs: List<Slug>, edit drained: List<SlugId>) {
  claim total_ml(slugs) == total_ml(old slugs) and slugs.all(slug => slug.volume_ml > 0)
  claim every id: SlugId { listed_ml(slugs, id) == listed_ml(old slugs, id) }
  claim every id: SlugId { times_listed(slugs, id) <= times_listed(old slugs, id) }
  claim slugs == (old slugs).filter(slug => not slug.has_drained())
  claim if (old slugs).all(slug => slug.volume_ml > 0) { drained == old drained }
  claim every id: SlugId {
    times_listed(slugs, id) + drained.count(each => each == id)
      == times_listed(old slugs, id) + (old drained).count(each => each == id)
  }

  for done, slug in slugs {
    invariant every id: SlugId {
      times_listed(slugs[..done].filter(each => not each.has_drained()), id)
          + drained.count(each => each == id)
        == times_listed(slugs[..done], id) + (old drained).count(each => each == id)
    }

    if slug.has_drained() { drained.push(slug.id) }
  }

  slugs.retain(slug => not slug.has_drained())
}

fn Line.deliver(edit self, edit report: Report) {
  // A slug that left with a pool under it would be reported too small.
  proved require @covers_no_pool()
  proved require @ledger.is_sound(@slugs, report)
  proved require are_apart(@slugs) and @slugs.all(slug => slug.volume_ml > 0)
  claim @total_ml() + report.total_ml() == (old self).total_ml() + (old report).total_ml()
  claim @is_settled()
  claim accounts_for(old @slugs, old report, @slugs, report)
  claim are_added_at(old report.arrivals, report.arrivals, @time_ms)
  claim @slugs.is_prefix_of(old @slugs)
  claim if (old self).is_settled() { @slugs == old @slugs and report == old report }
  claim @ledger.is_sound(@slugs, report)

  while @slugs.last() is some(slug) and slug.has_arrived(@layout) {
    report.arrivals.push(Arrival { id: slug.id, volume_ml: slug.volume_ml, time_ms: @time_ms })
    _ = @slugs.pop()
  }
}

internal spec fn Line.total_ml(self) -> Int {
  claim result >= 0

  total_ml(@slugs) + @pools.total_ml()
}

// The pools that hold at least their reserve plus the plug.
internal spec fn Line.full_pools(
  self,
  plug_ml: Int,
  gas: GasVelocity,
  elevation: readonly fn(Int) -> Elevation,
  holdup: readonly fn(Int, GasVelocity, Inclination) -> Holdup,
) -> [Pool] {
  @pools.list.filter(
    pool => pool.volume_ml >= reserve_at(@layout, pool.at_mm, gas, elevation, holdup) + plug_ml
  )
}

internal spec fn Line.is_settled(self) -> Bool {
  are_apart(@slugs)
    and every slug in @slugs { 0 <= slug.tail_mm < slug.front_mm < @layout.length_mm }
}

internal spec fn Line.covers_no_pool(self) -> Bool {
  every slug in @slugs { @pools.is_dry(slug.tail_mm, slug.front_mm) }
}

// With its tail at this place, the slug wouldn't reach another slug, a pool or the outlet.
internal spec fn Line.is_clear_for(self, slug: Slug, tail_mm: Int) -> Bool {
  front_mm = tail_mm + slug.front_mm - slug.tail_mm
  front_mm < @layout.length_mm and @pools.is_dry(tail_mm, front_mm) and every other in @slugs {
    other.id == slug.id or other.front_mm < tail_mm or front_mm < other.tail_mm
  }
}

// The pools lie in this terrain's low places, and what the slugs remember of it is true.
internal spec fn Line.suits(self, elevation: readonly fn(Int) -> Elevation) -> Bool {
  @pools.lie_low(@layout, elevation) and every slug in @slugs { slug.suits(@layout, elevation) }
}

internal spec fn Line.knows_slopes_of(self, elevation: readonly fn(Int) -> Elevation) -> Bool {
  @slopes.are_true(@layout, elevation)
}

internal spec fn Line.never_climbs(self, elevation: readonly fn(Int) -> Elevation) -> Bool {
  never_climbs(@layout, 0, Int.max_value(), elevation)
}

// Each slug that has gone from the list has been added to the report, and no other has.
spec fn accounts_for(
  earlier: [Slug],
  earlier_report: Report,
  later: [Slug],
  later_report: Report,
) -> Bool {
  every id: SlugId {
    times_listed(earlier, id) + earlier_report.times_ended(id)
      == times_listed(later, id) + later_report.times_ended(id)
  }
}

spec fn are_added_at(earlier: [Arrival], later: [Arrival], time_ms: Int) -> Bool {
  later.size >= earlier.size and every at, arrival in later {
    arrival.time_ms == if at < earlier.size { earlier[at].time_ms } else { time_ms }
  }
}
