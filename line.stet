// The liquid in a pipe, and how it changes with time. Between these calls slugs may overlap, lie
// over pools or stick out of the pipe, until `settle` puts that right.
//
// This file has the state and the terms of its claims, and each job has a part in line/.

part line/placing, line/starting, line/rounds, line/settling

import ./events {
  Arrival, Report, SlugId, Start, all_add_up, all_started_ml, are_starts_of, are_timely, started_ml,
  times_started,
}
import ./flow { Inflow, are_inside, inflow_ml }
import ./known_slopes { KnownSlopes, resting_place }
import ./layout { Layout }
import ./ledger {
  Ledger, entered_ml, is_settling, none_thinned, settling_is_sound, starting_is_sound,
  trading_is_sound,
}
import ./merging { merge_touching }
import ./pools { Pool, Pools, are_in_order, pooled_ml, same_pools_are_same_list }
import ./reserve { is_full, reserve_at }
import ./runoff { Runoff }
import ./slug { Slug, all_fill_bore, are_apart, are_distinct, listed_ml, times_listed, total_ml }
import ./terrain { never_climbs }
import ./units { Elevation, GasVelocity, Holdup, Inclination, Milliseconds }

// The slugs are listed from the inlet to the outlet.
internal type Line {
  internal readonly layout: Layout,
  internal readonly time_ms: Milliseconds = 0,
  internal readonly slugs: List<Slug> = [],
  internal readonly pools: Pools,
  slopes: KnownSlopes = KnownSlopes.new(),
  // The account of the latest step.
  internal readonly ledger: ProofOnly<Ledger> = proof_only(Ledger {}),
}
  claim all_fill_bore(@slugs, @layout)
  claim @pools.lie_before(@layout.length_mm) and @slopes.are_inside(@layout)

internal fn Line.new(layout: Layout) -> Line { Line { layout, pools: Pools.new(layout) } }

internal fn Line.held_ml(self) -> Int {
  proved require @total_ml() <= @layout.capacity_ml()
  claim never panics
  claim result == @total_ml()

  @slugs.sum(slug => slug.volume_ml) + @pools.held_ml
}

// Begins the account of a step, once its liquid has entered.
internal fn Line.open_ledger(edit self) {
  claim @ledger.opening == @slugs and @ledger.trades.is_empty()

  @ledger = proof_only(Ledger { opening: @slugs })
}

internal spec fn Line.total_ml(self) -> Int {
  claim result >= 0

  total_ml(@slugs) + @pools.total_ml()
}

// The pools that hold at least their reserve plus the plug.
internal spec fn Line.full_pools(
  self,
  plug_ml: Int,
  gas: GasVelocity,
  elevation: readonly fn(Int) -> Elevation,
  holdup: readonly fn(Int, GasVelocity, Inclination) -> Holdup,
) -> [Pool] {
  @pools.list.filter(
    pool => pool.volume_ml >= reserve_at(@layout, pool.at_mm, gas, elevation, holdup) + plug_ml
  )
}

internal spec fn Line.is_settled(self) -> Bool {
  are_apart(@slugs)
    and every slug in @slugs { 0 <= slug.tail_mm < slug.front_mm < @layout.length_mm }
}

internal spec fn Line.covers_no_pool(self) -> Bool {
  every slug in @slugs { @pools.is_dry(slug.tail_mm, slug.front_mm) }
}

// With its tail at this place, the slug wouldn't reach another slug, a pool or the outlet.
internal spec fn Line.is_clear_for(self, slug: Slug, tail_mm: Int) -> Bool {
  front_mm = tail_mm + slug.front_mm - slug.tail_mm
  front_mm < @layout.length_mm and @pools.is_dry(tail_mm, front_mm) and every other in @slugs {
    other.id == slug.id or other.front_mm < tail_mm or front_mm < other.tail_mm
  }
}

// The pools lie in this terrain's low places, and what the slugs remember of it is true.
internal spec fn Line.suits(self, elevation: readonly fn(Int) -> Elevation) -> Bool {
  @pools.lie_low(@layout, elevation) and every slug in @slugs { slug.suits(@layout, elevation) }
}

internal spec fn Line.knows_slopes_of(self, elevation: readonly fn(Int) -> Elevation) -> Bool {
  @slopes.are_true(@layout, elevation)
}

internal spec fn Line.never_climbs(self, elevation: readonly fn(Int) -> Elevation) -> Bool {
  never_climbs(@layout, 0, Int.max_value(), elevation)
}

// Each slug that has gone from the list has been added to the report, and no other has.
spec fn accounts_for(
  earlier: [Slug],
  earlier_report: Report,
  later: [Slug],
  later_report: Report,
) -> Bool {
  every id: SlugId {
    times_listed(earlier, id) + earlier_report.times_ended(id)
      == times_listed(later, id) + later_report.times_ended(id)
  }
}
