// One slug: a body of liquid that fills the bore from its tail to its front.

import ./events { SlugId }
import ./layout { Layout }
import ./leg { Leg, longest_leg_mm }
import ./pools { Pools }
import ./runoff { Runoff, Spill }
import ./terrain {
  Segment, Slope, climbs_from, foot_of_climb, holdup_at, is_true_climb, never_climbs, rise_at,
  segment_at,
}
import ./units {
  Billionths, Elevation, GasVelocity, Holdup, Inclination, Milliseconds, billion, furthest_mm,
  million,
}

// Every leg starts inside the longest pipe. This shows that no position overflows.
const furthest_tail_mm = furthest_mm + longest_leg_mm

// Positions are measured from the inlet, so the tail has the smaller one.
pub type Slug {
  pub readonly id: SlugId,
  pub readonly tail_mm: Int,
  pub readonly front_mm: Int,
  pub readonly volume_ml: Int,
  // Travel that hasn't made a whole millimetre yet. Without it, short steps would lose distance.
  creep: Billionths = 0,
  // Loss that hasn't made a whole millilitre yet. Without it, short segments would take too little.
  unshed: Billionths = 0,
  // The latest climb that the tail was on. It saves searching for the foot again at every step.
  //
  // The line's KnownSlopes would save the first search too, but they outlast a change of terrain. A
  // slug that entered or was corrected after one would then shed to a foot that's no longer there.
  climb: Slope? = none,
}
  claim 0 <= @tail_mm <= @front_mm and @volume_ml >= 0
  claim (@tail_mm == @front_mm) == (@volume_ml == 0)
  claim @tail_mm <= furthest_tail_mm
  claim if @climb is some(climb) { 0 <= climb.foot_mm <= @tail_mm }

internal fn Slug.new(id: SlugId, tail_mm: Int, volume_ml: Int, layout: Layout) -> Slug {
  require tail_mm >= 0 and volume_ml >= 0
  proved require tail_mm < layout.length_mm and volume_ml <= layout.capacity_ml()
  claim never panics
  claim result.fills_bore(layout)

  Slug { id, tail_mm, front_mm: tail_mm + layout.length_of(volume_ml), volume_ml }
}

// Returns the slug that this one and the one ahead make together. It starts at this one's tail, so
// liquid that would have overlapped pushes the front on.
internal fn Slug.merged_into(self, ahead: Slug, layout: Layout) -> Slug {
  proved require @volume_ml + ahead.volume_ml <= layout.capacity_ml()
  claim never panics
  claim result.volume_ml == @volume_ml + ahead.volume_ml
  claim result.id == ahead.id and result.fills_bore(layout)

  var merged = Slug { ..self, id: ahead.id }
  merged.resize(@volume_ml + ahead.volume_ml, layout)
  merged
}

// Returns this slug with its tail at another place. Its creep and the climb that it remembers
// belong to the old one. It keeps its unshed fraction, or a slug that's often corrected would lose
// too little.
internal fn Slug.put_at(self, tail_mm: Int, layout: Layout) -> Slug {
  proved require 0 <= tail_mm < layout.length_mm and @volume_ml <= layout.capacity_ml()
  claim result.fills_bore(layout)
  claim if @fills_bore(layout) { result.is_put_at(tail_mm, self) }

  Slug { ..Slug.new(@id, tail_mm, @volume_ml, layout), unshed: @unshed }
}

// Returns exactly where the tail is, in millimetres and billionths of one.
internal fn Slug.place(self) -> (Int, Int) { (@tail_mm, @creep) }

internal fn Slug.has_arrived(self, layout: Layout) -> Bool { @front_mm >= layout.length_mm }

internal fn Slug.has_drained(self) -> Bool { @volume_ml == 0 }

// Moves the slug for `duration_ms` of a round, or until it has arrived or drained, and returns how
// long that took. On the way it takes up the pools that it reaches and what slugs ahead have shed
// there by then, and adds what it loses on climbs to the runoff.
//
// It goes in legs, each of which ends on the millisecond in which something may change, so the
// result is that of moving it one millisecond at a time.
//
// The methods that only serve this one are all inlined. A program has a copy of this for each set
// of lookups, and with several the compiler would leave some as calls, for about a fifth more work.
internal fn Slug.advance(
  edit self,
  duration_ms: Milliseconds,
  gas: GasVelocity,
  layout: Layout,
  edit pools: Pools,
  edit runoff: Runoff,
  elevation: readonly fn(Int) -> Elevation,
  holdup: readonly fn(Int, GasVelocity, Inclination) -> Holdup,
) -> Int {
  proved require @fills_bore(layout) and pools.is_dry(@tail_mm, @front_mm)
  proved require @with_ml(pools, runoff) <= layout.capacity_ml()
  claim @with_ml(pools, runoff) == (old self).with_ml(old pools, old runoff)
  claim @id == old @id and @fills_bore(layout)
  claim every pool in pools.list { (old pools).list.has(pool) }
  claim if (old runoff).lies_before(layout.length_mm) { runoff.lies_before(layout.length_mm) }
  claim 0 <= result <= duration_ms
  claim result == duration_ms or @has_ended(layout)
  claim @could_come_from(old self, gas, result)

  // It leaves no pool untouched beneath it. Away from climbs it loses nothing, and grows by exactly
  // the pools that lay between where its tail was and where its front is, and the runoff it takes.
  claim @volume_ml == 0 or pools.is_dry(@tail_mm, @front_mm)
  claim if never_climbs(layout, old @tail_mm, @tail_mm, elevation) {
    soaked_ml = (old runoff).total_ml() - runoff.total_ml()
    soaked_ml >= 0
      and @volume_ml >= old @volume_ml
      and @volume_ml == old @volume_ml + (old pools).ml_within(old @tail_mm, @front_mm) + soaked_ml
  }

  claim if (old self).suits(layout, elevation) and (old runoff).runs_low(layout, elevation) {
    @suits(layout, elevation) and runoff.runs_low(layout, elevation)
  }

  var time_ms = 0
  while time_ms < duration_ms and not @has_arrived(layout) and not @has_drained() {
    decreases duration_ms - time_ms
    invariant @fills_bore(layout) and @could_come_from(old self, gas, time_ms)
    invariant @volume_ml == 0 or pools.is_dry(@tail_mm, @front_mm)
    invariant every pool in pools.list { (old pools).list.has(pool) }
    invariant if (old runoff).lies_before(layout.length_mm) { runoff.lies_before(layout.length_mm) }
    invariant if never_climbs(layout, old @tail_mm, @tail_mm, elevation) {
      pools.is_dry(old @tail_mm, @front_mm)
        and pools.only_lost_within(old pools, old @tail_mm, @front_mm)
        and runoff.total_ml() <= (old runoff).total_ml()
    }

    invariant if (old self).suits(layout, elevation) and (old runoff).runs_low(layout, elevation) {
      @suits(layout, elevation) and runoff.runs_low(layout, elevation)
    }

    // In each millisecond, the slugs ahead shed before this one moves.
    from_mm = @tail_mm
    @soak_up(from_mm, time_ms + 1, layout, edit pools, edit runoff)
    prove if never_climbs(layout, old @tail_mm, @tail_mm, elevation) {
      pools.is_dry(old @tail_mm, @front_mm)
        and pools.only_lost_within(old pools, old @tail_mm, @front_mm)
    }

    if @has_arrived(layout) { break }

    Progress { taken_ms, spill } =
      @run_leg(time_ms, duration_ms - time_ms, gas, layout, edit pools, runoff, elevation, holdup)

    prove if never_climbs(layout, old @tail_mm, @tail_mm, elevation) {
      pools.is_dry(old @tail_mm, @front_mm)
        and pools.only_lost_within(old pools, old @tail_mm, @front_mm)
    }

    time_ms += taken_ms
    if not @has_drained() { @soak_up(from_mm, time_ms, layout, edit pools, edit runoff) }
    if spill is some(shed) { runoff.add(shed) }
  }

  prove if never_climbs(layout, old @tail_mm, @tail_mm, elevation) {
    pools.ml_within(old @tail_mm, @front_mm) == 0
  }

  time_ms
}

// How long a slug moved on a leg, and what it shed if that was on a climb.
data Progress { taken_ms: Int, spill: Spill? }

// Moves the slug until its tail leaves its segment, its front could have reached a pool, runoff or
// the outlet, it has drained, or `most_ms` have passed. It may stop sooner if it lies over runoff.
inline fn Slug.run_leg(
  edit self,
  start_ms: Milliseconds,
  most_ms: Int,
  gas: GasVelocity,
  layout: Layout,
  edit pools: Pools,
  runoff: Runoff,
  elevation: readonly fn(Int) -> Elevation,
  holdup: readonly fn(Int, GasVelocity, Inclination) -> Holdup,
) -> Progress {
  proved require most_ms > 0 and start_ms + most_ms <= Int.max_value()
  proved require @fills_bore(layout) and not @has_ended(layout)
  proved require pools.is_dry(@tail_mm, @front_mm)
  proved require @with_ml(pools, runoff) <= layout.capacity_ml()
  spec shed_ml = result.spill?.volume_ml else 0
  claim @volume_ml + pools.total_ml() + shed_ml == old @volume_ml + (old pools).total_ml()
  claim @id == old @id and @fills_bore(layout)
  claim 0 < result.taken_ms <= most_ms and @could_come_from(old self, gas, result.taken_ms)

  // All it gains is the pools that it has reached.
  claim pools.only_lost_within(old pools, old @tail_mm, @front_mm)
  claim if @volume_ml > 0 {
    pools.is_dry(old @tail_mm, @front_mm)
      and @volume_ml == old @volume_ml - shed_ml + (old pools).ml_within(old @tail_mm, @front_mm)
  }

  // On a climb, it leaves behind the holdup's share of the pipe that its tail went through, or all
  // that it has. That's all it loses, and it goes to the foot of that climb.
  claim if result.spill is not none {
    held = holdup_at(layout, old @tail_mm, gas, elevation, holdup)
    rise_at(layout, old @tail_mm, elevation) > 0
      and @has_left(shed_ml, old self, layout.area_mm2() * (@tail_mm - old @tail_mm) * held)
  } else {
    rise_at(layout, old @tail_mm, elevation) <= 0
      and @front_mm >= old @front_mm
      and @volume_ml >= old @volume_ml
  }

  claim if result.spill is some(spill) {
    0 <= spill.foot_mm <= old @tail_mm and spill.taken_ml == 0
  }

  claim if (old self).suits(layout, elevation) {
    @suits(layout, elevation)
      and if result.spill is some(spill) {
        climbs_from(layout, spill.foot_mm, old @tail_mm + 1, elevation)
      }
  }

  segment = segment_at(layout, @tail_mm, elevation)
  target_mm = @next_target_mm(layout, pools, runoff)
  clear_mm = min(segment.end_mm - @tail_mm, target_mm - @front_mm)
  longest = @begin_leg(start_ms, segment, gas, layout, holdup).reaching(clear_mm, most_ms)
  leg = @shorten_for_runoff(longest, target_mm, layout, runoff)

  from_mm = @tail_mm
  progress = @go_along(leg, segment, layout, elevation)
  if not @has_drained() and @front_mm >= target_mm { @scoop(from_mm, layout, edit pools) }
  progress
}

// Returns the next place at which the front may find a pool, runoff or the outlet.
inline fn Slug.next_target_mm(self, layout: Layout, pools: Pools, runoff: Runoff) -> Int {
  proved require @front_mm < layout.length_mm
  claim @front_mm < result <= layout.length_mm and pools.is_dry(@front_mm + 1, result - 1)

  pool_mm = min(pools.dry_until(@front_mm), layout.length_mm)
  min(pool_mm, runoff.first_from(@front_mm + 1) else pool_mm)
}

// Returns a leg with the speed and the loss that this segment gives, which takes no time as yet.
inline fn Slug.begin_leg(
  self,
  start_ms: Milliseconds,
  segment: Segment,
  gas: GasVelocity,
  layout: Layout,
  holdup: readonly fn(Int, GasVelocity, Inclination) -> Holdup,
) -> Leg {
  proved require 0 <= segment.middle_mm() < layout.length_mm

  held_up = segment.ask_holdup(gas, layout, holdup)
  Leg {
    start_ms,
    end_ms: start_ms,
    speed: speed_of(gas, held_up),
    share_per_mm: if segment.is_climb() { Int(layout.share_of(1, held_up)) } else { 0 },
    creep: @creep,
    unshed: @unshed,
  }
}

// The gas only flows in the part of the bore that liquid leaves free, and then has to push a slug
// that fills all of it. The result is in billionths of a millimetre per millisecond.
fn speed_of(gas: GasVelocity, held_up: Holdup) -> Int { gas * (million - held_up) }

// A slug that lies over a dip should take up what others shed there in every millisecond, but it
// only does so between legs. So this halves the leg until that's sure to come to the same, as it
// always does for a leg of 1 ms. Any such leg gives the same answer, so the longest isn't needed.
inline fn Slug.shorten_for_runoff(
  self,
  longest: Leg,
  target_mm: Int,
  layout: Layout,
  runoff: Runoff,
) -> Leg {
  proved require @volume_ml > 0 and @volume_ml + runoff.total_ml() <= layout.capacity_ml()
  proved require longest.duration_ms() > 0
  claim never panics
  claim longest.start_ms < result.end_ms <= longest.end_ms
  claim result == Leg { ..longest, end_ms: result.end_ms }

  if runoff.spills.is_empty() { return longest }

  var leg = longest
  while leg.duration_ms() > 1 and not @can_soak_up_later(leg, target_mm, layout, runoff) {
    decreases leg.end_ms

    leg = leg.first_half()
  }

  leg
}

// Returns whether taking up all the runoff at the leg's end is sure to come to the same as taking
// it up in every millisecond.
inline fn Slug.can_soak_up_later(
  self,
  leg: Leg,
  target_mm: Int,
  layout: Layout,
  runoff: Runoff,
) -> Bool {
  proved require leg.end_ms > 0
  proved require @volume_ml > 0 and @volume_ml + runoff.total_ml() <= layout.capacity_ml()
  claim never panics

  gain_ml = runoff.ready_ml(@tail_mm, @front_mm, leg.end_ms)
  if gain_ml == 0 { return true }

  // This stretch is under the slug as each of those milliseconds begins. Losing a whole millilitre
  // at once can take the front back, but never by more than that.
  loss_ml = leg.loss_ml(leg.end_ms)
  travel_mm = leg.travel_mm(leg.end_ms - 1)
  covered_to_mm = @tail_mm + layout.length_of(@volume_ml - Int(loss_ml > 0))

  // The dip stays under it, it doesn't need that liquid to last, and growing takes it to nothing
  // new.
  runoff.ready_ml(@tail_mm + travel_mm, covered_to_mm, leg.end_ms) == gain_ml
    and loss_ml < @volume_ml
    and @tail_mm + travel_mm + layout.length_of(@volume_ml + gain_ml) < target_mm
}

// Moves the slug to the end of a leg that begins in this segment. If it drains on the way, the time
// that it took is only that until it drained.
inline fn Slug.go_along(
  edit self,
  leg: Leg,
  segment: Segment,
  layout: Layout,
  elevation: readonly fn(Int) -> Elevation,
) -> Progress {
  proved require leg.creep == @creep and leg.unshed == @unshed
  proved require 0 <= segment.start_mm <= @tail_mm and @front_mm < layout.length_mm
  proved require 0 < @volume_ml <= layout.capacity_ml()

  from_mm = @tail_mm
  @travel(leg)
  if not segment.is_climb() { return Progress { taken_ms: leg.duration_ms(), spill: none } }

  spill = @shed(from_mm, leg, segment, layout, elevation)
  taken_ms = if @has_drained() { leg.time_to_lose(spill.volume_ml) } else { leg.duration_ms() }
  Progress { taken_ms, spill }
}

inline fn Slug.travel(edit self, leg: Leg) {
  proved require leg.creep == @creep and @front_mm < furthest_mm
  claim never panics

  travel_mm = leg.travel_mm(leg.end_ms)
  @tail_mm += travel_mm
  @front_mm += travel_mm
  @creep = leg.creep_at_end()
}

// Leaves behind the leg's loss, once the tail has climbed it from `from_mm`. That liquid runs back
// to the foot of the climb.
inline fn Slug.shed(
  edit self,
  from_mm: Int,
  leg: Leg,
  segment: Segment,
  layout: Layout,
  elevation: readonly fn(Int) -> Elevation,
) -> Spill {
  proved require segment.rise_mm > 0 and 0 <= segment.start_mm <= from_mm
  proved require @tail_mm == from_mm + leg.travel_mm(leg.end_ms) and leg.unshed == @unshed
  proved require if @climb is some(climb) { climb.foot_mm <= from_mm }
  proved require segment.start_mm < layout.length_mm and @volume_ml <= layout.capacity_ml()
  claim @volume_ml + result.volume_ml == old @volume_ml and result.taken_ml == 0
  claim @fills_bore(layout) and @tail_mm == old @tail_mm
  claim @has_left(result.volume_ml, old self, (@tail_mm - from_mm) * leg.share_per_mm)
  claim @climb is some(climb) and climb.foot_mm <= from_mm and climb.foot_mm == result.foot_mm

  // The foot is that of this very climb, whether it was remembered or searched for.
  claim if (old self).suits(layout, elevation) and segment.is_true(layout, elevation) {
    @climb is some(climb) and climb.reached_mm == segment.end_mm and @suits(layout, elevation)
  }

  foot_mm = foot_of_climb(segment, @climb, layout, elevation)
  @climb = Slope { foot_mm, reached_mm: segment.end_mm }

  lost_ml = min(leg.loss_ml(leg.end_ms), @volume_ml)
  @unshed = leg.unshed_at_end()
  @resize(@volume_ml - lost_ml, layout)
  Spill { foot_mm, leg, volume_ml: lost_ml }
}

// Takes in every pool from `from_mm` to the front, which each of them pushes further on.
internal fn Slug.scoop(edit self, from_mm: Int, layout: Layout, edit pools: Pools) {
  proved require @fills_bore(layout)
  proved require @volume_ml + pools.total_ml() <= layout.capacity_ml()
  claim never panics
  claim @volume_ml + pools.total_ml() == old @volume_ml + (old pools).total_ml()
  claim @fills_bore(layout) and @front_mm >= old @front_mm
  claim pools.is_dry(from_mm, @front_mm) and pools.only_lost_within(old pools, from_mm, @front_mm)
  claim @volume_ml == old @volume_ml + (old pools).ml_within(from_mm, @front_mm)
  claim @volume_ml > old @volume_ml or pools.list == (old pools).list

  while pools.take_first(from_mm, @front_mm) is some(volume_ml) {
    decreases pools.total_ml()
    invariant @volume_ml + pools.total_ml() == old @volume_ml + (old pools).total_ml()

    @resize(@volume_ml + volume_ml, layout)
  }
}

// Takes in what slugs ahead have shed by this time, from `from_mm` to the front, and any pools that
// this pushes the front to.
inline fn Slug.soak_up(
  edit self,
  from_mm: Int,
  time_ms: Milliseconds,
  layout: Layout,
  edit pools: Pools,
  edit runoff: Runoff,
) {
  proved require @fills_bore(layout) and pools.is_dry(from_mm, @front_mm)
  proved require @with_ml(pools, runoff) <= layout.capacity_ml()
  claim never panics
  claim @with_ml(pools, runoff) == (old self).with_ml(old pools, old runoff)
  claim @fills_bore(layout) and @front_mm >= old @front_mm and @volume_ml >= old @volume_ml
  claim pools.is_dry(from_mm, @front_mm) and pools.only_lost_within(old pools, from_mm, @front_mm)
  claim runoff.total_ml() <= (old runoff).total_ml() and runoff.has_feet_of(old runoff)

  while not runoff.spills.is_empty() {
    decreases runoff.total_ml()
    invariant @with_ml(pools, runoff) == (old self).with_ml(old pools, old runoff)

    gain_ml = runoff.take_ready(from_mm, @front_mm, time_ms)
    if gain_ml == 0 { return }
    @resize(@volume_ml + gain_ml, layout)
    @scoop(from_mm, layout, edit pools)
  }
}

fn Slug.resize(edit self, volume_ml: Int, layout: Layout) {
  require volume_ml >= 0
  proved require volume_ml <= layout.capacity_ml()
  claim never panics

  @volume_ml = volume_ml
  @front_mm = @tail_mm + layout.length_of(volume_ml)
}

// All of the liquid that this slug can trade.
internal spec fn Slug.with_ml(self, pools: Pools, runoff: Runoff) -> Int {
  @volume_ml + pools.total_ml() + runoff.total_ml()
}

internal spec fn Slug.has_ended(self, layout: Layout) -> Bool {
  @front_mm >= layout.length_mm or @volume_ml == 0
}

// A slug never goes backward, and never outruns the gas. One that has drained has no place left.
internal spec fn Slug.could_come_from(self, earlier: Slug, gas: Int, time_ms: Int) -> Bool {
  gone = (@tail_mm - earlier.tail_mm) * billion + @creep - earlier.creep
  gone >= 0 and (@volume_ml == 0 or gone <= gas * million * time_ms)
}

// It's the same slug in the same place, and has lost nothing.
internal spec fn Slug.has_grown_from(self, earlier: Slug) -> Bool {
  @tail_mm == earlier.tail_mm
    and @front_mm >= earlier.front_mm
    and @volume_ml >= earlier.volume_ml
    and @climb == earlier.climb
}

// It's that slug with its unshed fraction, but otherwise just as if it had entered at this place.
internal spec fn Slug.is_put_at(self, tail_mm: Int, earlier: Slug) -> Bool {
  @id == earlier.id
    and @volume_ml == earlier.volume_ml
    and @tail_mm == tail_mm
    and @front_mm - @tail_mm == earlier.front_mm - earlier.tail_mm
    and @unshed == earlier.unshed
    and @creep == 0
    and @climb is none
}

internal spec fn Slug.is_clear_of(self, other: Slug) -> Bool {
  @front_mm < other.tail_mm or other.front_mm < @tail_mm
}

// What it remembers of its latest climb is true of this terrain.
internal spec fn Slug.suits(
  self,
  layout: Layout,
  elevation: readonly fn(Int) -> Elevation,
) -> Bool {
  is_true_climb(@climb, layout, elevation)
}

// It remembers no climb that none of these slugs did.
internal spec fn Slug.learned_from(self, others: [Slug]) -> Bool {
  @climb is none or others.any(other => other.climb == @climb)
}

// The pipe between its tail and its front has room for its liquid, and wouldn't if that were a
// millimetre shorter.
internal spec fn Slug.fills_bore(self, layout: Layout) -> Bool {
  length_mm = @front_mm - @tail_mm
  (length_mm - 1) * layout.area_mm2() < @volume_ml * 1000 <= length_mm * layout.area_mm2()
}

// What it has left behind since `earlier`, with what it has added to its unshed fraction, is
// exactly this share, in billionths of a millilitre. It may be less if that was the last of the
// slug.
spec fn Slug.has_left(self, left_ml: Int, earlier: Slug, share: Int) -> Bool {
  counted = left_ml * billion + @unshed - earlier.unshed
  left_ml >= 0 and counted <= share and (@volume_ml == 0 or counted == share)
}

internal spec fn all_fill_bore(slugs: [Slug], layout: Layout) -> Bool {
  every slug in slugs { slug.fills_bore(layout) }
}

internal spec fn total_ml(slugs: [Slug]) -> Int { slugs.sum(slug => slug.volume_ml) }

internal spec fn times_listed(slugs: [Slug], id: SlugId) -> Int {
  slugs.count(slug => slug.id == id)
}

// The volume of the slug that has this id, or 0 if none has.
internal spec fn listed_ml(slugs: [Slug], id: SlugId) -> Int {
  slugs.sum(slug => if slug.id == id { slug.volume_ml } else { 0 })
}

internal spec fn are_distinct(slugs: [Slug]) -> Bool {
  every id: SlugId { times_listed(slugs, id) <= 1 }
}

internal proof fn unlisted_is_empty(slugs: [Slug], id: SlugId) {
  about listed_ml
  claim if times_listed(slugs, id) == 0 { listed_ml(slugs, id) == 0 }
}

// The slugs are listed from the inlet on, and each ends before any later one begins.
internal spec fn are_apart(slugs: [Slug]) -> Bool {
  every ahead in 0..slugs.size {
    every behind in 0..ahead { slugs[behind].front_mm < slugs[ahead].tail_mm }
  }
}
