// One slug: a body of liquid that fills the bore from its tail to its front.

import ./events { SlugId }
import ./layout { Layout }
import ./pools { Pools }
import ./terrain {
  Climb, Segment, foot_of, holdup_at, is_low_place, is_true_climb, never_climbs, rise_at,
  segment_at,
}
import ./units {
  Billionths, Elevation, GasVelocity, Holdup, Inclination, Milliseconds, billion, million,
}

// These limits show that nothing overflows. A leg is at most the longest segment and a millisecond
// of the fastest gas, and it starts inside the longest pipe.
const longest_leg_mm = 10_000_000 + 1000
const furthest_tail_mm = 10_000_000_000 + longest_leg_mm

// Positions are measured from the inlet, so the tail has the smaller one.
pub type Slug {
  pub readonly id: SlugId,
  pub readonly tail_mm: Int,
  pub readonly front_mm: Int,
  pub readonly volume_ml: Int,
  // Travel that hasn't made a whole millimetre yet. Without it, short steps would lose distance.
  creep: Billionths = 0,
  // Loss that hasn't made a whole millilitre yet. Without it, short segments would take too little.
  film: Billionths = 0,
  // The latest climb that the tail was on. It saves searching for the foot again at every step.
  climb: Climb? = none,
}
  claim 0 <= @tail_mm <= @front_mm and @volume_ml >= 0
  claim (@tail_mm == @front_mm) == (@volume_ml == 0)
  claim @tail_mm <= furthest_tail_mm
  claim if @climb is some(climb) { 0 <= climb.foot_mm <= @tail_mm }

internal fn Slug.new(id: SlugId, tail_mm: Int, volume_ml: Int, layout: Layout) -> Slug {
  require tail_mm >= 0 and volume_ml >= 0
  proved require tail_mm < layout.length_mm and volume_ml <= layout.capacity_ml()
  claim never panics
  claim result.fills_bore(layout)

  Slug { id, tail_mm, front_mm: tail_mm + layout.length_of(volume_ml), volume_ml }
}

// Returns the slug that this one and the one ahead make together. It starts at this one's tail, so
// liquid that would have overlapped pushes the front on.
internal fn Slug.merged_into(self, ahead: Slug, layout: Layout) -> Slug {
  proved require @volume_ml + ahead.volume_ml <= layout.capacity_ml()
  claim never panics
  claim result.volume_ml == @volume_ml + ahead.volume_ml
  claim result.id == ahead.id and result.fills_bore(layout)

  var merged = Slug { ..self, id: ahead.id }
  merged.resize(@volume_ml + ahead.volume_ml, layout)
  merged
}

// Returns this slug with its tail at another place. Its creep and the climb that it remembers
// belong to the old one. It keeps its film, or a slug that's often corrected would lose too little.
internal fn Slug.put_at(self, tail_mm: Int, layout: Layout) -> Slug {
  proved require 0 <= tail_mm < layout.length_mm and @volume_ml <= layout.capacity_ml()
  claim result.fills_bore(layout)
  claim if @fills_bore(layout) { result.is_put_at(tail_mm, self) }

  Slug { ..Slug.new(@id, tail_mm, @volume_ml, layout), film: @film }
}

// Returns exactly where the tail is, in millimetres and billionths of one.
internal fn Slug.place(self) -> (Int, Int) { (@tail_mm, @creep) }

internal fn Slug.has_arrived(self, layout: Layout) -> Bool { @front_mm >= layout.length_mm }

internal fn Slug.has_drained(self) -> Bool { @volume_ml == 0 }

// Moves the slug for `duration_ms`, or until it has arrived or drained, and returns how long that
// took. On the way it scoops up the pools that it reaches, and loses liquid on climbs.
//
// It goes in legs, each of which ends on the millisecond in which something may change, so the
// result is that of moving it one millisecond at a time.
internal fn Slug.advance(
  edit self,
  duration_ms: Milliseconds,
  gas: GasVelocity,
  layout: Layout,
  edit pools: Pools,
  elevation: readonly fn(Int) -> Elevation,
  holdup: readonly fn(Int, GasVelocity, Inclination) -> Holdup,
) -> Int {
  proved require @fills_bore(layout) and @tail_mm < layout.length_mm
  proved require @volume_ml + pools.total_ml() <= layout.capacity_ml()
  claim @volume_ml + pools.total_ml() == old @volume_ml + (old pools).total_ml()
  claim @id == old @id and @fills_bore(layout)
  claim if (old pools).lie_before(layout.length_mm) { pools.lie_before(layout.length_mm) }
  claim 0 <= result <= duration_ms
  claim result == duration_ms or @has_ended(layout)
  claim @could_come_from(old self, gas, result)

  // It leaves no pool untouched beneath it. Away from climbs it loses nothing, and grows by exactly
  // the pools that lay between where its tail was and where its front is.
  claim @volume_ml == 0 or pools.is_dry(@tail_mm, @front_mm)
  claim if never_climbs(layout, old @tail_mm, @tail_mm, elevation) {
    @volume_ml == old @volume_ml + (old pools).ml_within(old @tail_mm, @front_mm)
  }

  claim if (old self).suits(layout, elevation) and lie_low(old pools, layout, elevation) {
    @suits(layout, elevation) and lie_low(pools, layout, elevation)
  }

  @scoop(@tail_mm, layout, edit pools)

  var left_ms = duration_ms
  while left_ms > 0 and not @has_arrived(layout) and not @has_drained() {
    invariant @volume_ml + pools.total_ml() == old @volume_ml + (old pools).total_ml()
    invariant @fills_bore(layout) and @could_come_from(old self, gas, duration_ms - left_ms)
    invariant @volume_ml == 0 or pools.is_dry(@tail_mm, @front_mm)
    invariant if never_climbs(layout, old @tail_mm, @tail_mm, elevation) {
      pools.is_dry(old @tail_mm, @front_mm)
        and pools.only_lost_within(old pools, old @tail_mm, @front_mm)
    }

    invariant if (old self).suits(layout, elevation) and lie_low(old pools, layout, elevation) {
      @suits(layout, elevation) and lie_low(pools, layout, elevation)
    }

    left_ms -= @run_leg(left_ms, gas, layout, edit pools, elevation, holdup)
  }

  duration_ms - left_ms
}

// Moves the slug until its tail leaves its segment, its front could have reached a pool or the
// outlet, it has drained, or `most_ms` have passed. Returns how long that took.
fn Slug.run_leg(
  edit self,
  most_ms: Int,
  gas: GasVelocity,
  layout: Layout,
  edit pools: Pools,
  elevation: readonly fn(Int) -> Elevation,
  holdup: readonly fn(Int, GasVelocity, Inclination) -> Holdup,
) -> Int {
  proved require most_ms > 0 and @fills_bore(layout) and not @has_ended(layout)
  proved require pools.is_dry(@tail_mm, @front_mm)
  proved require @volume_ml + pools.total_ml() <= layout.capacity_ml()
  claim @volume_ml + pools.total_ml() == old @volume_ml + (old pools).total_ml()
  claim @id == old @id and @fills_bore(layout)
  claim if (old pools).lie_before(layout.length_mm) { pools.lie_before(layout.length_mm) }
  claim 0 < result <= most_ms and @could_come_from(old self, gas, result)
  claim @volume_ml == 0 or pools.is_dry(@tail_mm, @front_mm)
  claim if rise_at(layout, old @tail_mm, elevation) <= 0 {
    @front_mm >= old @front_mm
      and pools.is_dry(old @tail_mm, @front_mm)
      and pools.only_lost_within(old pools, old @tail_mm, @front_mm)
  }

  // On a climb, it leaves behind the holdup's share of the pipe that its tail went through, or all
  // that it has. That's all it loses, and all it gains is the pools that it has reached.
  claim if rise_at(layout, old @tail_mm, elevation) > 0 {
    left_ml = pools.ml_within(0, old @tail_mm) - (old pools).ml_within(0, old @tail_mm)
    held = holdup_at(layout, old @tail_mm, gas, elevation, holdup)
    reached_ml = (old pools).ml_within(old @tail_mm + 1, @front_mm)
    @has_left(left_ml, old self, layout.area_mm2() * (@tail_mm - old @tail_mm) * held)
      and @volume_ml == old @volume_ml - left_ml + if @volume_ml == 0 { 0 } else { reached_ml }
  }

  claim if (old self).suits(layout, elevation) and lie_low(old pools, layout, elevation) {
    @suits(layout, elevation) and lie_low(pools, layout, elevation)
  }

  segment = segment_at(layout, @tail_mm, elevation)
  held_up = segment.ask_holdup(gas, layout, holdup)
  target_mm = pools.next_after(@front_mm) else layout.length_mm
  clear_mm = min(segment.end_mm - @tail_mm, target_mm - @front_mm)
  speed = speed_of(gas, held_up)
  start = self
  leg_ms = @travel(speed, clear_mm, most_ms)
  if segment.is_climb() {
    @shed(start.tail_mm, segment, held_up, layout, edit pools, elevation)
  }

  if @has_drained() {
    // That may have been before the leg's end.
    drained_mm = start.distance_to_drain(held_up, layout, proof_only(@tail_mm - start.tail_mm))
    return start.time_to_go(speed, drained_mm, leg_ms)
  }

  spec unscooped = pools

  // A pool where the tail started can only be what this slug has just left behind.
  if @front_mm >= target_mm { @scoop(start.tail_mm + 1, layout, edit pools) }

  // What it scooped lay ahead, so that doesn't hide what it shed.
  prove pools.ml_within(0, start.tail_mm) == unscooped.ml_within(0, start.tail_mm)

  // And what it shed lies behind it, so that doesn't add to what it could scoop.
  prove unscooped.ml_within(start.tail_mm + 1, @front_mm)
    == (old pools).ml_within(start.tail_mm + 1, @front_mm)
  leg_ms
}

// The gas only flows in the part of the bore that liquid leaves free, and then has to push a slug
// that fills all of it. The result is in billionths of a millimetre per millisecond.
fn speed_of(gas: GasVelocity, held_up: Holdup) -> Int { gas * (million - held_up) }

// Moves the slug until it has gone `distance_mm` or `most_ms` have passed, and returns the time.
fn Slug.travel(edit self, speed: Int, distance_mm: Int, most_ms: Int) -> Int {
  require speed >= 0 and distance_mm > 0 and most_ms >= 0
  proved require speed <= 1000 * billion
    and distance_mm <= 10_000_000
    and @front_mm < 10_000_000_000
  claim never panics
  claim @tail_mm - old @tail_mm < distance_mm + 1000

  time_ms = @time_to_go(speed, distance_mm, most_ms)
  travel = @creep + speed * time_ms
  @creep = travel % billion
  @tail_mm += travel / billion
  @front_mm += travel / billion
  time_ms
}

fn Slug.time_to_go(self, speed: Int, distance_mm: Int, most_ms: Int) -> Int {
  require speed >= 0 and distance_mm > 0 and most_ms >= 0
  proved require distance_mm <= longest_leg_mm
  claim never panics

  if speed == 0 {
    most_ms
  } else {
    min(most_ms, (distance_mm * billion - @creep).ceil_div(speed))
  }
}

// Takes in every pool from `from_mm` to the front, which each of them pushes further on.
internal fn Slug.scoop(edit self, from_mm: Int, layout: Layout, edit pools: Pools) {
  proved require @fills_bore(layout)
  proved require @volume_ml + pools.total_ml() <= layout.capacity_ml()
  claim never panics
  claim @volume_ml + pools.total_ml() == old @volume_ml + (old pools).total_ml()
  claim @fills_bore(layout) and @front_mm >= old @front_mm
  claim pools.is_dry(from_mm, @front_mm) and pools.only_lost_within(old pools, from_mm, @front_mm)
  claim @volume_ml == old @volume_ml + (old pools).ml_within(from_mm, @front_mm)
  claim @volume_ml > old @volume_ml or pools.list == (old pools).list

  while pools.take_first(from_mm, @front_mm) is some(volume_ml) {
    invariant @volume_ml + pools.total_ml() == old @volume_ml + (old pools).total_ml()

    @resize(@volume_ml + volume_ml, layout)
  }
}

// Leaves behind the holdup's share of the pipe that the tail has climbed since `from_mm`. That
// liquid runs back to the foot of the climb.
fn Slug.shed(
  edit self,
  from_mm: Int,
  segment: Segment,
  held_up: Holdup,
  layout: Layout,
  edit pools: Pools,
  elevation: readonly fn(Int) -> Elevation,
) {
  proved require segment.rise_mm > 0 and 0 <= segment.start_mm <= from_mm <= @tail_mm
  proved require if @climb is some(climb) { climb.foot_mm <= from_mm }
  proved require @tail_mm - segment.start_mm <= longest_leg_mm
    and segment.start_mm < layout.length_mm
  proved require @volume_ml + pools.total_ml() <= layout.capacity_ml()
  claim @volume_ml + pools.total_ml() == old @volume_ml + (old pools).total_ml()
  claim @fills_bore(layout) and @tail_mm == old @tail_mm
  claim @has_left(
    old @volume_ml - @volume_ml,
    old self,
    layout.area_mm2() * (@tail_mm - from_mm) * held_up,
  )
  claim @climb is some(climb)
    and climb.foot_mm <= from_mm
    and pools.only_gained(old pools, climb.foot_mm, old @volume_ml - @volume_ml)

  // The foot is that of this very climb, whether it was remembered or searched for.
  claim if (old self).suits(layout, elevation) and segment.is_true(layout, elevation) {
    @climb is some(climb) and climb.reached_mm == segment.end_mm and @suits(layout, elevation)
  }

  foot_mm = foot_of(segment, @climb, layout, elevation)
  @climb = Climb { foot_mm, reached_mm: segment.end_mm }

  film = layout.film_of(@tail_mm - from_mm, held_up) + @film
  lost_ml = min(Int(film / billion), @volume_ml)
  @film = Int(film % billion)
  @resize(@volume_ml - lost_ml, layout)
  pools.add(foot_mm, lost_ml)
}

// Returns how far the tail has to climb to leave all of the slug behind, which is at most
// `most_mm`.
fn Slug.distance_to_drain(self, held_up: Holdup, layout: Layout, most_mm: ProofOnly<Int>) -> Int {
  proved require @volume_ml > 0 and 0 <= most_mm <= longest_leg_mm
  proved require @volume_ml * billion <= layout.area_mm2() * most_mm * held_up + @film
  claim never panics
  claim 0 < result <= most_mm

  Int((i128(@volume_ml) * billion - @film - 1) / layout.film_of(1, held_up)) + 1
}

fn Slug.resize(edit self, volume_ml: Int, layout: Layout) {
  require volume_ml >= 0
  proved require volume_ml <= layout.capacity_ml()
  claim never panics

  @volume_ml = volume_ml
  @front_mm = @tail_mm + layout.length_of(volume_ml)
}

internal spec fn Slug.has_ended(self, layout: Layout) -> Bool {
  @front_mm >= layout.length_mm or @volume_ml == 0
}

// A slug never goes backward, and never outruns the gas. One that has drained has no place left.
internal spec fn Slug.could_come_from(self, earlier: Slug, gas: Int, time_ms: Int) -> Bool {
  gone = (@tail_mm - earlier.tail_mm) * billion + @creep - earlier.creep
  gone >= 0 and (@volume_ml == 0 or gone <= gas * million * time_ms)
}

// It's the same slug in the same place, and has lost nothing.
internal spec fn Slug.has_grown_from(self, earlier: Slug) -> Bool {
  @tail_mm == earlier.tail_mm
    and @front_mm >= earlier.front_mm
    and @volume_ml >= earlier.volume_ml
    and @climb == earlier.climb
}

// It's that slug with its film, but otherwise just as if it had entered at this place.
internal spec fn Slug.is_put_at(self, tail_mm: Int, earlier: Slug) -> Bool {
  @id == earlier.id
    and @volume_ml == earlier.volume_ml
    and @tail_mm == tail_mm
    and @front_mm - @tail_mm == earlier.front_mm - earlier.tail_mm
    and @film == earlier.film
    and @creep == 0
    and @climb is none
}

internal spec fn Slug.is_clear_of(self, other: Slug) -> Bool {
  @front_mm < other.tail_mm or other.front_mm < @tail_mm
}

// What it remembers of its latest climb is true of this terrain.
internal spec fn Slug.suits(
  self,
  layout: Layout,
  elevation: readonly fn(Int) -> Elevation,
) -> Bool {
  is_true_climb(@climb, layout, elevation)
}

internal spec fn lie_low(
  pools: Pools,
  layout: Layout,
  elevation: readonly fn(Int) -> Elevation,
) -> Bool {
  every pool in pools.list { is_low_place(layout, pool.at_mm, elevation) }
}

// It remembers no climb that none of these slugs did.
internal spec fn Slug.learned_from(self, others: [Slug]) -> Bool {
  @climb is none or others.any(other => other.climb == @climb)
}

// The pipe between its tail and its front has room for its liquid, and wouldn't if that were a
// millimetre shorter.
internal spec fn Slug.fills_bore(self, layout: Layout) -> Bool {
  length_mm = @front_mm - @tail_mm
  (length_mm - 1) * layout.area_mm2() < @volume_ml * 1000 <= length_mm * layout.area_mm2()
}

// What it has left behind since `earlier`, with what it has added to its film, is exactly this
// share, which is in billionths of a millilitre. It may be less if that was the last of the slug.
spec fn Slug.has_left(self, left_ml: Int, earlier: Slug, share: Int) -> Bool {
  counted = left_ml * billion + @film - earlier.film
  left_ml >= 0 and counted <= share and (@volume_ml == 0 or counted == share)
}

internal spec fn all_fill_bore(slugs: [Slug], layout: Layout) -> Bool {
  every slug in slugs { slug.fills_bore(layout) }
}

internal spec fn total_ml(slugs: [Slug]) -> Int { slugs.sum(slug => slug.volume_ml) }

internal spec fn times_listed(slugs: [Slug], id: SlugId) -> Int {
  slugs.count(slug => slug.id == id)
}

// The volume of the slug that has this id, or 0 if none has.
internal spec fn listed_ml(slugs: [Slug], id: SlugId) -> Int {
  slugs.sum(slug => if slug.id == id { slug.volume_ml } else { 0 })
}

internal spec fn are_distinct(slugs: [Slug]) -> Bool {
  every id: SlugId { times_listed(slugs, id) <= 1 }
}

internal proof fn unlisted_is_empty(slugs: [Slug], id: SlugId) {
  about listed_ml
  claim if times_listed(slugs, id) == 0 { listed_ml(slugs, id) == 0 }
}

// The slugs are listed from the inlet on, and each ends before any later one begins.
internal spec fn are_apart(slugs: [Slug]) -> Bool {
  every ahead in 0..slugs.size {
    every behind in 0..ahead { slugs[behind].front_mm < slugs[ahead].tail_mm }
  }
}
