// Where loose liquid comes to rest, and the slopes that it has run down on its way there.
//
// These are remembered for as long as the pipe lasts, even if a later step has another terrain. So
// they're only for loose liquid, and `Slug.climb` says why a slug mustn't use them.

part proofs/known_slopes

import sorted { SortedMap }
import ./layout { Layout }
import ./terrain {
  Climb, Descent, Segment, climbs_from, foot_of_descent, falls_to, foot_of_climb, is_low_place,
  is_true_climb, is_true_descent, rise_at, segment_at,
}
import ./units { Elevation, furthest_mm }

// The slopes that loose liquid has run down, by their feet. They save walking those again.
internal type KnownSlopes {
  climbs: SortedMap<Int, Climb> = SortedMap.new(),
  descents: SortedMap<Int, Descent> = SortedMap.new(),
  // The latest of each, which is most often the next inflow's too.
  climb: Climb? = none,
  descent: Descent? = none,
}
  claim has_feet_in_pipe(@climbs) and has_feet_in_pipe(@descents)
  claim every entry in @descents.entries() { entry.value.foot_mm == entry.key }

internal fn KnownSlopes.new() -> KnownSlopes { KnownSlopes {} }

// Returns where loose liquid at this position comes to rest, which is always a segment's start. It
// runs back down a climb or on down a descent, and stops at a dip, on the level or at the pipe's
// end.
internal fn resting_place(
  layout: Layout,
  at_mm: Int,
  edit known: KnownSlopes,
  elevation: readonly fn(Int) -> Elevation,
) -> Int {
  require 0 <= at_mm < layout.length_mm
  claim if (old known).are_inside(layout) {
    known.are_inside(layout) and 0 <= result < layout.length_mm
  }

  claim if (old known).are_true(layout, elevation) {
    known.are_true(layout, elevation) and is_low_place(layout, result, elevation)
  }

  // Liquid never runs uphill, nor along the level.
  claim if (old known).are_true(layout, elevation) {
    if rise_at(layout, at_mm, elevation) > 0 {
      result <= at_mm and climbs_from(layout, result, at_mm + 1, elevation)
    } else {
      result > at_mm - layout.segment_mm and falls_to(layout, at_mm, result, elevation)
    }
  }

  if known.descent is some(descent) and descent.from_mm <= at_mm < descent.foot_mm {
    return descent.foot_mm
  }

  if known.climb is some(climb) and climb.foot_mm <= at_mm < climb.reached_mm {
    return climb.foot_mm
  }

  segment = segment_at(layout, at_mm, elevation)
  if segment.is_climb() { return known.run_back(segment, layout, elevation) }
  if segment.rise_mm < 0 { return known.run_on(segment, layout, elevation) }
  segment.start_mm
}

// Returns the foot of the climb that has this segment, and remembers the way there.
fn KnownSlopes.run_back(
  edit self,
  segment: Segment,
  layout: Layout,
  elevation: readonly fn(Int) -> Elevation,
) -> Int {
  proved require 0 <= segment.start_mm < layout.length_mm
  claim if (old self).are_inside(layout) { @are_inside(layout) and 0 <= result <= segment.start_mm }
  claim if (old self).are_true(layout, elevation)
      and segment.is_true(layout, elevation)
      and segment.rise_mm > 0 {
    @are_true(layout, elevation) and climbs_from(layout, result, segment.end_mm, elevation)
  }

  below = @climb_before(segment.start_mm)
  foot_mm = foot_of_climb(segment, below, layout, elevation)
  var climb = Climb { foot_mm, reached_mm: segment.end_mm }
  if below is some(known) and known.foot_mm == foot_mm and known.reached_mm >= segment.end_mm {
    climb = known
  } else {
    proof slopes_are_few(@climbs)
    _ = @climbs.put(foot_mm, climb)
  }

  @climb = climb
  foot_mm
}

// Returns the foot of the descent that has this segment, and remembers the way there.
fn KnownSlopes.run_on(
  edit self,
  segment: Segment,
  layout: Layout,
  elevation: readonly fn(Int) -> Elevation,
) -> Int {
  proved require 0 <= segment.start_mm < segment.end_mm <= layout.length_mm
  claim if (old self).are_inside(layout) { @are_inside(layout) and 0 <= result < layout.length_mm }
  claim if (old self).are_true(layout, elevation)
      and segment.is_true(layout, elevation)
      and segment.rise_mm < 0 {
    @are_true(layout, elevation)
      and result >= segment.start_mm
      and falls_to(layout, segment.start_mm, result, elevation)
  }

  below = @descent_after(segment.start_mm)
  foot_mm = foot_of_descent(segment, below, layout, elevation)
  var descent = Descent { from_mm: segment.start_mm, foot_mm }
  if below is some(known) and known.foot_mm == foot_mm and known.from_mm <= segment.start_mm {
    descent = known
  } else {
    proof slopes_are_few(@descents)
    _ = @descents.put(foot_mm, descent)
  }

  @descent = descent
  foot_mm
}

// Returns the last known climb whose foot is at this place or before it.
fn KnownSlopes.climb_before(self, at_mm: Int) -> Climb? {
  claim if result is some(climb) { @climbs.entries().any(entry => entry.value == climb) }

  var earlier = @climbs.iter().at_most(at_mm).descending()
  earlier.next()?.value
}

// Returns the first known descent whose foot is at this place or after it.
fn KnownSlopes.descent_after(self, at_mm: Int) -> Descent? {
  claim if result is some(descent) { @descents.entries().any(entry => entry.value == descent) }

  var later = @descents.iter().at_least(at_mm)
  later.next()?.value
}

spec fn is_inside(known: Descent?, layout: Layout) -> Bool {
  if known is some(descent) { descent.foot_mm < layout.length_mm }
}

internal spec fn KnownSlopes.are_inside(self, layout: Layout) -> Bool {
  (if @climb is some(climb) { climb.foot_mm >= 0 })
    and is_inside(@descent, layout)
    and every entry in @descents.entries() { is_inside(entry.value, layout) }
}

internal spec fn KnownSlopes.are_true(
  self,
  layout: Layout,
  elevation: readonly fn(Int) -> Elevation,
) -> Bool {
  is_true_climb(@climb, layout, elevation)
    and is_true_descent(@descent, layout, elevation)
    and (every entry in @climbs.entries() { is_true_climb(entry.value, layout, elevation) })
    and every entry in @descents.entries() { is_true_descent(entry.value, layout, elevation) }
}
