// Where loose liquid comes to rest, and the slopes that it has run down on its way there.
//
// These are remembered for as long as the pipe lasts, even if a later step has another terrain. So
// they're only for loose liquid, and `Slug.climb` says why a slug mustn't use them.

part proofs/known_slopes

import sorted { SortedMap }
import ./layout { Layout }
import ./terrain {
  Segment, Slope, climbs_from, foot_of_descent, falls_to, foot_of_climb, is_low_place,
  is_true_climb, is_true_descent, rise_at, segment_at,
}
import ./units { Elevation, furthest_mm }

// These save walking a slope again. Two that meet in a dip have the same foot, so each kind is kept
// by itself.
internal type KnownSlopes { climbs: Slopes = Slopes {}, descents: Slopes = Slopes {} }

type Slopes {
  by_foot: SortedMap<Int, Slope> = SortedMap.new(),
  // The one that the latest liquid ran down, which is most often the next inflow's too.
  latest: Slope? = none,
}
  claim has_feet_in_pipe(@by_foot)
  claim every entry in @by_foot.entries() { entry.value.foot_mm == entry.key }

internal fn KnownSlopes.new() -> KnownSlopes { KnownSlopes {} }

// Returns where loose liquid at this position comes to rest, which is always a segment's start. It
// runs back down a climb or on down a descent, and stops at a dip, on the level or at the pipe's
// end.
internal fn resting_place(
  layout: Layout,
  at_mm: Int,
  edit known: KnownSlopes,
  elevation: readonly fn(Int) -> Elevation,
) -> Int {
  require 0 <= at_mm < layout.length_mm
  claim if (old known).are_inside(layout) {
    known.are_inside(layout) and 0 <= result < layout.length_mm
  }

  claim if (old known).are_true(layout, elevation) {
    known.are_true(layout, elevation) and is_low_place(layout, result, elevation)
  }

  // Liquid never runs uphill, nor along the level.
  claim if (old known).are_true(layout, elevation) {
    if rise_at(layout, at_mm, elevation) > 0 {
      result <= at_mm and climbs_from(layout, result, at_mm + 1, elevation)
    } else {
      result > at_mm - layout.segment_mm and falls_to(layout, at_mm, result, elevation)
    }
  }

  if known.descents.latest is some(descent) and descent.reached_mm <= at_mm < descent.foot_mm {
    return descent.foot_mm
  }

  if known.climbs.latest is some(climb) and climb.foot_mm <= at_mm < climb.reached_mm {
    return climb.foot_mm
  }

  segment = segment_at(layout, at_mm, elevation)
  if segment.rise_mm == 0 { segment.start_mm } else { known.run_down(segment, layout, elevation) }
}

// Returns the foot of the slope that has this segment, and remembers the way there. It's inlined
// since the call would add about 4% to a step that only lets in scattered condensate.
inline fn KnownSlopes.run_down(
  edit self,
  segment: Segment,
  layout: Layout,
  elevation: readonly fn(Int) -> Elevation,
) -> Int {
  proved require 0 <= segment.start_mm < segment.end_mm <= layout.length_mm and segment.rise_mm != 0
  claim if (old self).are_inside(layout) { @are_inside(layout) and 0 <= result < layout.length_mm }
  claim if segment.rise_mm > 0 { result <= segment.start_mm }
  claim if (old self).are_true(layout, elevation) and segment.is_true(layout, elevation) {
    @are_true(layout, elevation)
      and if segment.rise_mm > 0 {
        climbs_from(layout, result, segment.end_mm, elevation)
      } else {
        result >= segment.start_mm and falls_to(layout, segment.start_mm, result, elevation)
      }
  }

  if segment.is_climb() {
    below = @climbs.last_up_to(segment.start_mm)
    foot_mm = foot_of_climb(segment, below, layout, elevation)
    @climbs.remember(Slope { foot_mm, reached_mm: segment.end_mm }, below)
    foot_mm
  } else {
    below = @descents.first_from(segment.start_mm)
    foot_mm = foot_of_descent(segment, below, layout, elevation)
    @descents.remember(Slope { foot_mm, reached_mm: segment.start_mm }, below)
    foot_mm
  }
}

// Remembers a slope that has just been found, unless it's only part of the known one `below`. It's
// inlined since the call would add about 3% to scattered condensate, with several sets of lookups.
inline fn Slopes.remember(edit self, found: Slope, below: Slope?) {
  proved require 0 <= found.foot_mm < furthest_mm
  claim @latest == found or (@latest == below and below is not none)
  claim every entry in @by_foot.entries() {
    entry.value == found or (old @by_foot).entries().has(entry)
  }

  if below is some(known) and found.is_part_of(known) {
    @latest = known
  } else {
    proof slopes_are_few(@by_foot)
    _ = @by_foot.put(found.foot_mm, found)
    @latest = found
  }
}

// Returns the last slope whose foot is at this place or before it.
fn Slopes.last_up_to(self, at_mm: Int) -> Slope? {
  claim if result is some(slope) { @by_foot.entries().any(entry => entry.value == slope) }

  var earlier = @by_foot.iter().at_most(at_mm).descending()
  earlier.next()?.value
}

// Returns the first slope whose foot is at this place or after it.
fn Slopes.first_from(self, at_mm: Int) -> Slope? {
  claim if result is some(slope) { @by_foot.entries().any(entry => entry.value == slope) }

  var later = @by_foot.iter().at_least(at_mm)
  later.next()?.value
}

spec fn is_inside(known: Slope?, layout: Layout) -> Bool {
  if known is some(descent) { descent.foot_mm < layout.length_mm }
}

internal spec fn KnownSlopes.are_inside(self, layout: Layout) -> Bool {
  (if @climbs.latest is some(climb) { climb.foot_mm >= 0 })
    and is_inside(@descents.latest, layout)
    and every entry in @descents.by_foot.entries() { is_inside(entry.value, layout) }
}

internal spec fn KnownSlopes.are_true(
  self,
  layout: Layout,
  elevation: readonly fn(Int) -> Elevation,
) -> Bool {
  is_true_climb(@climbs.latest, layout, elevation)
    and is_true_descent(@descents.latest, layout, elevation)
    and (every entry in @climbs.by_foot.entries() { is_true_climb(entry.value, layout, elevation) })
    and every entry in @descents.by_foot.entries() {
      is_true_descent(entry.value, layout, elevation)
    }
}
