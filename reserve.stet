// The liquid that a climb holds up, which a pool at its foot has to have in reserve.

part proofs/reserve

import ./layout { Layout, most_share_per_mm }
import ./pools { Pool }
import ./terrain { ask_elevation, holdup_at, rise_at, segment_from }
import ./units { Elevation, GasVelocity, Holdup, Inclination, billion }

// An unbroken run of climbing segments, and the reserve of a pool at its foot.
pub data SurveyedClimb { foot_mm: Int, top_mm: Int, reserve_ml: Int }

// Lists every climb, from the inlet on.
internal fn survey(
  layout: Layout,
  gas: GasVelocity,
  elevation: readonly fn(Int) -> Elevation,
  holdup: readonly fn(Int, GasVelocity, Inclination) -> Holdup,
) -> List<SurveyedClimb> {
  claim are_in_order(result, layout)
  claim every climb in result { climb.is_true(layout, gas, elevation, holdup) }
  claim miss_nothing(result, layout.length_mm, layout, elevation)

  var climbs = List<SurveyedClimb>(), at_mm = 0
  while at_mm < layout.length_mm {
    decreases layout.length_mm - at_mm
    invariant 0 <= at_mm <= layout.length_mm + layout.segment_mm
    invariant at_mm >= layout.length_mm or at_mm % layout.segment_mm == 0
    invariant are_in_order(climbs, layout) and climbs.all(climb => climb.top_mm < at_mm)
    invariant rise_at(layout, at_mm - 1, elevation) <= 0
    invariant every climb in climbs { climb.is_true(layout, gas, elevation, holdup) }
    invariant miss_nothing(climbs, at_mm, layout, elevation)

    climb = climb_from(layout, at_mm, Int.max_value(), gas, elevation, holdup)
    if climb.top_mm > at_mm { climbs.push(climb) }

    // The segment that begins at the top is already known not to climb.
    at_mm = climb.top_mm + layout.segment_mm
  }

  climbs
}

// Returns whether a pool that holds the plug also holds its reserve.
internal fn is_full(
  pool: Pool,
  plug_ml: Int,
  layout: Layout,
  gas: GasVelocity,
  elevation: readonly fn(Int) -> Elevation,
  holdup: readonly fn(Int, GasVelocity, Inclination) -> Holdup,
) -> Bool {
  require 0 <= pool.at_mm < layout.length_mm and pool.volume_ml >= plug_ml >= 1
  claim result
    == (pool.volume_ml >= reserve_at(layout, pool.at_mm, gas, elevation, holdup) + plug_ml)

  // A plug has no upper limit, so adding it to the reserve could overflow.
  spare_ml = pool.volume_ml - plug_ml
  start_mm = pool.at_mm - pool.at_mm % layout.segment_mm
  climb_from(layout, start_mm, spare_ml, gas, elevation, holdup).reserve_ml <= spare_ml
}

// Follows the pipe from the start of a segment, for as long as it climbs. If that segment doesn't
// climb, the top is at the foot. It stops short of the top once the reserve is over `most_ml`.
fn climb_from(
  layout: Layout,
  foot_mm: Int,
  most_ml: Int,
  gas: GasVelocity,
  elevation: readonly fn(Int) -> Elevation,
  holdup: readonly fn(Int, GasVelocity, Inclination) -> Holdup,
) -> SurveyedClimb {
  require 0 <= foot_mm < layout.length_mm and foot_mm % layout.segment_mm == 0
  claim result.foot_mm == foot_mm <= result.top_mm <= layout.length_mm
  claim result.reserve_ml <= reserve_at(layout, foot_mm, gas, elevation, holdup)
  claim every at_mm in foot_mm..result.top_mm { rise_at(layout, at_mm, elevation) > 0 }
  claim if result.reserve_ml <= most_ml {
    result.reserve_ml == reserve_at(layout, foot_mm, gas, elevation, holdup)
      and rise_at(layout, result.top_mm, elevation) <= 0
  }

  claim result.top_mm == layout.length_mm or result.top_mm % layout.segment_mm == 0

  // This is in billionths of a millilitre, so that only the sum is rounded.
  var reserve: i128 = 0, height: Elevation = ask_elevation(foot_mm, layout, elevation)
  spec first = foot_mm / layout.segment_mm
  spec var next = first
  for start_mm in foot_mm..layout.length_mm by layout.segment_mm {
    // This is why the reserve can't overflow.
    invariant 0 <= reserve <= most_share_per_mm * start_mm
    invariant height == elevation(start_mm)
    invariant first <= next and start_mm == next * layout.segment_mm
    invariant reserve == shares(layout, first, next, gas, elevation, holdup)

    if reserve >= (i128(most_ml) + 1) * billion {
      proof shares_only_grow(layout, first, next, gas, elevation, holdup)
      return SurveyedClimb { foot_mm, top_mm: start_mm, reserve_ml: Int(reserve / billion) }
    }

    proof next_share(layout, first, next, gas, elevation, holdup)
    held = share_from(layout, start_mm, edit height, gas, elevation, holdup)
      else return SurveyedClimb { foot_mm, top_mm: start_mm, reserve_ml: Int(reserve / billion) }

    reserve += held
    spec next += 1
  }

  SurveyedClimb { foot_mm, top_mm: layout.length_mm, reserve_ml: Int(reserve / billion) }
}

// Returns the billionths of a millilitre that the segment which starts here holds up, or none if it
// doesn't climb. It moves the height on from the segment's start to its end.
fn share_from(
  layout: Layout,
  start_mm: Int,
  edit height: Elevation,
  gas: GasVelocity,
  elevation: readonly fn(Int) -> Elevation,
  holdup: readonly fn(Int, GasVelocity, Inclination) -> Holdup,
) -> i128? {
  proved require 0 <= start_mm < layout.length_mm and start_mm % layout.segment_mm == 0
  claim if result is some(held) { 0 <= held <= most_share_per_mm * layout.segment_mm }
  claim height == elevation(min(start_mm + layout.segment_mm, layout.length_mm))
  claim if old height == elevation(start_mm) {
    (result is none) == (rise_at(layout, start_mm, elevation) <= 0)
  }

  claim if result is some(held) and old height == elevation(start_mm) {
    held == exact_share(layout, start_mm, gas, elevation, holdup)
      and every at_mm in start_mm..min(start_mm + layout.segment_mm, layout.length_mm) {
        rise_at(layout, at_mm, elevation) > 0
      }
  }

  segment = segment_from(layout, start_mm, edit height, elevation)
  if not segment.is_climb() { return none }
  layout.share_of(segment.end_mm - segment.start_mm, segment.ask_holdup(gas, layout, holdup))
}

// The reserve of a pool at this position. Segments are numbered from 0 at the inlet.
internal spec fn reserve_at(
  layout: Layout,
  at_mm: Int,
  gas: GasVelocity,
  elevation: readonly fn(Int) -> Elevation,
  holdup: readonly fn(Int, GasVelocity, Inclination) -> Holdup,
) -> Int {
  shares(layout, at_mm / layout.segment_mm, segment_count(layout), gas, elevation, holdup) / billion
}

// What the segments before `end` add to the reserve of a pool that lies in segment `first`, in
// billionths of a millilitre.
spec fn shares(
  layout: Layout,
  first: Int,
  end: Int,
  gas: GasVelocity,
  elevation: readonly fn(Int) -> Elevation,
  holdup: readonly fn(Int, GasVelocity, Inclination) -> Holdup,
) -> Int {
  opaque

  claim result >= 0 and (first < end or result == 0)

  range_list(first, end).sum(number => share(layout, first, number, gas, elevation, holdup))
}

// A segment only counts if it climbs, and so does each before it from `first` on.
spec fn share(
  layout: Layout,
  first: Int,
  number: Int,
  gas: GasVelocity,
  elevation: readonly fn(Int) -> Elevation,
  holdup: readonly fn(Int, GasVelocity, Inclination) -> Holdup,
) -> Int {
  opaque

  claim result >= 0

  if not all_climb(layout, first, number + 1, elevation) { return 0 }
  exact_share(layout, number * layout.segment_mm, gas, elevation, holdup)
}

spec fn exact_share(
  layout: Layout,
  start_mm: Int,
  gas: GasVelocity,
  elevation: readonly fn(Int) -> Elevation,
  holdup: readonly fn(Int, GasVelocity, Inclination) -> Holdup,
) -> Int {
  end_mm = min(start_mm + layout.segment_mm, layout.length_mm)
  layout.area_mm2() * (end_mm - start_mm) * holdup_at(layout, start_mm, gas, elevation, holdup)
}

spec fn all_climb(
  layout: Layout,
  first: Int,
  end: Int,
  elevation: readonly fn(Int) -> Elevation,
) -> Bool {
  every number in first..end { rise_at(layout, number * layout.segment_mm, elevation) > 0 }
}

spec fn segment_count(layout: Layout) -> Int { layout.length_mm.ceil_div(layout.segment_mm) }

// The pipe climbs all the way from the foot to the top, but not just before or after.
internal spec fn SurveyedClimb.is_true(
  self,
  layout: Layout,
  gas: GasVelocity,
  elevation: readonly fn(Int) -> Elevation,
  holdup: readonly fn(Int, GasVelocity, Inclination) -> Holdup,
) -> Bool {
  (every at_mm in @foot_mm..@top_mm { rise_at(layout, at_mm, elevation) > 0 })
    and rise_at(layout, @foot_mm - 1, elevation) <= 0
    and rise_at(layout, @top_mm, elevation) <= 0
    and @reserve_ml == reserve_at(layout, @foot_mm, gas, elevation, holdup)
}

// The climbs are inside the pipe, and listed from the inlet on with a gap between each two.
internal spec fn are_in_order(climbs: [SurveyedClimb], layout: Layout) -> Bool {
  every later, climb in climbs {
    0 <= climb.foot_mm < climb.top_mm <= layout.length_mm
      and every earlier in 0..later { climbs[earlier].top_mm < climb.foot_mm }
  }
}

// Wherever the pipe climbs before `end_mm`, that's in one of these.
internal spec fn miss_nothing(
  climbs: [SurveyedClimb],
  end_mm: Int,
  layout: Layout,
  elevation: readonly fn(Int) -> Elevation,
) -> Bool {
  every at_mm in 0..end_mm {
    rise_at(layout, at_mm, elevation) <= 0
      or climbs.any(climb => climb.foot_mm <= at_mm < climb.top_mm)
  }
}
