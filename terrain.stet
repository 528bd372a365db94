// Reads the shape of the terrain from a caller's elevation lookup, one segment at a time, and
// follows a slope to its foot. Nothing is remembered here.
//
// The lookup is only asked about the ends of segments, so never about a place outside the pipe.

import ./layout { Layout }
import ./units { Elevation, GasVelocity, Holdup, Inclination, million }

// A stretch of pipe that's taken to be straight.
internal data Segment { start_mm: Int, end_mm: Int, rise_mm: Int }

// The pipe is known to rise all the way from the low place at `foot_mm` to `reached_mm`. That's
// toward the outlet on a climb, and toward the inlet on a descent.
internal data Slope { foot_mm: Int, reached_mm: Int }

internal fn Slope.is_part_of(self, other: Slope) -> Bool {
  @foot_mm == other.foot_mm
    and (@foot_mm <= @reached_mm <= other.reached_mm or other.reached_mm <= @reached_mm <= @foot_mm)
}

internal fn Segment.is_climb(self) -> Bool { @rise_mm > 0 }

internal fn Segment.middle_mm(self) -> Int { (@start_mm + @end_mm) / 2 }

internal fn Segment.inclination(self) -> Inclination { @rise_mm * million / (@end_mm - @start_mm) }

// Returns the segment that has this position. Only the pipe's last segment can be a short one.
internal fn segment_at(
  layout: Layout,
  at_mm: Int,
  elevation: readonly fn(Int) -> Elevation,
) -> Segment {
  require 0 <= at_mm < layout.length_mm
  claim 0 <= result.start_mm <= at_mm < result.end_mm <= layout.length_mm
  claim result.is_true(layout, elevation)

  start_mm = at_mm - at_mm % layout.segment_mm
  var height: Elevation = ask_elevation(start_mm, layout, elevation)
  segment_from(layout, start_mm, edit height, elevation)
}

// Returns the segment that starts here, at this height, and moves the height on to its end. A walk
// along the pipe then only asks about each end once.
internal fn segment_from(
  layout: Layout,
  start_mm: Int,
  edit height: Elevation,
  elevation: readonly fn(Int) -> Elevation,
) -> Segment {
  proved require 0 <= start_mm < layout.length_mm
  claim result.start_mm == start_mm
    and result.end_mm == min(start_mm + layout.segment_mm, layout.length_mm)
  claim result.rise_mm == height - old height
  claim height == elevation(result.end_mm)
  claim if start_mm % layout.segment_mm == 0 and old height == elevation(start_mm) {
    result.is_true(layout, elevation)
  }

  end_mm = min(start_mm + layout.segment_mm, layout.length_mm)
  start_height = height
  height = ask_elevation(end_mm, layout, elevation)
  Segment { start_mm, end_mm, rise_mm: height - start_height }
}

// A caller's tables may only cover the pipe, so every question goes through one of these two.
internal fn ask_elevation(
  at_mm: Int,
  layout: Layout,
  elevation: readonly fn(Int) -> Elevation,
) -> Elevation {
  proved require 0 <= at_mm <= layout.length_mm

  elevation(at_mm)
}

internal fn Segment.ask_holdup(
  self,
  gas: GasVelocity,
  layout: Layout,
  holdup: readonly fn(Int, GasVelocity, Inclination) -> Holdup,
) -> Holdup {
  proved require 0 <= @middle_mm() < layout.length_mm

  holdup(@middle_mm(), gas, @inclination())
}

// Returns the foot of the descent that has this segment. It looks no further on than one that's
// already known.
internal fn foot_of_descent(
  descent: Segment,
  known: Slope?,
  layout: Layout,
  elevation: readonly fn(Int) -> Elevation,
) -> Int {
  proved require 0 <= descent.start_mm < descent.end_mm <= layout.length_mm
  claim result >= 0 and (result < layout.length_mm or result == known?.foot_mm)
  claim if descent.is_true(layout, elevation)
      and descent.rise_mm < 0
      and is_true_descent(known, layout, elevation) {
    result >= descent.start_mm and falls_to(layout, descent.start_mm, result, elevation)
  }

  var segment = descent
  while segment.rise_mm < 0 and segment.end_mm < layout.length_mm {
    decreases layout.length_mm - segment.end_mm
    invariant if descent.is_true(layout, elevation) and descent.rise_mm < 0 {
      segment.is_true(layout, elevation)
        and segment.start_mm >= descent.start_mm
        and (segment.rise_mm <= 0 or rise_at(layout, segment.start_mm - 1, elevation) < 0)
        and every passed_mm in descent.start_mm..segment.start_mm {
          rise_at(layout, passed_mm, elevation) < 0
        }
    }

    if known is some(below) and below.reached_mm <= segment.end_mm <= below.foot_mm {
      return below.foot_mm
    }

    segment = segment_at(layout, segment.end_mm, elevation)
  }

  segment.start_mm
}

// Returns the foot of the climb that has this segment. It looks no further back than one that's
// already known.
internal fn foot_of_climb(
  climb: Segment,
  known: Slope?,
  layout: Layout,
  elevation: readonly fn(Int) -> Elevation,
) -> Int {
  proved require 0 <= climb.start_mm < layout.length_mm
  claim 0 <= result <= climb.start_mm
  claim if climb.is_true(layout, elevation)
      and climb.rise_mm > 0
      and is_true_climb(known, layout, elevation) {
    climbs_from(layout, result, climb.end_mm, elevation)
  }

  var foot_mm = climb.start_mm
  while foot_mm > 0 {
    invariant 0 <= foot_mm <= climb.start_mm

    if known is some(below) and 0 <= below.foot_mm <= foot_mm <= below.reached_mm {
      return below.foot_mm
    }

    behind = segment_at(layout, foot_mm - 1, elevation)
    if not behind.is_climb() { break }
    foot_mm = behind.start_mm
  }

  foot_mm
}

// How far the segment that has this position rises. The claims about hills use this, and
// not `segment_at`, so that they don't share its mistakes.
internal spec fn rise_at(
  layout: Layout,
  at_mm: Int,
  elevation: readonly fn(Int) -> Elevation,
) -> Int {
  if not 0 <= at_mm < layout.length_mm { return 0 }

  start_mm = at_mm - at_mm % layout.segment_mm
  elevation(min(start_mm + layout.segment_mm, layout.length_mm)) - elevation(start_mm)
}

internal spec fn never_climbs(
  layout: Layout,
  from_mm: Int,
  to_mm: Int,
  elevation: readonly fn(Int) -> Elevation,
) -> Bool {
  every at_mm in from_mm..=to_mm { rise_at(layout, at_mm, elevation) <= 0 }
}

// What the lookup says of the holdup in the segment that has this position.
internal spec fn holdup_at(
  layout: Layout,
  at_mm: Int,
  gas: GasVelocity,
  elevation: readonly fn(Int) -> Elevation,
  holdup: readonly fn(Int, GasVelocity, Inclination) -> Holdup,
) -> Int {
  if not 0 <= at_mm < layout.length_mm { return 0 }

  start_mm = at_mm - at_mm % layout.segment_mm
  end_mm = min(start_mm + layout.segment_mm, layout.length_mm)
  holdup(
    (start_mm + end_mm) / 2,
    gas,
    rise_at(layout, at_mm, elevation) * million / (end_mm - start_mm),
  )
}

// Liquid can lie here, at the start of a segment. It couldn't run further back down a climb, nor
// further on down a descent.
internal spec fn is_low_place(
  layout: Layout,
  at_mm: Int,
  elevation: readonly fn(Int) -> Elevation,
) -> Bool {
  rise_mm = rise_at(layout, at_mm, elevation)
  0 <= at_mm < layout.length_mm
    and at_mm % layout.segment_mm == 0
    and (rise_mm <= 0 or rise_at(layout, at_mm - 1, elevation) <= 0)
    and (rise_mm >= 0 or at_mm + layout.segment_mm >= layout.length_mm)
}

// A climb begins at `foot_mm`, and goes on at least as far as `end_mm`.
internal spec fn climbs_from(
  layout: Layout,
  foot_mm: Int,
  end_mm: Int,
  elevation: readonly fn(Int) -> Elevation,
) -> Bool {
  is_low_place(layout, foot_mm, elevation)
    and every at_mm in foot_mm..end_mm { rise_at(layout, at_mm, elevation) > 0 }
}

// The pipe falls all the way from `from_mm` to a low place at `foot_mm`.
internal spec fn falls_to(
  layout: Layout,
  from_mm: Int,
  foot_mm: Int,
  elevation: readonly fn(Int) -> Elevation,
) -> Bool {
  is_low_place(layout, foot_mm, elevation)
    and every at_mm in from_mm..foot_mm { rise_at(layout, at_mm, elevation) < 0 }
}

internal spec fn is_true_climb(
  known: Slope?,
  layout: Layout,
  elevation: readonly fn(Int) -> Elevation,
) -> Bool {
  if known is some(climb) {
    climbs_from(layout, climb.foot_mm, climb.reached_mm, elevation)
  }
}

internal spec fn is_true_descent(
  known: Slope?,
  layout: Layout,
  elevation: readonly fn(Int) -> Elevation,
) -> Bool {
  if known is some(descent) {
    falls_to(layout, descent.reached_mm, descent.foot_mm, elevation)
  }
}

// This is one of the pipe's segments, and it rises as the lookup says.
internal spec fn Segment.is_true(
  self,
  layout: Layout,
  elevation: readonly fn(Int) -> Elevation,
) -> Bool {
  0 <= @start_mm < @end_mm
    and @start_mm % layout.segment_mm == 0
    and @end_mm == min(@start_mm + layout.segment_mm, layout.length_mm)
    and every at_mm in @start_mm..@end_mm { rise_at(layout, at_mm, elevation) == @rise_mm }
}
