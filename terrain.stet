// Reads the shape of the terrain from a caller's elevation lookup, one segment at a time.
//
// The lookup is only asked about the ends of segments, so never about a place outside the pipe.

import ./layout { Layout }
import ./units { Elevation, GasVelocity, Holdup, Inclination, million }

// A stretch of pipe that's taken to be straight.
internal data Segment { start_mm: Int, end_mm: Int, rise_mm: Int }

internal fn Segment.is_climb(self) -> Bool { @rise_mm > 0 }

internal fn Segment.middle_mm(self) -> Int { (@start_mm + @end_mm) / 2 }

internal fn Segment.inclination(self) -> Inclination { @rise_mm * million / (@end_mm - @start_mm) }

// Returns the segment that has this position. Only the pipe's last segment can be a short one.
internal fn segment_at(
  layout: Layout,
  at_mm: Int,
  elevation: readonly fn(Int) -> Elevation,
) -> Segment {
  require 0 <= at_mm < layout.length_mm
  claim result.rise_mm == rise_at(layout, at_mm, elevation)

  start_mm = at_mm - at_mm % layout.segment_mm
  end_mm = min(start_mm + layout.segment_mm, layout.length_mm)
  Segment { start_mm, end_mm, rise_mm: elevation(end_mm) - elevation(start_mm) }
}

// Returns where loose liquid at this position comes to rest, which is always a segment's start. It
// runs back down a climb or on down a descent, and stops at a dip, on the level or at the pipe's
// end.
internal fn resting_place(
  layout: Layout,
  at_mm: Int,
  elevation: readonly fn(Int) -> Elevation,
) -> Int {
  require 0 <= at_mm < layout.length_mm

  var segment = segment_at(layout, at_mm, elevation)
  if segment.is_climb() { return foot_of(segment, layout, elevation) }

  while segment.rise_mm < 0 and segment.end_mm < layout.length_mm {
    segment = segment_at(layout, segment.end_mm, elevation)
  }

  segment.start_mm
}

// Returns where the climb that has this segment begins.
internal fn foot_of(
  climb: Segment,
  layout: Layout,
  elevation: readonly fn(Int) -> Elevation,
) -> Int {
  claim if climb.start_mm >= 0 { 0 <= result <= climb.start_mm }

  var foot_mm = climb.start_mm
  while foot_mm > 0 {
    behind = segment_at(layout, foot_mm - 1, elevation)
    if not behind.is_climb() { break }
    foot_mm = behind.start_mm
  }

  foot_mm
}

// What the lookup says of the segment that has this position. The claims about hills use this, and
// not `segment_at`, so that they don't share its mistakes.
internal spec fn rise_at(
  layout: Layout,
  at_mm: Int,
  elevation: readonly fn(Int) -> Elevation,
) -> Int {
  if not 0 <= at_mm < layout.length_mm { return 0 }

  start_mm = at_mm - at_mm % layout.segment_mm
  elevation(min(start_mm + layout.segment_mm, layout.length_mm)) - elevation(start_mm)
}

internal spec fn never_climbs(
  layout: Layout,
  from_mm: Int,
  to_mm: Int,
  elevation: readonly fn(Int) -> Elevation,
) -> Bool {
  every at_mm in from_mm..=to_mm { rise_at(layout, at_mm, elevation) <= 0 }
}

// What the lookup says of the holdup in the segment that has this position.
internal spec fn holdup_at(
  layout: Layout,
  at_mm: Int,
  gas: GasVelocity,
  elevation: readonly fn(Int) -> Elevation,
  holdup: readonly fn(Int, GasVelocity, Inclination) -> Holdup,
) -> Int {
  if not 0 <= at_mm < layout.length_mm { return 0 }

  start_mm = at_mm - at_mm % layout.segment_mm
  end_mm = min(start_mm + layout.segment_mm, layout.length_mm)
  holdup(
    (start_mm + end_mm) / 2,
    gas,
    rise_at(layout, at_mm, elevation) * million / (end_mm - start_mm),
  )
}
