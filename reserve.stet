// The liquid that a climb holds up, which a pool at its foot has to have in reserve.

import ./layout { Layout }
import ./pools { Pool }
import ./slug { film_ml }
import ./terrain { segment_at }
import ./units { Elevation, GasVelocity, Holdup, Inclination }

// An unbroken run of climbing segments, and the reserve of a pool at its foot.
pub data SurveyedClimb { foot_mm: Int, top_mm: Int, reserve_ml: Int }

// Lists every climb, from the inlet on.
internal fn survey(
  layout: Layout,
  gas: GasVelocity,
  elevation: readonly fn(Int) -> Elevation,
  holdup: readonly fn(Int, GasVelocity, Inclination) -> Holdup,
) -> List<SurveyedClimb> {
  var climbs = List<SurveyedClimb>(), at_mm = 0
  while at_mm < layout.length_mm {
    climb = climb_from(layout, at_mm, gas, elevation, holdup)
    if climb.top_mm > at_mm { climbs.push(climb) }

    // The segment that begins at the top is already known not to climb.
    at_mm = climb.top_mm + layout.segment_mm
  }

  climbs
}

// Returns whether the pool holds at least its reserve plus the plug.
internal fn is_full(
  pool: Pool,
  plug_ml: Int,
  layout: Layout,
  gas: GasVelocity,
  elevation: readonly fn(Int) -> Elevation,
  holdup: readonly fn(Int, GasVelocity, Inclination) -> Holdup,
) -> Bool {
  // The first test saves walking the climb. The second subtracts, as a plug has no upper limit.
  pool.volume_ml >= plug_ml
    and pool.volume_ml - plug_ml
      >= climb_from(layout, pool.at_mm, gas, elevation, holdup).reserve_ml
}

// Follows the pipe for as long as it climbs. If it doesn't climb here, the top is at the foot.
fn climb_from(
  layout: Layout,
  foot_mm: Int,
  gas: GasVelocity,
  elevation: readonly fn(Int) -> Elevation,
  holdup: readonly fn(Int, GasVelocity, Inclination) -> Holdup,
) -> SurveyedClimb {
  var top_mm = foot_mm, reserve_ml = 0
  while top_mm < layout.length_mm {
    segment = segment_at(layout, top_mm, elevation)
    if not segment.is_climb() { break }

    held_up = segment.ask_holdup(gas, layout, holdup)
    reserve_ml += film_ml(segment.end_mm - segment.start_mm, held_up, layout)
    top_mm = segment.end_mm
  }

  SurveyedClimb { foot_mm, top_mm, reserve_ml }
}
