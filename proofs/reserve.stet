// Why walking up a climb gives its reserve.

part of reserve

// A segment that climbs adds its share. One that doesn't adds nothing, and nor does any after it.
proof fn next_share(
  layout: Layout,
  first: Int,
  next: Int,
  gas: GasVelocity,
  elevation: readonly fn(Int) -> Elevation,
  holdup: readonly fn(Int, GasVelocity, Inclination) -> Holdup,
) {
  require 0 <= first <= next and next * layout.segment_mm < layout.length_mm
  require all_climb(layout, first, next, elevation)

  spec start_mm = next * layout.segment_mm
  spec so_far = shares(layout, first, next, gas, elevation, holdup)
  claim if rise_at(layout, start_mm, elevation) > 0 {
    all_climb(layout, first, next + 1, elevation)
      and shares(layout, first, next + 1, gas, elevation, holdup)
        == so_far + exact_share(layout, start_mm, gas, elevation, holdup)
  } else {
    shares(layout, first, segment_count(layout), gas, elevation, holdup) == so_far
  }

  prove next < segment_count(layout)
  if rise_at(layout, start_mm, elevation) <= 0 {
    prove every number in next..segment_count(layout) {
      share(layout, first, number, gas, elevation, holdup) == 0
    }
  }
}

proof fn shares_only_grow(
  layout: Layout,
  first: Int,
  next: Int,
  gas: GasVelocity,
  elevation: readonly fn(Int) -> Elevation,
  holdup: readonly fn(Int, GasVelocity, Inclination) -> Holdup,
) {
  require 0 <= first <= next and next * layout.segment_mm < layout.length_mm
  claim shares(layout, first, next, gas, elevation, holdup)
    <= shares(layout, first, segment_count(layout), gas, elevation, holdup)
}
