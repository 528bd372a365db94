import ./known_slopes { KnownSlopes, resting_place }

const line = Layout { length_mm: 95_000, diameter_mm: 300 }

// A 10% slope down to a dip at 40 m, and up from there.
fn valley(at_mm: Int) -> Elevation { (at_mm - 40_000).abs() / 10 }

fn pool_for(at_mm: Int, elevation: readonly fn(Int) -> Elevation) -> Int {
  var known = KnownSlopes.new()
  resting_place(line, at_mm, edit known, elevation)
}

test "a segment has the slope of the terrain between its ends" {
  down = segment_at(line, 39_999, valley)
  expect down == Segment { start_mm: 30_000, end_mm: 40_000, rise_mm: -1000 }
  expect down.inclination() == -100_000 and down.middle_mm() == 35_000
  expect segment_at(line, 40_000, valley).inclination() == 100_000
}

test "the last segment stops at the outlet" {
  last = segment_at(line, 94_999, valley)
  expect last == Segment { start_mm: 90_000, end_mm: 95_000, rise_mm: 500 }
  expect last.inclination() == 100_000
}

test "liquid runs to the dip from either side" {
  expect pool_for(each(0, 39_999, 40_000, 55_000, 94_999), valley) == 40_000
}

test "liquid stays in its segment on the level" { expect pool_for(57_000, _ => 0) == 50_000 }

test "liquid doesn't cross a crest, or run out of either end" {
  expect pool_for(39_999, at_mm => -valley(at_mm)) == 0
  expect pool_for(40_000, at_mm => -valley(at_mm)) == 90_000
}
