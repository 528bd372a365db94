import slugfront { Layout, Pipe, SurveyedClimb }
import ./helpers { climb_holdup, kilometre, level, narrow_kilometre, one_dip, tenth_holdup }

test "the survey gives a climb's reserve at each gas velocity, and without gas" {
  (gas, reserve_ml) = each((2000, 314_160), (4000, 188_496), (0, 439_824))
  expect Pipe.new(narrow_kilometre).survey(gas, one_dip, climb_holdup)
    == [SurveyedClimb { foot_mm: 400_000, top_mm: 600_000, reserve_ml }]
}

test "a pipe that never climbs has no climbs, whatever its holdup" {
  expect Pipe.new(kilometre).survey(1000, level, tenth_holdup).is_empty()
  expect Pipe.new(kilometre).survey(1000, at_mm => -at_mm / 10, tenth_holdup).is_empty()
}

test "one level segment parts two climbs, which may begin at the inlet and end at the outlet" {
  pipe = Pipe.new(Layout { length_mm: 45_000, diameter_mm: 200 })
  heights = [0, 100, 300, 300, 400, 450]
  expect pipe.survey(1000, at_mm => heights[at_mm.ceil_div(10_000)], tenth_holdup) == [
    SurveyedClimb { foot_mm: 0, top_mm: 20_000, reserve_ml: 2 * 31_416 },
    SurveyedClimb { foot_mm: 30_000, top_mm: 45_000, reserve_ml: 31_416 + 15_708 },
  ]
}

test "the segments' shares are added up, and only then rounded down" {
  // Each of the ten segments holds 2.9 ml, and holds up 2.61 ml.
  pipe = Pipe.new(Layout { length_mm: 29_000, diameter_mm: 1, segment_mm: 2900 })
  expect pipe.survey(1000, at_mm => at_mm / 10, (_, _, _) => 900_000)
    == [SurveyedClimb { foot_mm: 0, top_mm: 29_000, reserve_ml: 26 }]
}

test "the largest pipe can be one climb that holds up all of its volume" {
  layout = Layout { length_mm: 10_000_000_000, diameter_mm: 10_000, segment_mm: 10_000_000 }
  expect Pipe.new(layout).survey(1_000_000, at_mm => at_mm, (_, _, _) => 1_000_000)
    == [SurveyedClimb { foot_mm: 0, top_mm: layout.length_mm, reserve_ml: layout.capacity_ml() }]
}
