// What a whole climb takes from a slug, and its reserve, however finely it's cut up.

import slugfront { Diameter, Flow, Holdup, Inflow, Layout, Pipe, Pool, Report }
import ./helpers { lasting, liquid, narrow_kilometre, volumes_and_times }

// Climbs 10% for 10 km, and is level from there.
fn long_climb(at_mm: Int) -> Int { min(at_mm, 10_000_000) / 10 }

test "a long climb holds up as much in short segments as in long ones" {
  var pipe = Pipe.new(Layout {
    length_mm: 11_000_000,
    diameter_mm: 100,
    segment_mm: each(10_000, 1000, 100),
  })

  expect pipe.survey(3000, long_climb, (_, _, _) => 1000).map(climb => climb.reserve_ml) == [78_540]

  flow = Flow {
    duration_ms: 4_000_000,
    gas_mm_per_s: 3000,
    new_slugs: [Inflow { volume_ml: 100_000 }],
  }

  expect volumes_and_times(pipe.step(flow, long_climb, (_, _, _) => 1000)) == [(21_460, 3_669_426)]
  expect pipe.pools() == [Pool { at_mm: 0, volume_ml: 78_540 }]
}

// Each segment of its climb holds up just under a millilitre.
const test_loop = Layout { length_mm: 300_000, diameter_mm: 50, segment_mm: 100 }

// Climbs 10% for 100 m, and is level from there.
fn short_climb(at_mm: Int) -> Int { min(at_mm, 100_000) / 10 }

fn run_loop(edit pipe: Pipe, flow: Flow) -> Report {
  pipe.step(flow, short_climb, (_, _, _) => 5000)
}

test "a slug loses as much in slow gas as in fast" {
  var pipe = Pipe.new(test_loop)
  (gas_mm_per_s, time_ms) = each((2000, 150_493), (3000, 100_329), (7000, 42_998))
  climbs = pipe.survey(gas_mm_per_s, short_climb, (_, _, _) => 5000)
  expect climbs.map(climb => climb.reserve_ml) == [981]

  flow = Flow { duration_ms: 200_000, gas_mm_per_s, new_slugs: [Inflow { volume_ml: 2000 }] }
  expect volumes_and_times(run_loop(edit pipe, flow)) == [(1019, time_ms)]
}

test "a pool waits for the reserve of segments that each hold up less than a millilitre" {
  var pipe = Pipe.new(test_loop)
  flow = Flow { duration_ms: 0, gas_mm_per_s: 3000, plug_ml: 1000 }
  expect run_loop(edit pipe, Flow { ..flow, loose_liquid: [Inflow { volume_ml: 1980 }] })
    == Report {}

  report = run_loop(edit pipe, Flow {
    ..flow,
    duration_ms: 200_000,
    loose_liquid: [Inflow { volume_ml: 1 }],
  })

  expect report.starts.map(start => start.volume_ml) == [1981]
  expect volumes_and_times(report) == [(1000, 100_332)]
}

test "a merged slug carries the unshed fraction of the one behind" {
  var pipe = Pipe.new(narrow_kilometre)
  (second_m, tail_mm, volume_ml, pool_ml) =
    each((499, 499_002, 200_000, 0), (501, 500_005, 199_999, 1))
  for at_m in [500, second_m] {
    flow = Flow { duration_ms: 3, gas_mm_per_s: 1000, new_slugs: [liquid(100_000, at_m)] }
    _ = pipe.step(flow, at_mm => at_mm / 50, (_, _, _) => 10_000)
  }

  expect pipe.slugs().map(slug => (slug.tail_mm, slug.volume_ml)) == [(tail_mm, volume_ml)]
  expect pipe.pools() == if pool_ml == 0 { [] } else { [Pool { at_mm: 0, volume_ml: pool_ml }] }
}

test "segments that are too short for a gentle slope read much of it as level" {
  (segment_mm, volume_ml, time_ms) =
    each((10_000, 1_653_475, 498_615), (1000, 2_417_382, 485_817), (100, 3_070_757, 474_871))
  var pipe = Pipe.new(Layout { ..narrow_kilometre, segment_mm })
  flow = lasting(600_000, [liquid(3_141_600, 0)])
  report = pipe.step(flow, at_mm => at_mm / 2000, (_, _, _) => 50_000)
  expect volumes_and_times(report) == [(volume_ml, time_ms)]
}

type ShortSegment = Int where 1 <= it <= 1000

// The rounded volume is the exact one, which is in billionths of a millilitre, to within 1 ml.
fn is_near(volume_ml: Int, exact: Int) -> Bool {
  (volume_ml * 1_000_000_000 - exact).abs() < 1_000_000_000
}

// The gas goes at up to 5 mm in a millisecond. A field reading may then confirm the slug's place.
data Push {
  duration_ms: Int where 0 <= it <= 50,
  gas_mm_per_s: Int where 0 <= it <= 5000,
  is_corrected: Bool,
}

// These take a slug no more than 25 m.
type Pushes = List<Push> where it.size <= 100

test "a slug has lost its share of all that it has climbed, whatever the segments, gas and steps" (
  diameter_mm: Diameter,
  segment_mm: ShortSegment,
  held_up: Holdup,
  pushes: Pushes,
) {
  layout = Layout { length_mm: 100_000, diameter_mm, segment_mm }
  var pipe = Pipe.new(layout)
  start_ml = layout.capacity_ml() / 2
  flow = Flow { duration_ms: 0, gas_mm_per_s: 0, new_slugs: [Inflow { volume_ml: start_ml }] }
  id = pipe.step(flow, at_mm => at_mm, (_, _, _) => held_up).entered[0]
  for Push { duration_ms, gas_mm_per_s, is_corrected } in pushes {
    _ = pipe.step(Flow { duration_ms, gas_mm_per_s }, at_mm => at_mm, (_, _, _) => held_up)
    if is_corrected { _ = pipe.correct(id, pipe.slugs()[0].tail_mm) }

    slug = pipe.slugs()[0]
    expect is_near(start_ml - slug.volume_ml, layout.area_mm2() * slug.tail_mm * held_up)
  }
}

test "a reserve is the share of all of its climb, whatever the segments" (
  diameter_mm: Diameter,
  segment_mm: ShortSegment,
  holdups: [Holdup; 3],
) {
  layout = Layout { length_mm: 10_000, diameter_mm, segment_mm }
  climbs = Pipe.new(layout)
    .survey(1000, at_mm => at_mm, (at_mm, _, _) => { holdups[at_mm / segment_mm % 3] })

  var exact = 0
  for at_mm in 0..layout.length_mm { exact += layout.area_mm2() * holdups[at_mm / segment_mm % 3] }
  expect climbs.size == 1 and is_near(climbs[0].reserve_ml, exact)
}
