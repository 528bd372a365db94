// What a whole climb takes from a slug, and its reserve, however finely it's cut up.

import slugfront { Flow, Inflow, Layout, Pipe, Pool, Report }

fn volumes_and_times(report: Report) -> List<(Int, Int)> {
  report.arrivals.map(arrival => (arrival.volume_ml, arrival.time_ms))
}

// Climbs 10% for 10 km, and is level from there.
fn long_climb(at_mm: Int) -> Int { min(at_mm, 10_000_000) / 10 }

test "a long climb holds up as much in short segments as in long ones" {
  var pipe = Pipe.new(Layout {
    length_mm: 11_000_000,
    diameter_mm: 100,
    segment_mm: each(10_000, 1000, 100),
  })

  expect pipe.survey(3000, long_climb, (_, _, _) => 1000).map(climb => climb.reserve_ml) == [78_540]

  flow = Flow {
    duration_ms: 4_000_000,
    gas_mm_per_s: 3000,
    new_slugs: [Inflow { volume_ml: 100_000 }],
  }

  expect volumes_and_times(pipe.step(flow, long_climb, (_, _, _) => 1000)) == [(21_460, 3_669_426)]
  expect pipe.pools() == [Pool { at_mm: 0, volume_ml: 78_540 }]
}

// Each segment of its climb holds up just under a millilitre.
const test_loop = Layout { length_mm: 300_000, diameter_mm: 50, segment_mm: 100 }

// Climbs 10% for 100 m, and is level from there.
fn short_climb(at_mm: Int) -> Int { min(at_mm, 100_000) / 10 }

fn run_loop(edit pipe: Pipe, flow: Flow) -> Report {
  pipe.step(flow, short_climb, (_, _, _) => 5000)
}

test "a slug loses as much in slow gas as in fast" {
  var pipe = Pipe.new(test_loop)
  (gas_mm_per_s, time_ms) = each((2000, 150_493), (3000, 100_329), (7000, 42_998))
  climbs = pipe.survey(gas_mm_per_s, short_climb, (_, _, _) => 5000)
  expect climbs.map(climb => climb.reserve_ml) == [981]

  flow = Flow { duration_ms: 200_000, gas_mm_per_s, new_slugs: [Inflow { volume_ml: 2000 }] }
  expect volumes_and_times(run_loop(edit pipe, flow)) == [(1019, time_ms)]
}

test "a pool waits for the reserve of segments that each hold up less than a millilitre" {
  var pipe = Pipe.new(test_loop)
  flow = Flow { duration_ms: 0, gas_mm_per_s: 3000, plug_ml: 1000 }
  expect run_loop(edit pipe, Flow { ..flow, loose_liquid: [Inflow { volume_ml: 1980 }] })
    == Report {}

  report = run_loop(edit pipe, Flow {
    ..flow,
    duration_ms: 200_000,
    loose_liquid: [Inflow { volume_ml: 1 }],
  })

  expect report.starts.map(start => start.volume_ml) == [1981]
  expect volumes_and_times(report) == [(1000, 100_332)]
}
