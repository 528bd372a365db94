// Slugs that follow each other through a dip, where each gets what those ahead have shed so far.

import slugfront { Flow, GasVelocity, Holdup, Inclination, Inflow, Pipe, Pool, Report }
import ./helpers { narrow_kilometre, one_dip }

fn liquid(volume_ml: Int, at_m: Int) -> Inflow { Inflow { volume_ml, at_mm: at_m * 1000 } }

fn only_on_the_climb(_at_mm: Int, _gas: GasVelocity, inclination: Inclination) -> Holdup {
  if inclination > 0 { 50_000 } else { 0 }
}

fn also_by_the_outlet(at_mm: Int, gas: GasVelocity, inclination: Inclination) -> Holdup {
  if at_mm > 800_000 { 250_000 } else { only_on_the_climb(at_mm, gas, inclination) }
}

// Lets these slugs in, runs until all have gone, and returns the steps' reports as one.
fn run(
  edit pipe: Pipe,
  take new_slugs: List<Inflow>,
  holdup: readonly fn(Int, GasVelocity, Inclination) -> Holdup,
) -> Report {
  flow = Flow { duration_ms: each(1, 1000, 5000, 60_000), gas_mm_per_s: 2000 }
  var whole = pipe.step(Flow { ..flow, new_slugs }, one_dip, holdup)
  while not pipe.slugs().is_empty() {
    report = pipe.step(flow, one_dip, holdup)
    whole.merges.extend(report.merges)
    whole.arrivals.extend(report.arrivals)
    whole.drained.extend(report.drained)
  }

  whole
}

fn volumes_and_times(report: Report) -> List<(Int, Int)> {
  report.arrivals.map(arrival => (arrival.volume_ml, arrival.time_ms))
}

test "two slugs that nearly touch don't merge, however long the steps" {
  set_time_limit(120s)
  var pipe = Pipe.new(narrow_kilometre)
  report = run(edit pipe, [liquid(2_000_000, 310), liquid(800_000, 387)], also_by_the_outlet)
  expect report.merges.is_empty()
  expect volumes_and_times(report) == [(485_839, 334_787), (1_800_744, 345_383)]
  expect pipe.pools() == [Pool { at_mm: 400_000, volume_ml: 513_417 }]
}

test "a slug that gets too little from the one ahead drains, however long the steps" {
  set_time_limit(120s)
  var pipe = Pipe.new(narrow_kilometre)
  report = run(edit pipe, [liquid(200_000, 300), liquid(500_000, 374)], only_on_the_climb)
  expect volumes_and_times(report) == [(185_839, 315_306)]
  expect report.drained == [report.entered[0]]
}

test "each of three slugs gets what was shed before it left the dip, however long the steps" {
  set_time_limit(120s)
  var pipe = Pipe.new(narrow_kilometre)
  slugs = [liquid(600_000, 200), liquid(600_000, 290), liquid(600_000, 374)]
  expect volumes_and_times(run(edit pipe, slugs, only_on_the_climb))
    == [(285_839, 313_714), (411_190, 353_719), (554_446, 396_439)]
}
