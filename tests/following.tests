// Slugs that follow each other through a dip, where each gets what those ahead have shed so far.

import slugfront {
  Flow, GasVelocity, Holdup, Inclination, Inflow, Layout, Pipe, Pool, Report, SlugId,
}
import ./helpers { liquid, listed, narrow_kilometre, one_dip, volumes_and_times }
import ./worlds { Percent }

fn only_on_the_climb(_at_mm: Int, _gas: GasVelocity, inclination: Inclination) -> Holdup {
  if inclination > 0 { 50_000 } else { 0 }
}

fn also_by_the_outlet(at_mm: Int, gas: GasVelocity, inclination: Inclination) -> Holdup {
  if at_mm > 800_000 { 250_000 } else { only_on_the_climb(at_mm, gas, inclination) }
}

// Lets these slugs in, runs until all have gone, and returns the steps' reports as one.
fn run_until_empty(
  edit pipe: Pipe,
  take new_slugs: List<Inflow>,
  holdup: readonly fn(Int, GasVelocity, Inclination) -> Holdup,
) -> Report {
  flow = Flow { duration_ms: each(1, 1000, 5000, 60_000), gas_mm_per_s: 2000 }
  var whole = pipe.step(Flow { ..flow, new_slugs }, one_dip, holdup)
  while not pipe.slugs().is_empty() {
    report = pipe.step(flow, one_dip, holdup)
    whole.merges.extend(report.merges)
    whole.arrivals.extend(report.arrivals)
    whole.drained.extend(report.drained)
  }

  whole
}

test "two slugs that nearly touch don't merge, however long the steps" {
  set_time_limit(120s)
  var pipe = Pipe.new(narrow_kilometre)
  report =
    run_until_empty(edit pipe, [liquid(2_000_000, 310), liquid(800_000, 387)], also_by_the_outlet)
  expect report.merges.is_empty()
  expect volumes_and_times(report) == [(485_839, 334_787), (1_800_744, 345_383)]
  expect pipe.pools() == [Pool { at_mm: 400_000, volume_ml: 513_417 }]
}

test "a slug that gets too little from the one ahead drains, however long the steps" {
  set_time_limit(120s)
  var pipe = Pipe.new(narrow_kilometre)
  report =
    run_until_empty(edit pipe, [liquid(200_000, 300), liquid(500_000, 374)], only_on_the_climb)
  expect volumes_and_times(report) == [(185_839, 315_306)]
  expect report.drained == [report.entered[0]]
}

test "each of three slugs gets what was shed before it left the dip, however long the steps" {
  set_time_limit(120s)
  var pipe = Pipe.new(narrow_kilometre)
  slugs = [liquid(600_000, 200), liquid(600_000, 290), liquid(600_000, 374)]
  expect volumes_and_times(run_until_empty(edit pipe, slugs, only_on_the_climb))
    == [(285_839, 313_714), (411_190, 353_719), (554_446, 396_439)]
}

// A line of 60 segments, whose slopes and holdups repeat after seven. A millilitre may fill several
// millimetres of it, so that a front can go back as its slug thins.
data Hills {
  diameter_mm: Int where 10 <= it <= 100,
  segment_mm: Int where 20 <= it <= 200,
  segments: [(Slope, Percent); 7],
}

type Slope = up | down | level

fn Hills.layout(self) -> Layout {
  Layout { length_mm: 60 * @segment_mm, diameter_mm: @diameter_mm, segment_mm: @segment_mm }
}

fn Hills.elevation(self, at_mm: Int) -> Int {
  var height_mm = 0
  for number in 0..at_mm / @segment_mm {
    height_mm += match @segments[number % 7].0 {
      :up => 1
      :down => -1
      :level => 0
    }
  }

  height_mm
}

fn Hills.run(self, edit pipe: Pipe, flow: Flow) -> Report {
  pipe.step(
    flow,
    at_mm => @elevation(at_mm),
    (at_mm, _, _) => { @segments[at_mm / @segment_mm % 7].1 * 10_000 },
  )
}

// Runs for the flow's duration in steps of 1 ms, and returns whether any slugs merged.
fn Hills.run_finely(self, edit pipe: Pipe, flow: Flow) -> Bool {
  var have_merged = false
  for _ in 0..flow.duration_ms {
    report = @run(edit pipe, Flow { ..flow, duration_ms: 1 })
    if not report.merges.is_empty() { have_merged = true }
  }

  have_merged
}

// Expects long steps to have left the pools, the slugs and these ids' fates as short ones did.
fn expect_same(coarse: Pipe, fine: Pipe, ids: [SlugId]) {
  expect coarse.pools() == fine.pools() and listed(coarse) == listed(fine)
  expect ids.all(id => coarse.fate(id) == fine.fate(id))
}

// A slug's length and the gap behind it, in hundredths of a segment.
data Car { length: Int where 5 <= it <= 300, gap: Int where 5 <= it <= 300 }

type Train = List<Car> where 2 <= it.size <= 6

data Gust { duration_ms: Int where 2 <= it <= 200, gas_mm_per_s: Int where 500 <= it <= 5000 }

test "until two slugs touch, long steps give exactly what steps of a millisecond do" (
  hills: Hills,
  train: Train,
  gusts: [Gust; 6],
) {
  layout = hills.layout()
  segment_mm = hills.segment_mm
  var new_slugs = List<Inflow>(), at_mm = 0
  for Car { length, gap } in train {
    volume_ml = (layout.area_mm2() * segment_mm * length).ceil_div(100_000)
    new_slugs.push(Inflow { volume_ml, at_mm: at_mm + segment_mm * gap / 100 })
    at_mm += segment_mm * (gap + length) / 100
  }

  var fine = Pipe.new(layout)
  ids = hills.run(edit fine, Flow { duration_ms: 0, gas_mm_per_s: 0, new_slugs }).entered
  for Gust { duration_ms, gas_mm_per_s } in gusts {
    flow = Flow { duration_ms, gas_mm_per_s }
    var coarse = copy fine
    have_touched = hills.run_finely(edit fine, flow)
    if have_touched { continue }

    _ = hills.run(edit coarse, flow)
    expect_same(coarse, fine, ids)
  }
}

// Runs two slugs for 20 steps of this length, and expects each to do what steps of 1 ms do.
fn Hills.expect_fine_answers(self, behind: Inflow, ahead: Inflow, flow: Flow) {
  var fine = Pipe.new(@layout())
  ids = @run(edit fine, Flow { ..flow, duration_ms: 0, new_slugs: [behind, ahead] }).entered
  var coarse = copy fine
  for _ in 0..20 {
    _ = @run(edit coarse, flow)
    _ = @run_finely(edit fine, flow)
    expect_same(coarse, fine, ids)
  }
}

test "a slug at the foot of a climb lasts on what the one ahead sheds just in time" {
  hills = Hills { diameter_mm: 100, segment_mm: 200, segments: [(Slope.up, 30); 7] }
  flow = Flow { duration_ms: each(2..=20), gas_mm_per_s: 100 }
  hills.expect_fine_answers(Inflow { volume_ml: 1 }, Inflow { volume_ml: 900, at_mm: 500 }, flow)
}

test "a slug that thins on one climb keeps its front in the next dip by what's shed there" {
  // A millilitre fills 13 mm of this pipe, and the dip is at 200 mm.
  var hills = Hills { diameter_mm: 10, segment_mm: 100, segments: [(Slope.up, 70); 7] }
  hills.segments[0] = (:up, each(50, 60, 80))
  hills.segments[1] = (:down, 0)
  behind = Inflow { volume_ml: each(13..=15) }
  flow = Flow { duration_ms: each(10, 20, 30), gas_mm_per_s: 1000 }
  hills.expect_fine_answers(behind, Inflow { volume_ml: 40, at_mm: 600 }, flow)
}
