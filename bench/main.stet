// Long runs at their full size, which test/long_runs.sh holds to a time limit. Each is chosen by
// name, and prints how it ends.

import slugfront { Elevation, Flow, Inflow, Layout, Pipe }

const km = 1_000_000

// A table of heights, with a point every 100 m. A level line has none.
data Terrain { points: List<Point> = [] }

data Point { at_mm: Int, height_mm: i32 }

const level = Terrain {}

fn slope(length_mm: Int, rise_per_point_mm: Int) -> Terrain {
  points = List.filled_by(length_mm / 100_000 + 1, number => Point {
    at_mm: number * 100_000,
    height_mm: i32(number * rise_per_point_mm),
  })

  Terrain { points }
}

fn Terrain.elevation(self, at_mm: Int) -> Elevation {
  next = @points.partition_point(point => point.at_mm <= at_mm)
  low = @points.get(next - 1) else return 0
  high = @points.get(next) else return low.height_mm
  Int(low.height_mm) + (Int(high.height_mm) - low.height_mm) * (at_mm % 100_000) / 100_000
}

// Takes this many steps with a holdup of 0.5%, and describes the result.
fn run(
  edit pipe: Pipe,
  terrain: Terrain,
  step_count: Int,
  take flow: Flow,
  prepare: fn(Int, edit Flow),
) -> Text {
  var arrival_count = 0, start_count = 0
  for number in 0..step_count {
    prepare(number, edit flow)
    report = pipe.step(flow, at_mm => terrain.elevation(at_mm), (_, _, _) => 5000)
    arrival_count += report.arrivals.size
    start_count += report.starts.size
  }

  pools = match pipe.pools() {
    [pool] => "one pool of {pool.volume_ml} ml at {pool.at_mm} mm"
    all => "{all.size} pools"
  }

  "{start_count} starts, {arrival_count} arrivals, {pipe.held_ml()} ml held, {pools}"
}

fn a_slug_every(step_count: Int, number: Int) -> List<Inflow> {
  if number % step_count == 0 { [Inflow { volume_ml: 500_000 }] } else { [] }
}

fn drops(count: Int, gap_mm: Int, volume_ml: Int) -> List<Inflow> {
  List.filled_by(count, number => Inflow { volume_ml, at_mm: number * gap_mm })
}

// Two days of a level line, with condensate in every segment and a slug every other minute.
fn level_line() -> Text {
  var pipe = Pipe.new(Layout { length_mm: 500 * km, diameter_mm: 300 })
  flow = Flow { duration_ms: 60_000, gas_mm_per_s: 3000, loose_liquid: drops(50_000, 10_000, 1) }
  run(edit pipe, level, 2880, flow, (number, edit next) => {
    next.new_slugs = a_slug_every(2, number)
  })
}

// The next runs each do a little in every step, among a million pools that they mostly leave alone.
// Any that took time for each of those pools would need many minutes.
fn million_pools() -> Pipe {
  var pipe = Pipe.new(Layout { length_mm: 1000 * km, diameter_mm: 300, segment_mm: 1000 })
  flow = Flow { duration_ms: 0, gas_mm_per_s: 0, loose_liquid: drops(1_000_000, 1000, 1) }
  _ = run(edit pipe, level, 1, flow, (_, edit _next) => {})
  pipe
}

const second = Flow { duration_ms: 1000, gas_mm_per_s: 3000 }

fn scooping() -> Text {
  var pipe = million_pools()
  run(edit pipe, level, 400_000, second, (number, edit next) => {
    next.new_slugs = a_slug_every(400_000, number)
  })
}

fn waiting() -> Text {
  var pipe = million_pools()
  run(edit pipe, level, 1_000_000, second, (_, edit _next) => {})
}

// The last pool fills, starts a slug and is delivered, again and again.
fn starting() -> Text {
  var pipe = million_pools()
  loose_liquid = [Inflow { volume_ml: 100_000, at_mm: 1000 * km - 1 }]
  run(
    edit pipe,
    level,
    1_000_000,
    Flow { ..second, loose_liquid, plug_ml: 200_000 },
    (_, edit _next) => {},
  )
}

// Here the pools are made one in each step, from the outlet back.
fn pooling() -> Text {
  var pipe = Pipe.new(Layout { length_mm: 1000 * km, diameter_mm: 300, segment_mm: 1000 })
  run(edit pipe, level, 1_000_000, second, (number, edit next) => {
    next.loose_liquid = [Inflow { volume_ml: 1, at_mm: (999_999 - number) * 1000 }]
  })
}

// Two days of a 200 km descent, with condensate at the inlet and a slug each hour.
fn descent() -> Text {
  var pipe = Pipe.new(Layout { length_mm: 200 * km, diameter_mm: 300 })
  flow = Flow { ..second, loose_liquid: [Inflow { volume_ml: 50 }] }
  run(edit pipe, slope(200 * km, -500), 172_800, flow, (number, edit next) => {
    next.new_slugs = a_slug_every(3600, number)
  })
}

// Two days of one long climb, whose pool gets far more than the plug but never its reserve.
fn climb(length_mm: Int) -> Text {
  var pipe = Pipe.new(Layout { length_mm, diameter_mm: 300 })
  flow = Flow { ..second, loose_liquid: [Inflow { volume_ml: 50 }], plug_ml: 200_000 }
  run(edit pipe, slope(length_mm, 500), 172_800, flow, (_, edit _next) => {})
}

fn main() -> u8 {
  [name] = Env.args() else return 2
  Console.print(match name.text() {
    "level-line" => level_line()
    "scooping" => scooping()
    "waiting" => waiting()
    "starting" => starting()
    "pooling" => pooling()
    "descent" => descent()
    "climb" => climb(200 * km)
    "long-climb" => climb(2000 * km)
    else => return 2
  })

  0
}
