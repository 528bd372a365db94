// Long runs at their full size, which test/long_runs.sh holds to a time limit. Each is chosen by
// name, and prints how it ends.

import slugfront { Elevation, Flow, GasVelocity, Holdup, Inclination, Inflow, Layout, Pipe }

const km = 1_000_000

fn level(_at_mm: Int) -> Elevation { 0 }

fn holdup(_at_mm: Int, _gas: GasVelocity, _inclination: Inclination) -> Holdup { 5000 }

// Takes this many steps, and describes the result.
fn run(edit pipe: Pipe, step_count: Int, take flow: Flow, prepare: fn(Int, edit Flow)) -> Text {
  var arrival_count = 0, start_count = 0
  for number in 0..step_count {
    prepare(number, edit flow)
    report = pipe.step(flow, level, holdup)
    arrival_count += report.arrivals.size
    start_count += report.starts.size
  }

  pools = match pipe.pools() {
    [pool] => "one pool of {pool.volume_ml} ml at {pool.at_mm} mm"
    all => "{all.size} pools"
  }

  "{start_count} starts, {arrival_count} arrivals, {pipe.held_ml()} ml held, {pools}"
}

fn a_slug_every(step_count: Int, number: Int) -> List<Inflow> {
  if number % step_count == 0 { [Inflow { volume_ml: 500_000 }] } else { [] }
}

fn drops(count: Int, gap_mm: Int, volume_ml: Int) -> List<Inflow> {
  List.filled_by(count, number => Inflow { volume_ml, at_mm: number * gap_mm })
}

// Two days of a level line, with condensate in every segment and a slug every other minute.
fn level_line() -> Text {
  var pipe = Pipe.new(Layout { length_mm: 500 * km, diameter_mm: 300 })
  flow = Flow { duration_ms: 60_000, gas_mm_per_s: 3000, loose_liquid: drops(50_000, 10_000, 1) }
  run(edit pipe, 2880, flow, (number, edit next) => { next.new_slugs = a_slug_every(2, number) })
}

// The next runs each do a little in every step, among a million pools that they mostly leave alone.
// Any that took time for each of those pools would need many minutes.
fn million_pools() -> Pipe {
  var pipe = Pipe.new(Layout { length_mm: 1000 * km, diameter_mm: 300, segment_mm: 1000 })
  flow = Flow { duration_ms: 0, gas_mm_per_s: 0, loose_liquid: drops(1_000_000, 1000, 1) }
  _ = pipe.step(flow, level, holdup)
  pipe
}

const second = Flow { duration_ms: 1000, gas_mm_per_s: 3000 }

fn scooping() -> Text {
  var pipe = million_pools()
  run(edit pipe, 400_000, second, (number, edit next) => {
    next.new_slugs = a_slug_every(400_000, number)
  })
}

fn waiting() -> Text {
  var pipe = million_pools()
  run(edit pipe, 1_000_000, second, (_, edit _next) => {})
}

// The last pool fills, starts a slug and is delivered, again and again.
fn starting() -> Text {
  var pipe = million_pools()
  loose_liquid = [Inflow { volume_ml: 100_000, at_mm: 1000 * km - 1 }]
  run(
    edit pipe,
    1_000_000,
    Flow { ..second, loose_liquid, plug_ml: 200_000 },
    (_, edit _next) => {},
  )
}

// Here the pools are made one in each step, from the outlet back.
fn pooling() -> Text {
  var pipe = Pipe.new(Layout { length_mm: 1000 * km, diameter_mm: 300, segment_mm: 1000 })
  run(edit pipe, 1_000_000, second, (number, edit next) => {
    next.loose_liquid = [Inflow { volume_ml: 1, at_mm: (999_999 - number) * 1000 }]
  })
}

fn main() -> u8 {
  [name] = Env.args() else return 2
  Console.print(match name.text() {
    "level-line" => level_line()
    "scooping" => scooping()
    "waiting" => waiting()
    "starting" => starting()
    "pooling" => pooling()
    else => return 2
  })

  0
}
