// How much work a step does, measured by how often it calls its lookups.

import slugfront { Elevation, Flow, GasVelocity, Holdup, Inclination, Pipe }
import ./helpers { kilometre, level, metres, seconds }
import ./worlds { Step, World }

// A lookup can't keep a count of its own, but a test can count the calls of a port.
port Tally {
  mark() readonly
}

type NoTally {}

NoTally is Tally {
  fn mark(self) {}
}

with Tally = NoTally {}

fn counted(answer: Int) -> Int {
  Tally.mark()
  answer
}

fn full_from_100_m(at_mm: Int, _gas: GasVelocity, _inclination: Inclination) -> Holdup {
  counted(if at_mm < 100_000 { 0 } else { 1_000_000 })
}

test "a slug that has stalled costs nothing for the rest of its step" {
  var pipe = Pipe.new(kilometre)
  _ = pipe.step(seconds(86_400, [metres(10)]), level, full_from_100_m)
  expect pipe.slugs()[0].tail_mm == 100_000 and pipe.time_ms() == 86_400_000

  // It goes through ten segments, and stops in the next.
  expect Tally.mark.calls.size == 11
}

fn is_stalled(world: World, tail_mm: Int, gas: GasVelocity) -> Bool {
  start_mm = tail_mm - tail_mm % world.segment_mm
  end_mm = min(start_mm + world.segment_mm, world.length_mm)
  slope = (world.elevation(end_mm) - world.elevation(start_mm)) * 1_000_000 / (end_mm - start_mm)
  gas == 0 or world.holdup((start_mm + end_mm) / 2, gas, slope) == 1_000_000
}

test "the longest step returns, and only leaves slugs that can't move" (world: World, step: Step) {
  var pipe = Pipe.new(world.layout())
  flow = Flow { ..world.flow(step), duration_ms: Int.max_value() }
  _ = pipe.step(
    flow,
    at_mm => world.elevation(at_mm),
    (at_mm, gas, inclination) => { world.holdup(at_mm, gas, inclination) },
  )
  expect pipe.time_ms() == Int.max_value()
  expect pipe.slugs().all(slug => is_stalled(world, slug.tail_mm, flow.gas_mm_per_s))
}
