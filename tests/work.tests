// How much work a step does, measured by how often it calls its lookups.

import slugfront { Elevation, Flow, GasVelocity, Holdup, Inclination, Pipe }
import ./helpers { kilometre, level, metres, seconds }

// A lookup can't keep a count of its own, but a test can count the calls of a port.
port Tally {
  mark() readonly
}

type NoTally {}

NoTally is Tally {
  fn mark(self) {}
}

with Tally = NoTally {}

fn counted(answer: Int) -> Int {
  Tally.mark()
  answer
}

fn full_from_100_m(at_mm: Int, _gas: GasVelocity, _inclination: Inclination) -> Holdup {
  counted(if at_mm < 100_000 { 0 } else { 1_000_000 })
}

test "a slug that has stalled costs nothing for the rest of its step" {
  var pipe = Pipe.new(kilometre)
  _ = pipe.step(seconds(86_400, [metres(10)]), level, full_from_100_m)
  expect pipe.slugs()[0].tail_mm == 100_000 and pipe.time_ms() == 86_400_000

  // It goes through ten segments, and stops in the next.
  expect Tally.mark.calls.size == 11
}
