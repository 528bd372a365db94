import slugfront { Arrival, Flow, Inflow, Pipe, Pool }
import ./helpers {
  kilometre, lasting, level, liquid, metre_ml, metres, narrow_kilometre, no_holdup, one_hill,
  pouring, seconds, two_dips, volumes_and_times,
}

test "loose liquid runs to the dip from both sides, and stays where the pipe is level" {
  var pipe = Pipe.new(kilometre)
  _ = pipe.step(
    pouring([metres(4, 705), metres(1), metres(2, 399), metres(0, 900)]),
    one_hill,
    no_holdup,
  )
  expect pipe.pools() == [
    Pool { at_mm: 200_000, volume_ml: 3 * metre_ml },
    Pool { at_mm: 700_000, volume_ml: 4 * metre_ml },
  ]

  expect pipe.held_ml() == 7 * metre_ml
}

test "a pool can push a front into the next pool, and that one to the outlet" {
  var pipe = Pipe.new(kilometre)
  _ = pipe.step(pouring([metres(50, 900), metres(60, 940)]), level, no_holdup)
  report = pipe.step(seconds(5000, [metres(7)]), level, no_holdup)
  expect report.arrivals
    == [Arrival { id: report.entered[0], volume_ml: 117 * metre_ml, time_ms: 893_000 }]
}

test "a slug that grows in a dip can reach the one ahead" {
  var pipe = Pipe.new(kilometre)
  _ = pipe.step(pouring([metres(30)]), one_hill, no_holdup)
  report = pipe.step(seconds(20, [metres(10, 210), metres(10, 180)]), one_hill, no_holdup)
  expect report.merges.map(merge => (merge.behind_ml, merge.ahead_ml))
    == [(40 * metre_ml, 10 * metre_ml)]
}

test "a merge that pushes a front to the outlet brings the pool on the way" {
  var pipe = Pipe.new(kilometre)
  _ = pipe.step(pouring([metres(110, 800), metres(300, 980)]), level, no_holdup)

  // After 10 s the slug behind scoops up the first pool, and runs far into the one ahead.
  report = pipe.step(seconds(100, [metres(10, 780), metres(100, 820)]), level, no_holdup)
  expect report.arrivals
    == [Arrival { id: report.entered[1], volume_ml: 520 * metre_ml, time_ms: 10_000 }]
  expect pipe.pools().is_empty()
}

test "a new slug brings the pool under it, whether or not it reaches the outlet by itself" {
  var pipe = Pipe.new(kilometre)
  _ = pipe.step(pouring([metres(300, 900)]), level, no_holdup)
  length_m = each(199, 200)
  report = pipe.step(seconds(each(1, 0), [metres(length_m, 800)]), level, no_holdup)
  expect report.arrivals
    == [Arrival { id: report.entered[0], volume_ml: (length_m + 300) * metre_ml, time_ms: 0 }]
}

test "liquid that pushes slugs to the outlet does so at once, even in a day without gas" {
  var pipe = Pipe.new(kilometre)
  ids = pipe.step(seconds(0, [metres(10, 800), metres(100, 820)]), level, no_holdup).entered
  flow = Flow { duration_ms: 86_400_000, gas_mm_per_s: 0, loose_liquid: [metres(110, 800)] }
  expect pipe.step(flow, level, no_holdup).arrivals
    == [Arrival { id: ids[1], volume_ml: 220 * metre_ml, time_ms: 0 }]
}

test "loose liquid is refused outside the pipe, below nothing or without room" {
  var pipe = Pipe.new(kilometre)
  expect pipe.step(pouring([metres(1, each(-1, 1000))]), level, no_holdup) fails :outside_pipe(_)
  expect pipe.step(pouring([Inflow { volume_ml: -1 }]), level, no_holdup) fails :bad_volume(_)
  both = Flow { ..seconds(1, [metres(600)]), loose_liquid: [metres(401)] }
  expect pipe.step(both, level, no_holdup) fails :overfull
  expect pipe.held_ml() == 0
}

test "room is judged as a step begins, though a slug would leave during it" {
  var pipe = Pipe.new(narrow_kilometre)
  _ = pipe.step(lasting(0, [liquid(30_000_000, 0)]), level, no_holdup)
  too_much = Flow { ..lasting(60_000), loose_liquid: [liquid(1_416_001, 0)] }
  expect pipe.step(too_much, level, no_holdup) fails :overfull
  expect volumes_and_times(pipe.step(lasting(60_000), level, no_holdup)) == [(30_000_000, 22_536)]
}

test "loose liquid finds its own dip, whichever slopes earlier steps have sent it down" {
  var pipe = Pipe.new(narrow_kilometre)
  for number, at_mm in [250_000, 350_000, 150_000, 299_999, 300_000, 0, 999_999] {
    flow = Flow { ..lasting(0), loose_liquid: [Inflow { volume_ml: 1 << number, at_mm }] }
    _ = pipe.step(flow, two_dips, no_holdup)
  }

  expect pipe.pools()
    == [Pool { at_mm: 100_000, volume_ml: 45 }, Pool { at_mm: 500_000, volume_ml: 82 }]
}
