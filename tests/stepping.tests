import slugfront { Arrival, Flow, Inflow, Merge, Pipe, Refusal }
import ./helpers { kilometre, level, listed, metre_ml, metres, no_holdup, seconds }

test "new slugs take their places in order, and move in the step that they enter" {
  var pipe = Pipe.new(kilometre)
  report = pipe.step(seconds(5, [metres(10, 500), metres(20)]), level, no_holdup)
  [ahead, behind] = report.entered else panic("two slugs entered")
  expect listed(pipe)
    == [(behind, 5000, 25_000, 20 * metre_ml), (ahead, 505_000, 515_000, 10 * metre_ml)]
  expect pipe.held_ml() == 30 * metre_ml and pipe.time_ms() == 5000
}

test "slugs arrive whole, each at the time when its front reaches the outlet" {
  var pipe = Pipe.new(kilometre)
  ids = pipe.step(seconds(100, [metres(13, 500), metres(27)]), level, no_holdup).entered
  report = pipe.step(seconds(5000), level, no_holdup)
  expect report.arrivals == [
    Arrival { id: ids[0], volume_ml: 13 * metre_ml, time_ms: 487_000 },
    Arrival { id: ids[1], volume_ml: 27 * metre_ml, time_ms: 973_000 },
  ]

  expect report.delivered_ml() == 40 * metre_ml
  expect pipe.held_ml() == 0 and pipe.time_ms() == 5_100_000
}

test "slugs that are close together at the outlet don't merge on the way out" {
  var pipe = Pipe.new(kilometre)
  flow = seconds(60, [
    Inflow { volume_ml: 70, at_mm: 994_998 },
    Inflow { volume_ml: 70, at_mm: 995_000 },
  ])
  report = pipe.step(flow, level, no_holdup)
  expect report.merges.is_empty()
  expect report.arrivals.map(arrival => arrival.time_ms) == [4999, 5001]
}

test "a slug that's slowed is caught by the one behind, even if it would pull away later in the step" {
  var pipe = Pipe.new(kilometre)
  flow = seconds(2000, [metres(10, 100), metres(20, 50)])
  report =
    pipe.step(flow, level, (at_mm, _, _) => if 200_000 < at_mm < 300_000 { 800_000 } else { 0 })
  [ahead, behind] = report.entered else panic("two slugs entered")
  expect report.merges == [
    Merge {
      ahead,
      behind,
      ahead_ml: 10 * metre_ml,
      behind_ml: 20 * metre_ml,
      merged_ml: 30 * metre_ml,
    },
  ]

  expect report.arrivals.map(arrival => (arrival.id, arrival.volume_ml)) == [(ahead, 30 * metre_ml)]
}

test "liquid that enters behind a slug at the inlet joins it" {
  var pipe = Pipe.new(kilometre)
  first = pipe.step(seconds(0, [metres(10)]), level, no_holdup).entered[0]
  report = pipe.step(seconds(0, [metres(5)]), level, no_holdup)
  expect report.merges.map(merge => (merge.behind, merge.ahead)) == [(report.entered[0], first)]
  expect listed(pipe) == [(first, 0, 15_000, 15 * metre_ml)]
}

test "a new slug that reaches the outlet arrives at once" {
  var pipe = Pipe.new(kilometre)
  inflow = each(metres(1000), metres(10, 990), metres(500, 999))
  report = pipe.step(seconds(0, [inflow]), level, no_holdup)
  expect report.arrivals
    == [Arrival { id: report.entered[0], volume_ml: inflow.volume_ml, time_ms: 0 }]
}

test "a step with a bad inflow is refused, and lets in none of the good ones" {
  var pipe = Pipe.new(kilometre)
  id = pipe.step(seconds(1, [metres(600)]), level, no_holdup).entered[0]
  good = metres(300, 650)

  outside = Inflow { volume_ml: 1, at_mm: each(-1, 1_000_000) }
  expect pipe.step(seconds(1, [good, outside]), level, no_holdup) fails :outside_pipe(_)
  empty = Inflow { volume_ml: each(0, -1) }
  expect pipe.step(seconds(1, [good, empty]), level, no_holdup) fails :bad_volume(_)
  huge = Inflow { volume_ml: each(100 * metre_ml + 1, Int.max_value()) }
  expect pipe.step(seconds(1, [good, huge]), level, no_holdup) fails :overfull
  forever = Flow { duration_ms: Int.max_value(), gas_mm_per_s: 0, new_slugs: [good] }
  expect pipe.step(forever, level, no_holdup) fails :clock_overflow

  expect listed(pipe) == [(id, 1000, 601_000, 600 * metre_ml)] and pipe.time_ms() == 1000
}

test "a refusal says what was wrong" {
  inflow = Inflow { volume_ml: -5, at_mm: 70 }
  expect "{Refusal.outside_pipe(inflow)}" == "liquid can't enter at 70 mm, which isn't in the pipe"
  expect "{Refusal.bad_volume(inflow)}" == "-5 ml is too little to enter at 70 mm"
  expect "{Refusal.overfull}" == "the pipe has no room for the liquid that enters"
  expect "{Refusal.clock_overflow}"
    == "the step would run the pipe's clock past its last millisecond"
  expect "{Refusal.bad_plug(0)}" == "a plug has to be at least 1 ml, and not 0 ml"
}
