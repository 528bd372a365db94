import slugfront { Arrival, Flow, Inflow, Layout, Pipe, Pool }
import ./helpers { kilometre, metre_ml, metres, one_hill, pouring, seconds, tenth_holdup }

fn volumes(pipe: Pipe) -> List<Int> { pipe.slugs().map(slug => slug.volume_ml) }

test "a slug thins on a climb and nowhere else, and what it loses runs back to the dip" {
  var pipe = Pipe.new(kilometre)
  _ = pipe.step(seconds(200, [metres(50)]), one_hill, tenth_holdup)
  expect pipe.slugs()[0].tail_mm == 180_000 and volumes(pipe) == [50 * metre_ml]

  // Its tail climbs 70 m, and leaves a tenth of that behind.
  _ = pipe.step(seconds(100), one_hill, tenth_holdup)
  expect volumes(pipe) == [43 * metre_ml] and pipe.slugs()[0].front_mm == 313_000
  expect pipe.pools() == [Pool { at_mm: 200_000, volume_ml: 7 * metre_ml }]

  // The climb is 200 m long, give or take the millisecond in which the tail crosses each end.
  report = pipe.step(seconds(1000), one_hill, tenth_holdup)
  expect (report.delivered_ml() - 30 * metre_ml).abs() <= 20
  expect pipe.pools() == [Pool { at_mm: 200_000, volume_ml: 50 * metre_ml - report.delivered_ml() }]
}

test "a slug that's too small for a climb drains, and the next one grows by it in the dip" {
  var pipe = Pipe.new(kilometre)
  report = pipe.step(seconds(1000, [metres(15)]), one_hill, tenth_holdup)
  expect report.drained == report.entered and report.arrivals.is_empty()
  expect pipe.pools() == [Pool { at_mm: 200_000, volume_ml: 15 * metre_ml }]

  _ = pipe.step(seconds(200, [metres(19)]), one_hill, tenth_holdup)
  expect volumes(pipe) == [19 * metre_ml]
  _ = pipe.step(seconds(2), one_hill, tenth_holdup)
  expect volumes(pipe) == [34 * metre_ml] and pipe.pools().is_empty()
}

test "a slug that starts halfway up a climb drains to its foot" {
  var pipe = Pipe.new(kilometre)
  _ = pipe.step(seconds(1000, [metres(5, 305)]), one_hill, tenth_holdup)
  expect pipe.pools() == [Pool { at_mm: 200_000, volume_ml: 5 * metre_ml }]
}

test "a new slug sheds to the foot of its own terrain, though loose liquid ran down another" {
  var pipe = Pipe.new(kilometre)
  _ = pipe.step(pouring([metres(1, 350)]), at_mm => at_mm / 20, tenth_holdup)
  _ = pipe.step(seconds(1000, [metres(5, 305)]), one_hill, tenth_holdup)
  expect pipe.pools()
    == [Pool { at_mm: 0, volume_ml: metre_ml }, Pool { at_mm: 200_000, volume_ml: 5 * metre_ml }]
}

test "a pipe that climbs from its inlet keeps a pool there for the next slug" {
  var pipe = Pipe.new(kilometre)
  _ = pipe.step(seconds(1000, [metres(5)]), at_mm => at_mm / 100, tenth_holdup)
  expect pipe.pools() == [Pool { at_mm: 0, volume_ml: 5 * metre_ml }]
  _ = pipe.step(seconds(10, [metres(5)]), at_mm => at_mm / 100, tenth_holdup)
  expect volumes(pipe) == [10 * metre_ml - 63_617]
}

test "steps that each lose less than a millilitre add up" {
  var pipe = Pipe.new(Layout { length_mm: 10_000, diameter_mm: 25 })
  _ = pipe.step(seconds(0, [Inflow { volume_ml: 1000 }]), at_mm => at_mm, tenth_holdup)
  for _ in 0..1000 {
    _ = pipe.step(Flow { duration_ms: 1, gas_mm_per_s: 1000 }, at_mm => at_mm, tenth_holdup)
  }

  // 900 mm of this pipe hold 441 ml.
  expect volumes(pipe) == [1000 - 44]
}

test "the holdup lookup is given the tail's segment, the gas's velocity and the slope" {
  var pipe = Pipe.new(kilometre)
  flow = Flow {
    duration_ms: 1000,
    gas_mm_per_s: 2500,
    new_slugs: [metres(50, 191), metres(5, 301)],
  }

  _ = pipe.step(flow, one_hill, (at_mm, gas, inclination) => match (at_mm, gas, inclination) {
    (195_000, 2500, -50_000) => 200_000
    (305_000, 2500, 50_000) => 600_000
    else => panic("an unexpected question")
  })

  expect pipe.slugs().map(slug => slug.tail_mm) == [193_000, 302_000]
}

test "a slug that drains just short of a crest doesn't get the pool beyond it" {
  var pipe = Pipe.new(Layout { length_mm: 1000, diameter_mm: 300, segment_mm: 10 })

  // Its one millisecond would take it 30 mm, over the crest at 10 mm and the dip at 20 mm.
  flow = Flow {
    duration_ms: 1,
    gas_mm_per_s: 60_000,
    new_slugs: [Inflow { volume_ml: 300 }],
    loose_liquid: [Inflow { volume_ml: 900, at_mm: 20 }],
  }

  report = pipe.step(flow, at_mm => if at_mm == 10 { 5 } else { 0 }, (_, _, _) => 500_000)
  expect report.drained == report.entered
  expect pipe.pools() == [Pool { at_mm: 0, volume_ml: 300 }, Pool { at_mm: 20, volume_ml: 900 }]
}

test "a slug that drains by the outlet doesn't make the next one late" {
  var pipe = Pipe.new(kilometre)

  // Only the last 10 m climb. The small slug drains there in 0.1 s, long before the other's front
  // gets to it. That front has 5 m to go, less the millimetre that the small one's liquid adds.
  flow = seconds(60, [Inflow { volume_ml: 60, at_mm: 999_000 }, metres(25, 970)])
  report = pipe.step(flow, at_mm => max(at_mm, 990_000), (_, _, slope) => min(slope, 990_000))
  expect report.drained == [report.entered[0]] and report.merges.is_empty()
  expect report.arrivals
    == [Arrival { id: report.entered[1], volume_ml: 25 * metre_ml + 60, time_ms: 4999 }]
}

test "a leading slug that drains is reported before one behind it that drains later" {
  var pipe = Pipe.new(kilometre)
  flow = seconds(10, [
    Inflow { volume_ml: 100, at_mm: 350_000 },
    Inflow { volume_ml: 9000, at_mm: 250_000 },
  ])
  report = pipe.step(flow, one_hill, tenth_holdup)
  expect report.drained == report.entered
}
