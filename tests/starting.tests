import slugfront { Arrival, Flow, Inflow, Merge, Pipe, Pool, Report, Start }
import ./helpers { climb_holdup, level, liquid, listed, narrow_kilometre, no_holdup, one_dip, run }

// Returns a step with a plug of 100 L, in which the gas goes at 2 m/s.
fn plugged(duration_ms: Int, take loose_liquid: List<Inflow> = []) -> Flow {
  Flow { duration_ms, gas_mm_per_s: 2000, loose_liquid, plug_ml: 100_000 }
}

fn places_and_volumes(starts: [Start]) -> List<(Int, Int)> {
  starts.map(start => (start.at_mm, start.volume_ml))
}

test "the millilitre that fills a dip starts a slug, which leaves about the reserve behind" {
  var pipe = Pipe.new(narrow_kilometre)
  expect run(edit pipe, plugged(1000, [liquid(414_159, 100)])) == Report {}

  report = run(edit pipe, plugged(0, [liquid(1, 100)]))
  id = pipe.slugs()[0].id
  expect report
    == Report { starts: [Start { id, at_mm: 400_000, volume_ml: 414_160, time_ms: 1000 }] }
  expect listed(pipe) == [(id, 400_000, 413_184, 414_160)] and pipe.pools().is_empty()
  expect pipe.fate(id) == :in_pipe

  arrival = Arrival { id, volume_ml: 99_999, time_ms: 304_672 }
  expect run(edit pipe, plugged(400_000)) == Report { arrivals: [arrival] }
  expect pipe.pools() == [Pool { at_mm: 400_000, volume_ml: 314_161 }]
  expect pipe.fate(id) == :arrived(arrival)
}

test "faster gas blows out a dip that was waiting" {
  var pipe = Pipe.new(narrow_kilometre)
  expect run(edit pipe, plugged(1000, [liquid(400_000, 400)])) == Report {}

  report = run(edit pipe, Flow { ..plugged(200_000), gas_mm_per_s: 4000 })
  id = report.starts[0].id
  expect report.starts == [Start { id, at_mm: 400_000, volume_ml: 400_000, time_ms: 1000 }]
  expect report.arrivals == [Arrival { id, volume_ml: 211_503, time_ms: 150_864 }]
}

test "nothing starts without gas, without a plug or with the largest one, and a plug of 0 is refused" {
  var pipe = Pipe.new(narrow_kilometre)
  expect run(edit pipe, Flow { ..plugged(1000, [liquid(900_000, 400)]), gas_mm_per_s: 0 })
    == Report {}
  expect run(edit pipe, Flow { duration_ms: 1000, gas_mm_per_s: 2000 }) == Report {}
  expect run(edit pipe, Flow { ..plugged(1000), plug_ml: Int.max_value() }) == Report {}

  plug_ml = each(0, -1, Int.min_value())
  bad = Flow { ..plugged(1000, [liquid(1, 400)]), gas_mm_per_s: each(2000, 0), plug_ml }
  expect run(edit pipe, bad) fails :bad_plug(_)
  expect pipe.time_ms() == 3000 and pipe.slugs().is_empty()
  expect pipe.pools() == [Pool { at_mm: 400_000, volume_ml: 900_000 }]
}

test "a slug scoops a full pool before it can start" {
  var pipe = Pipe.new(narrow_kilometre)
  flow = Flow { ..plugged(0, [liquid(900_000, 400)]), new_slugs: [liquid(50_000, 399)] }
  report = run(edit pipe, flow)
  expect report.starts.is_empty()
  expect pipe.slugs().map(slug => (slug.id, slug.volume_ml)) == [(report.entered[0], 950_000)]
}

test "full pools start all at once, and only then merge and scoop" {
  var pipe = Pipe.new(narrow_kilometre)
  report =
    run(edit pipe, plugged(0, [liquid(600_000, 700), liquid(100_000, 710), liquid(50_000, 720)]))
  expect places_and_volumes(report.starts) == [(700_000, 600_000), (710_000, 100_000)]
  behind = report.starts[0].id
  ahead = report.starts[1].id
  expect report.merges
    == [Merge { ahead, behind, ahead_ml: 100_000, behind_ml: 600_000, merged_ml: 700_000 }]
  expect listed(pipe) == [(ahead, 700_000, 723_874, 750_000)]
  expect pipe.fate(behind) == :merged(report.merges[0]) and pipe.survivor_of(behind) == ahead
}

test "a slug at the outlet isn't delivered until those that start have had their chance to merge" {
  var pipe = Pipe.new(narrow_kilometre)
  flow = Flow { ..plugged(0, [liquid(200_000, 990)]), new_slugs: [liquid(200_000, 995)] }
  report = run(edit pipe, flow)
  [entered] = report.entered else panic("only the caller's slug entered")
  expect places_and_volumes(report.starts) == [(990_000, 200_000)]
  expect report.merges.map(merge => (merge.behind, merge.ahead)) == [(report.starts[0].id, entered)]
  expect report.arrivals == [Arrival { id: entered, volume_ml: 400_000, time_ms: 0 }]
}

test "a line that's only fed condensate delivers slugs on every day of a week" {
  var pipe = Pipe.new(narrow_kilometre), delivered_ml = 0
  for _ in 0..7 {
    var start_count = 0, arrival_count = 0
    for _ in 0..24 * 60 {
      report = run(edit pipe, plugged(60_000, [liquid(30_000, 100)]))
      start_count += report.starts.size
      arrival_count += report.arrivals.size
      delivered_ml += report.delivered_ml()
    }

    expect start_count > 0 and arrival_count > 0
  }

  expect delivered_ml + pipe.held_ml() == 302_400_000
}

test "a pool that fills later in a step waits for the next" {
  var pipe = Pipe.new(narrow_kilometre)
  _ = run(edit pipe, plugged(0, [liquid(400_000, 400)]))

  // The slug enters halfway up the climb, and drains back into the dip.
  report = run(edit pipe, Flow { ..plugged(100_000), new_slugs: [liquid(50_000, 500)] })
  expect report.starts.is_empty() and report.drained == report.entered
  expect places_and_volumes(run(edit pipe, plugged(0)).starts) == [(400_000, 450_000)]
}

test "a slug that starts with next to nothing over its reserve may drain, and start again" {
  var pipe = Pipe.new(narrow_kilometre)
  first = run(edit pipe, Flow { ..plugged(400_000, [liquid(314_161, 400)]), plug_ml: 1 })
  expect first.drained == [first.starts[0].id]

  second = run(edit pipe, Flow { ..plugged(0), plug_ml: 1 })
  expect places_and_volumes(second.starts) == [(400_000, 314_161)]
  expect second.starts[0].id != first.starts[0].id
}

test "a pipe with no room left still starts its slug" {
  var pipe = Pipe.new(narrow_kilometre)
  all_ml = narrow_kilometre.capacity_ml()
  _ = run(edit pipe, Flow { ..plugged(0, [liquid(all_ml, 400)]), plug_ml: none })
  report = run(edit pipe, plugged(0))
  expect places_and_volumes(report.starts) == [(400_000, all_ml)]
    and report.delivered_ml() == all_ml
}

test "a pool that another terrain left halfway up a climb only has the rest of it in reserve" {
  var pipe = Pipe.new(narrow_kilometre)
  _ = pipe.step(Flow { ..plugged(0, [liquid(257_079, 500)]), plug_ml: none }, _ => 0, climb_holdup)
  expect run(edit pipe, plugged(0)).starts.is_empty()
  report = run(edit pipe, Flow { ..plugged(0), plug_ml: 99_999 })
  expect places_and_volumes(report.starts) == [(500_000, 257_079)]
}

test "a holdup that changes anywhere on the climb counts in the very next step" {
  var pipe = Pipe.new(narrow_kilometre)
  expect run(edit pipe, plugged(1000, [liquid(400_000, 400)])) == Report {}

  // With one of its 20 segments dry, the climb's reserve is 298,452 ml.
  dry_mm = 405_000 + each(0..20) * 10_000
  report = pipe.step(plugged(0), one_dip, (at_mm, _, _) => if at_mm == dry_mm { 0 } else { 50_000 })
  expect places_and_volumes(report.starts) == [(400_000, 400_000)]
}

test "a level line fills without starting a slug, until the plug is no more than a segment holds" {
  var pipe = Pipe.new(narrow_kilometre)
  everywhere = List.filled_by(100, number => liquid(314_160, number * 10))
  expect pipe.step(Flow { ..plugged(0, everywhere), plug_ml: 400_000 }, level, no_holdup)
    == Report {}
  one_more = Flow { ..plugged(0, [liquid(1, 0)]), plug_ml: 400_000 }
  expect pipe.step(one_more, level, no_holdup) fails :overfull

  report = pipe.step(Flow { ..plugged(0), plug_ml: 314_160 }, level, no_holdup)
  expect report.starts.size == 100 and report.merges.size == 99
  expect report.arrivals
    == [Arrival { id: report.starts[99].id, volume_ml: 31_416_000, time_ms: 0 }]
}
