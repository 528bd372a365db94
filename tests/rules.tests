// Checks the rules in NOTES.md after every step and correction of generated runs.

import slugfront { Flow, Inflow, Layout, Pipe, Report, SlugId }
import ./helpers { pouring }
import ./worlds { Percent, Reading, Step, World }

fn entering_ml(flow: Flow) -> Int {
  (flow.new_slugs + flow.loose_liquid).sum(inflow => inflow.volume_ml)
}

fn expect_rules(before: Pipe, flow: Flow, report: Report, after: Pipe) {
  held_ml = after.slugs().sum(slug => slug.volume_ml) + after.pools().sum(pool => pool.volume_ml)
  expect after.held_ml() == held_ml
  expect entering_ml(flow) - report.delivered_ml() == held_ml - before.held_ml()
  expect report.merges.all(merge => merge.merged_ml == merge.ahead_ml + merge.behind_ml)

  var free_from_mm = 0
  for slug in after.slugs() {
    expect free_from_mm <= slug.tail_mm < slug.front_mm < after.layout().length_mm
    spare_mm3 = (slug.front_mm - slug.tail_mm) * after.layout().area_mm2() - slug.volume_ml * 1000
    expect 0 <= spare_mm3 < after.layout().area_mm2()
    expect not after.pools().any(pool => slug.tail_mm <= pool.at_mm <= slug.front_mm)
    free_from_mm = slug.front_mm + 1
  }

  times = report.arrivals.map(arrival => arrival.time_ms)
  expect after.time_ms() == before.time_ms() + flow.duration_ms
  expect ([before.time_ms()] + times + [after.time_ms()]).is_sorted()
  expect after.pools().all(pool => 0 <= pool.at_mm < after.layout().length_mm)

  expect report.entered.size == flow.new_slugs.size
  expect_every_slug_accounted_for(before, report, after)
  if flow.duration_ms == 0 { expect_no_slug_thinned(before, flow, report, after) }
}

// Follows each slug's liquid through the merges, and expects to find at least as much each time.
fn expect_no_slug_thinned(before: Pipe, flow: Flow, report: Report, after: Pipe) {
  var least_ml = Map.of(before.slugs(), slug => (slug.id, slug.volume_ml))
  for at, id in report.entered { least_ml[id] = flow.new_slugs[at].volume_ml }
  for start in report.starts { least_ml[start.id] = start.volume_ml }
  for merge in report.merges {
    expect least_ml.get(merge.behind) is some(behind_ml) and merge.behind_ml >= behind_ml
    expect least_ml.get(merge.ahead) is some(ahead_ml) and merge.ahead_ml >= ahead_ml
    least_ml[merge.ahead] = merge.merged_ml
  }

  expect report.drained.is_empty()
  expect report.arrivals.all(
    arrival => least_ml.get(arrival.id) is some(ml) and arrival.volume_ml >= ml
  )
  expect after.slugs().all(slug => least_ml.get(slug.id) is some(ml) and slug.volume_ml >= ml)
}

fn expect_every_slug_accounted_for(before: Pipe, report: Report, after: Pipe) {
  started = report.starts.map(start => start.id)
  expect (report.entered + started).all(id => before.fate(id) is none)

  seen = before.slugs().map(slug => slug.id) + report.entered + started
  remaining = after.slugs().map(slug => slug.id)
  absorbed = report.merges.map(merge => merge.behind)
  finished = report.arrivals.map(arrival => arrival.id) + report.drained
  expect numbers(seen) == numbers(remaining + absorbed + finished)

  expect remaining.all(id => after.fate(id) == :in_pipe)
  expect report.merges.all(merge => after.fate(merge.behind) == :merged(merge))
  expect report.arrivals.all(arrival => after.fate(arrival.id) == :arrived(arrival))
  expect report.drained.all(id => after.fate(id) == :drained)
  expect seen.all(id => after.survivor_of(id) is some(last) and (remaining + finished).has(last))
}

fn numbers(ids: [SlugId]) -> List<u64> { ids.map(id => id.number()).sorted() }

test "the rules hold after every step" (world: World, steps: List<(Step, Bool)>, room: Percent?) {
  var pipe = Pipe.new(world.layout())

  // A pipe that began dry would seldom fill up and refuse a step.
  if room is some(share) {
    liquid = Inflow { volume_ml: world.layout().capacity_ml() * (100 - share) / 100 }
    _ = world.run(edit pipe, pouring([liquid]))
  }

  for (step, should_forget) in steps {
    if should_forget { pipe.forget_finished() }
    before = copy pipe
    flow = world.flow(step)
    fits = pipe.held_ml() + entering_ml(flow) <= world.layout().capacity_ml()
    report = world.run(edit pipe, flow) catch refusal {
      expect refusal == :overfull and not fits
      expect pipe.slugs() == before.slugs() and pipe.pools() == before.pools()
      expect pipe.time_ms() == before.time_ms()
      continue
    }

    expect fits
    expect_rules(before, flow, report, pipe)
  }
}

test "the rules hold in steps of 0 ms on a line that's been running" (
  world: World,
  steps: List<Step>,
) {
  var pipe = Pipe.new(world.layout())
  for step in steps {
    before = copy pipe
    flow = Flow { ..world.flow(step), duration_ms: 0 }
    report = world.run(edit pipe, flow) catch :overfull { continue }
    expect_rules(before, flow, report, pipe)
    _ = world.run(edit pipe, Flow {
      duration_ms: step.duration_ms,
      gas_mm_per_s: step.gas_mm_per_s,
    })
  }
}

test "a correction keeps the rules of a step of 0 ms, or is refused and changes nothing" (
  world: World,
  steps: List<(Step, Reading, Bool)>,
) {
  var pipe = Pipe.new(world.layout()), ids = List<SlugId>()
  for (step, reading, should_forget) in steps {
    stepped = world.run(edit pipe, world.flow(step)) catch :overfull { continue }
    ids.extend(stepped.entered + stepped.starts.map(start => start.id))
    if should_forget { pipe.forget_finished() }
    if ids.is_empty() { continue }

    // The slug may be gone, and the place may be up to a tenth of the pipe beyond either end.
    id = ids[ids.size - 1 - reading.which % ids.size]
    tail_mm = world.length_mm * (reading.at * 12 - 100) / 1000
    is_inside = 0 <= tail_mm < world.length_mm
    before = copy pipe
    report = pipe.correct(id, tail_mm) catch refusal {
      expect refusal == if is_inside { :not_in_pipe(id) } else { :bad_place(tail_mm) }
      expect not is_inside or before.fate(id) != :in_pipe
      expect pipe.slugs() == before.slugs() and pipe.pools() == before.pools()
      expect pipe.time_ms() == before.time_ms()
      expect ids.all(each => pipe.fate(each) == before.fate(each))
      continue
    }

    expect is_inside and before.fate(id) == :in_pipe and report.starts.is_empty()
    expect_rules(before, pouring([]), report, pipe)
  }
}

test "a plug changes nothing in a step that starts no slug" (world: World, steps: List<Step>) {
  var pipe = Pipe.new(world.layout())
  for step in steps {
    var unplugged = copy pipe
    flow = world.flow(step)
    report = world.run(edit pipe, flow) catch :overfull { continue }
    if report.starts.is_empty() {
      expect world.run(edit unplugged, Flow { ..flow, plug_ml: none }) == report
      expect unplugged.slugs() == pipe.slugs() and unplugged.pools() == pipe.pools()
    }
  }
}

test "where the pipe never climbs, no slug thins" (world: World, steps: List<Step>) {
  var pipe = Pipe.new(world.layout())
  for step in steps {
    flow = world.flow(step)
    pooled_ml = pipe.pools().sum(pool => pool.volume_ml) + flow.loose_liquid.sum(it => it.volume_ml)
    report = pipe.step(
      flow,
      at_mm => -(at_mm / 300),
      (at_mm, gas, inclination) => { world.holdup(at_mm, gas, inclination) },
    ) catch :overfull {
      continue
    }

    expect report.drained.is_empty() and pipe.pools().sum(pool => pool.volume_ml) <= pooled_ml
  }
}

test "the largest pipe, the steepest terrain and the fastest gas don't overflow" {
  layout = Layout {
    length_mm: 10_000_000_000,
    diameter_mm: each(1, 10_000),
    segment_mm: 10_000_000,
  }

  third_ml = layout.capacity_ml() / 3
  flow = Flow {
    duration_ms: Int.max_value(),
    gas_mm_per_s: each(1, 1_000_000),
    new_slugs: [
      Inflow { volume_ml: third_ml },
      Inflow { volume_ml: third_ml, at_mm: 4_000_000_000 },
    ],
    loose_liquid: [Inflow { volume_ml: third_ml, at_mm: 9_999_999_999 }],
    plug_ml: each(none, 1, Int.max_value()),
  }

  held_up = each(0, 900_000)
  var pipe = Pipe.new(layout)
  report = pipe.step(flow, sawtooth, (_, _, _) => held_up)
  expect_rules(Pipe.new(layout), flow, report, pipe)
  expect pipe.slugs().is_empty()
}

fn sawtooth(at_mm: Int) -> Int {
  if at_mm / 10_000_000 % 2 == 0 { -1_000_000_000_000 } else { 1_000_000_000_000 }
}
