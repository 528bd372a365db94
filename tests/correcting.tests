import slugfront { Arrival, Flow, Inflow, Pipe, Pool, Report, SlugId }
import ./helpers {
  climb_holdup, lasting, level, liquid, listed, narrow_kilometre, no_holdup, run, two_dips,
}

fn run_on(edit pipe: Pipe) -> List<Arrival> { run(edit pipe, lasting(600_000)).arrivals }

// Returns a pipe 10 s after a slug of 500 L entered at its inlet along with this liquid, and that
// slug's id.
fn running(other_slugs: [Inflow] = [], take loose_liquid: List<Inflow> = []) -> (Pipe, SlugId) {
  var pipe = Pipe.new(narrow_kilometre)
  flow = Flow { ..lasting(10_000), new_slugs: [liquid(500_000, 0)] + other_slugs, loose_liquid }
  id = run(edit pipe, flow).entered[0]
  (pipe, id)
}

test "a slug that's corrected forward is there at once, and arrives sooner" {
  var (pipe, id) = running()
  var uncorrected = copy pipe
  expect pipe.correct(id, 100_000) == Report {}
  expect listed(pipe) == [(id, 100_000, 115_916, 500_000)] and pipe.time_ms() == 10_000
  expect run_on(edit pipe) == [Arrival { id, volume_ml: 185_839, time_ms: 462_306 }]
  expect run_on(edit uncorrected) == [Arrival { id, volume_ml: 185_839, time_ms: 502_306 }]
}

test "a slug that's corrected back to the inlet arrives later" {
  var (pipe, id) = running()
  expect pipe.correct(id, 0) == Report {}
  expect run_on(edit pipe) == [Arrival { id, volume_ml: 185_839, time_ms: 512_306 }]
}

test "a slug that's corrected past a dip and a climb takes nothing and loses nothing" {
  var (pipe, id) = running(loose_liquid: [liquid(50_000, 400)])
  expect pipe.correct(id, 700_000) == Report {}
  expect run_on(edit pipe) == [Arrival { id, volume_ml: 500_000, time_ms: 152_042 }]
  expect pipe.pools() == [Pool { at_mm: 400_000, volume_ml: 50_000 }]
}

test "a slug that's corrected onto a climb only thins on the rest of it, and sheds to its foot" {
  var (pipe, id) = running()
  expect pipe.correct(id, 500_000) == Report {}
  expect run_on(edit pipe) == [Arrival { id, volume_ml: 342_920, time_ms: 257_174 }]
  expect pipe.pools() == [Pool { at_mm: 400_000, volume_ml: 157_080 }]
}

test "a slug that's corrected off a climb thins no more" {
  var (pipe, id) = running()
  _ = run(edit pipe, lasting(245_000))
  expect pipe.slugs().map(slug => (slug.tail_mm, slug.volume_ml)) == [(504_500, 335_852)]

  expect pipe.correct(id, 800_000) == Report {}
  expect run_on(edit pipe) == [Arrival { id, volume_ml: 335_852, time_ms: 349_655 }]
  expect pipe.pools() == [Pool { at_mm: 400_000, volume_ml: 164_148 }]
}

test "a correction leaves the other slugs alone" {
  var (pipe, id) = running([liquid(200_000, 800)])
  other = pipe.slugs()[1].id
  expect pipe.correct(id, 100_000) == Report {}
  expect run_on(edit pipe) == [
    Arrival { id: other, volume_ml: 200_000, time_ms: 96_817 },
    Arrival { id, volume_ml: 185_839, time_ms: 462_306 },
  ]
}

test "a place outside the pipe is refused, and so is a slug that has arrived or been forgotten" {
  var (pipe, id) = running()
  outside_mm = each(-1, 1_000_000, Int.min_value(), Int.max_value())
  expect pipe.correct(id, outside_mm) fails :bad_place(_)
  expect listed(pipe) == [(id, 20_000, 35_916, 500_000)]

  expect run_on(edit pipe).map(arrival => arrival.id) == [id]
  expect pipe.correct(id, 100_000) fails :not_in_pipe(_)
  pipe.forget_finished()
  expect pipe.correct(id, 100_000) fails :not_in_pipe(_)
}

test "of two slugs that have merged, only the survivor can be corrected" {
  var pipe = Pipe.new(narrow_kilometre)
  flow = Flow { ..lasting(0), new_slugs: [liquid(100_000, 0), liquid(100_000, 1)] }
  [behind, ahead] = run(edit pipe, flow).entered else panic("two slugs entered")
  expect pipe.correct(behind, 100_000) fails :not_in_pipe(_)
  expect pipe.correct(ahead, 100_000) == Report {}
  expect listed(pipe) == [(ahead, 100_000, 106_367, 200_000)]
}

test "a slug that has drained can't be corrected" {
  var pipe = Pipe.new(narrow_kilometre)
  report = run(edit pipe, Flow { ..lasting(600_000), new_slugs: [liquid(100_000, 0)] })
  expect pipe.correct(report.drained[0], 100_000) fails :not_in_pipe(_)
}

test "a slug that's put on another merges with it, under the id of the one ahead" {
  var (pipe, id) = running([liquid(200_000, 700)])
  other = pipe.slugs()[1].id
  expect listed(pipe)[1] == (other, 720_000, 726_367, 200_000)

  // Its front just touches, its tail is at the other's, and its tail just touches.
  (tail_mm, behind, ahead) = each((704_084, id, other), (720_000, id, other), (726_367, other, id))
  [merge] = pipe.correct(id, tail_mm).merges else panic("there are only two slugs")
  expect (merge.behind, merge.ahead, merge.merged_ml) == (behind, ahead, 700_000)
  merged_tail_mm = min(tail_mm, 720_000)
  expect listed(pipe) == [(ahead, merged_tail_mm, merged_tail_mm + 22_282, 700_000)]
  expect pipe.fate(behind) == :merged(merge) and pipe.survivor_of(behind) == ahead
}

test "a slug that's put just clear of another stays apart from it, even if it jumps it" {
  var (pipe, id) = running([liquid(200_000, 700)])
  other = pipe.slugs()[1].id
  (tail_mm, order) = each((704_083, [id, other]), (726_368, [other, id]))
  expect pipe.correct(id, tail_mm) == Report {}
  expect pipe.slugs().map(slug => slug.id) == order
}

test "a slug that's put with its front at the outlet or beyond arrives at once" {
  var (pipe, id) = running()
  expect pipe.correct(id, 984_083) == Report {}

  arrival = Arrival { id, volume_ml: 500_000, time_ms: 10_000 }
  expect pipe.correct(id, each(984_084, 999_999)) == Report { arrivals: [arrival] }
  expect pipe.slugs().is_empty() and pipe.fate(id) == :arrived(arrival)
}

test "a slug scoops up the pool that it's put on, which can push its front to the outlet" {
  var (pipe, id) = running(loose_liquid: [liquid(7, 980), liquid(50_000, 990)])
  expect pipe.correct(id, 983_000)
    == Report { arrivals: [Arrival { id, volume_ml: 550_000, time_ms: 10_000 }] }
  expect pipe.pools() == [Pool { at_mm: 980_000, volume_ml: 7 }]
}

test "a slug that's moved back only regains what it shed if it's put on that pool" {
  var (pipe, id) = running()
  _ = run(edit pipe, lasting(245_000))
  (tail_mm, volume_ml) = each((400_001, 335_852), (100_000, 335_852), (400_000, 500_000))
  expect pipe.correct(id, tail_mm) == Report {}
  expect pipe.slugs()[0].volume_ml == volume_ml and pipe.held_ml() == 500_000
}

test "a slug that's moved to another climb sheds to that one's foot" {
  var pipe = Pipe.new(narrow_kilometre)
  (from_m, to_m) = each((150, 550), (550, 150))
  flow = Flow { ..lasting(1000), new_slugs: [liquid(500_000, from_m)] }
  id = pipe.step(flow, two_dips, climb_holdup).entered[0]
  _ = pipe.correct(id, to_m * 1000)
  _ = pipe.step(lasting(1000), two_dips, climb_holdup)

  // Each second's share is 2,984.52 ml, and the first one's fraction counts in the second.
  expect pipe.pools().map(pool => (pool.at_mm, pool.volume_ml))
    == [((from_m - 50) * 1000, 2984), ((to_m - 50) * 1000, 2985)].sorted()
}

test "a correction's refusal says what was wrong" {
  var pipe = Pipe.new(narrow_kilometre)
  id = pipe.step(lasting(600_000, [liquid(500_000, 0)]), level, no_holdup).arrivals[0].id
  (tail_mm, message) = each(
    (100_000, "slug 0 can't be corrected, since it isn't in the pipe"),
    (1_000_000, "a slug's tail can't be put at 1000000 mm, which isn't in the pipe"),
  )

  _ = pipe.correct(id, tail_mm) catch refusal {
    expect "{refusal}" == message
    return
  }

  panic("the correction wasn't refused")
}

test "a correction to where a slug is drops the fraction of a millimetre that it had gone" {
  var pipe = Pipe.new(narrow_kilometre)
  id = pipe.step(lasting(0, [liquid(500_000, 0)]), level, no_holdup).entered[0]
  (is_corrected, tail_mm) = each((false, 9), (true, 0))
  for _ in 0..10 {
    _ = pipe.step(Flow { duration_ms: 900, gas_mm_per_s: 1 }, level, no_holdup)
    if is_corrected { _ = pipe.correct(id, pipe.slugs()[0].tail_mm) }
  }

  expect pipe.slugs()[0].tail_mm == tail_mm
}

test "the order of two corrections decides whether their slugs merge" {
  var pipe = Pipe.new(narrow_kilometre)
  flow = lasting(0, [liquid(500_000, 100), liquid(500_000, 200)])
  [behind, ahead] = pipe.step(flow, level, no_holdup).entered else panic("two slugs entered")

  var ahead_first = copy pipe
  expect ahead_first.correct(ahead, 300_000) == Report {}
  expect ahead_first.correct(behind, 200_000) == Report {}

  expect pipe.correct(behind, 200_000).merges.map(merge => (merge.behind, merge.ahead))
    == [(behind, ahead)]
  expect pipe.correct(ahead, 300_000) == Report {}
  expect listed(pipe) == [(ahead, 300_000, 331_831, 1_000_000)]
}
