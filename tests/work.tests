// How much work a step does, measured by how often it calls its lookups.

import slugfront { Elevation, Flow, GasVelocity, Holdup, Inclination, Inflow, Layout, Pipe, Pool }
import ./helpers {
  kilometre, level, metre_ml, metres, no_holdup, one_hill, pouring, seconds, tenth_holdup,
}
import ./worlds { Percent, Step, World }

// A lookup can't keep a count of its own, but a test can count the calls of a port.
port Tally {
  mark() readonly
}

type NoTally {}

NoTally is Tally {
  fn mark(self) {}
}

with Tally = NoTally {}

fn counted(answer: Int) -> Int {
  Tally.mark()
  answer
}

fn full_from_100_m(at_mm: Int, _gas: GasVelocity, _inclination: Inclination) -> Holdup {
  counted(if at_mm < 100_000 { 0 } else { 1_000_000 })
}

test "a slug that has stalled costs nothing for the rest of its step" {
  var pipe = Pipe.new(kilometre)
  _ = pipe.step(seconds(86_400, [metres(10)]), level, full_from_100_m)
  expect pipe.slugs()[0].tail_mm == 100_000 and pipe.time_ms() == 86_400_000

  // It goes through ten segments, and stops in the next.
  expect Tally.mark.calls.size == 11
}

fn is_stalled(world: World, tail_mm: Int, gas: GasVelocity) -> Bool {
  start_mm = tail_mm - tail_mm % world.segment_mm
  end_mm = min(start_mm + world.segment_mm, world.length_mm)
  slope = (world.elevation(end_mm) - world.elevation(start_mm)) * 1_000_000 / (end_mm - start_mm)
  gas == 0 or world.holdup((start_mm + end_mm) / 2, gas, slope) == 1_000_000
}

test "the longest step returns, and only leaves slugs that can't move" (world: World, step: Step) {
  var pipe = Pipe.new(world.layout())
  flow = Flow { ..world.flow(step), duration_ms: Int.max_value() }
  _ = world.run(edit pipe, flow)
  expect pipe.time_ms() == Int.max_value()
  expect pipe.slugs().all(slug => is_stalled(world, slug.tail_mm, flow.gas_mm_per_s))
}

test "condensate all along a valley doesn't walk its slopes again for each drop" {
  var pipe = Pipe.new(kilometre)
  drops = List.filled_by(100, number => Inflow { volume_ml: 1, at_mm: number * 10_000 })
  _ = pipe.step(pouring(drops), at_mm => counted((at_mm - 500_000).abs() / 20), no_holdup)
  expect pipe.pools() == [Pool { at_mm: 500_000, volume_ml: 100 }]

  // Both ends of each of the 100 segments, and of the one that each drop falls in.
  expect Tally.mark.calls.size <= 2 * (100 + drops.size)
}

test "a trickle at the top of a long descent, or high on a long climb, only walks it once" {
  var pipe = Pipe.new(kilometre)
  (sign, at_mm, foot_mm) = each((-1, 0, 990_000), (1, 999_999, 0))
  flow = pouring([Inflow { volume_ml: 50, at_mm }])
  for _ in 0..100 {
    _ = pipe.step(flow, place => counted(sign * place / 200), no_holdup)
  }

  expect pipe.pools() == [Pool { at_mm: foot_mm, volume_ml: 5000 }]

  // Both ends of each of the 100 segments, and of the one that each drop falls in.
  expect Tally.mark.calls.size <= 2 * (100 + 100)
}

test "a slug that passes several segments each millisecond doesn't keep looking for its foot" {
  var pipe = Pipe.new(Layout { length_mm: 3000, diameter_mm: 300, segment_mm: 10 })
  flow = Flow { duration_ms: 100, gas_mm_per_s: 25_000, new_slugs: [Inflow { volume_ml: 1 }] }
  _ = pipe.step(flow, at_mm => counted(at_mm / 2), no_holdup)
  expect pipe.slugs()[0].tail_mm == 2500

  // Both ends of each of the 250 segments, and of the one that each millisecond starts in.
  expect Tally.mark.calls.size <= 2 * (250 + flow.duration_ms)
}

fn segment_count(world: World) -> Int { world.length_mm.ceil_div(world.segment_mm) }

test "loose liquid in any order takes one walk along the terrain, and a look or two for each drop" (
  world: World,
  places: List<Percent>,
) {
  var pipe = Pipe.new(world.layout())
  drops = places.map(at => Inflow { volume_ml: 0, at_mm: world.place_mm(at) })
  _ = pipe.step(pouring(drops), at_mm => counted(world.elevation(at_mm)), no_holdup)
  expect Tally.mark.calls.size <= 2 * (segment_count(world) + 2 * drops.size)
}

test "loose liquid takes one walk along the terrain in all, however many steps let it in" (
  world: World,
  steps: List<List<Percent>>,
) {
  var pipe = Pipe.new(world.layout())
  for places in steps {
    drops = places.map(at => Inflow { volume_ml: 0, at_mm: world.place_mm(at) })
    _ = pipe.step(pouring(drops), at_mm => counted(world.elevation(at_mm)), no_holdup)
  }

  expect Tally.mark.calls.size <= 2 * (segment_count(world) + 2 * steps.sum(places => places.size))
}

test "a slug takes one walk along the terrain, and a look or two for each millisecond" (
  world: World,
  step: Step,
  at: Percent,
) {
  var pipe = Pipe.new(world.layout())
  slug = Inflow { volume_ml: 1, at_mm: world.place_mm(at) }
  flow = Flow { ..world.flow(step), new_slugs: [slug], loose_liquid: [] }
  _ = pipe.step(flow, at_mm => counted(world.elevation(at_mm)), no_holdup)
  expect Tally.mark.calls.size <= 2 * (segment_count(world) + 2 * flow.duration_ms)
}

test "a survey takes one walk along the terrain" (world: World) {
  climbs =
    Pipe.new(world.layout()).survey(1000, at_mm => counted(world.elevation(at_mm)), no_holdup)

  // The end of each segment, and the start of each that doesn't follow a climbing one.
  climbed =
    climbs.sum(climb => (min(climb.top_mm, world.length_mm - 1) - climb.foot_mm) / world.segment_mm)
  expect Tally.mark.calls.size == 2 * segment_count(world) - climbed
}

test "a step only walks a climb if it has a plug and gas, and the pool there holds the plug" {
  var pipe = Pipe.new(kilometre)
  _ = pipe.step(pouring([metres(1)]), one_hill, no_holdup)
  (plug_ml, gas_mm_per_s) = each((none, 1000), (1, 0), (metre_ml + 1, 1000))
  flow = Flow { duration_ms: 1000, gas_mm_per_s, plug_ml }
  _ = pipe.step(flow, at_mm => counted(one_hill(at_mm)), tenth_holdup)
  expect Tally.mark.calls.is_empty()

  // Both ends of the climb's first segment, which alone holds up more than the pool can spare.
  _ = pipe.step(Flow { ..seconds(1), plug_ml: 1 }, at_mm => counted(one_hill(at_mm)), tenth_holdup)
  expect Tally.mark.calls.size == 2
}

test "a pool that's far short of its reserve doesn't walk all of a long climb" {
  var pipe = Pipe.new(Layout { length_mm: each(200_000_000, 2_000_000_000), diameter_mm: 300 })
  _ = pipe.step(pouring([Inflow { volume_ml: 230_000 }]), at_mm => at_mm / 200, no_holdup)
  flow = Flow { ..seconds(1), plug_ml: 200_000 }
  expect pipe.step(flow, at_mm => at_mm / 200, (_, _, _) => counted(5000)).starts.is_empty()

  // Each segment holds up 3,534 ml, so nine are enough to show that 30,000 ml won't do.
  expect Tally.mark.calls.size == 9
}

type SegmentCount = Int where 1 <= it <= 50

// The pool is short of what the first `count` segments and the plug need, by any amount.
test "a pool that waits costs no more if its climb is ten times as long" (
  count: SegmentCount,
  holdups: [Holdup; 3],
  share: Percent,
) {
  layout = Layout { length_mm: count * 10_000, diameter_mm: 300 }
  climbs = Pipe.new(layout).survey(1000, at_mm => at_mm, (at_mm, _, _) => holdups[at_mm % 3])
  plug_ml = 1000
  volume_ml = (climbs[0].reserve_ml + plug_ml - 1) * share / 100
  counts = [1, 10].map(times => {
    var pipe = Pipe.new(Layout { ..layout, length_mm: (layout.length_mm + 10_000) * times })
    flow = Flow { ..pouring([Inflow { volume_ml }]), plug_ml }
    earlier = Tally.mark.calls.size
    _ = pipe.step(flow, at_mm => counted(at_mm), (at_mm, _, _) => counted(holdups[at_mm % 3]))
    Tally.mark.calls.size - earlier
  })

  expect counts[0] == counts[1]
}
