// Compares the package with a plain model, which follows README.md and NOTES.md, moves a slug one
// millisecond at a time, and shares no code with the package.

import math { pi }
import slugfront { Flow, GasVelocity, Merge, Pipe, Report, SlugId, Start }
import ./worlds { Reading, Step, World }

// Slugs are numbered in the order that they enter or start. The tail is in billionths of a
// millimetre. `fine_loss` is the exact share of all that it has climbed, in billionths of a
// millilitre.
data ModelSlug { number: Int, fine_tail: Int, volume_ml: Int, fine_loss: Int = 0 }

fn ModelSlug.tail_mm(self) -> Int { @fine_tail / 1_000_000_000 }

// What a caller can see, with slugs' numbers in place of their ids.
data Seen {
  slugs: List<(Int, Int, Int, Int)> = [],
  pools: List<(Int, Int)> = [],
  starts: List<(Int, Int, Int, Int)> = [],
  merges: List<(Int, Int, Int, Int, Int)> = [],
  arrivals: List<(Int, Int, Int)> = [],
  drained: List<Int> = [],
}

type Model {
  world: World,
  time_ms: Int = 0,
  entered: Int = 0,
  slugs: List<ModelSlug> = [],
  pools: Map<Int, Int> = Map(),
  // What the slugs that have had their turn in this round shed in each millisecond of it.
  shed: List<Shed> = [],
  seen: Seen = Seen {},
}

data Shed { place: Int, in_ms: Int, volume_ml: Int }

fn Model.area_mm2(self) -> Int {
  (pi * F64(@world.diameter_mm).powi(2) / 4.0).round().to_int() else panic("the bore is small")
}

fn Model.front_mm(self, slug: ModelSlug) -> Int {
  slug.tail_mm() + (slug.volume_ml * 1000 + @area_mm2() - 1) / @area_mm2()
}

fn Model.is_out(self, slug: ModelSlug) -> Bool { @front_mm(slug) >= @world.length_mm }

fn Model.segment_start(self, at_mm: Int) -> Int { at_mm / @world.segment_mm * @world.segment_mm }

fn Model.segment_end(self, start: Int) -> Int { min(start + @world.segment_mm, @world.length_mm) }

fn Model.rise(self, start: Int) -> Int {
  @world.elevation(@segment_end(start)) - @world.elevation(start)
}

fn Model.holdup(self, start: Int, gas: Int) -> Int {
  end = @segment_end(start)
  @world.holdup((start + end) / 2, gas, @rise(start) * 1_000_000 / (end - start))
}

// Returns the starts of the segment that has this place and each after it, as long as they climb.
fn Model.climbing_from(self, at_mm: Int) -> List<Int> {
  var starts = List<Int>(), start = @segment_start(at_mm)
  while start < @world.length_mm and @rise(start) > 0 {
    starts.push(start)
    start += @world.segment_mm
  }

  starts
}

fn Model.reserve_ml(self, at_mm: Int, gas: Int) -> Int {
  shares = @climbing_from(at_mm)
    .map(start => (@segment_end(start) - start) * @area_mm2() * @holdup(start, gas))
  shares.sum() / 1_000_000_000
}

fn Model.survey(self, gas: Int) -> List<(Int, Int, Int)> {
  var climbs = List<(Int, Int, Int)>()
  for start in 0..@world.length_mm {
    if start != @segment_start(start) { continue }
    is_foot = start == 0 or @rise(start - @world.segment_mm) <= 0
    if is_foot and @climbing_from(start).last() is some(last) {
      climbs.push((start, @segment_end(last), @reserve_ml(start, gas)))
    }
  }

  climbs
}

// Returns where the liquid comes to rest.
fn Model.pour(edit self, at_mm: Int, volume_ml: Int) -> Int {
  var start = @segment_start(at_mm)
  if @rise(start) > 0 {
    while start > 0 and @rise(start - @world.segment_mm) > 0 { start -= @world.segment_mm }
  } else {
    while @rise(start) < 0 and @segment_end(start) < @world.length_mm { start += @world.segment_mm }
  }

  if volume_ml > 0 { @pools.get_or_insert(start, 0) += volume_ml }
  start
}

// A slug leaves in a pool what was only shed later in the round.
fn Model.scoop(edit self, at: Int, from_mm: Int, in_ms: Int = 0) {
  for place in @pools.keys().sorted() {
    if from_mm <= place <= @front_mm(@slugs[at]) {
      held_ml = @pools.swap_remove(place) else panic("it was just listed")
      later = @shed.filter(each => each.place == place and each.in_ms > in_ms)
      left_ml = min(held_ml, later.sum(each => each.volume_ml))
      @slugs[at].volume_ml += held_ml - left_ml
      if left_ml > 0 { @pools[place] = left_ml }
    }
  }
}

fn Model.move_for_a_millisecond(edit self, at: Int, gas: Int, in_ms: Int) {
  from_mm = @slugs[at].tail_mm()
  start = @segment_start(from_mm)
  holdup = @holdup(start, gas)
  @slugs[at].fine_tail += gas * (1_000_000 - holdup)

  if @rise(start) > 0 {
    earlier_ml = @slugs[at].fine_loss / 1_000_000_000
    @slugs[at].fine_loss += (@slugs[at].tail_mm() - from_mm) * @area_mm2() * holdup
    lost_ml = min(@slugs[at].fine_loss / 1_000_000_000 - earlier_ml, @slugs[at].volume_ml)
    @slugs[at].volume_ml -= lost_ml
    @shed.push(Shed { place: @pour(start, lost_ml), in_ms, volume_ml: lost_ml })
  }

  if @slugs[at].volume_ml > 0 { @scoop(at, from_mm + 1, in_ms) }
}

// Moves one slug for `most_ms`, or until it's out or has drained, and returns how long that took.
fn Model.move(edit self, at: Int, gas: Int, most_ms: Int) -> Int {
  for taken_ms in 0..most_ms {
    if @is_out(@slugs[at]) or @slugs[at].volume_ml == 0 { return taken_ms }
    @scoop(at, @slugs[at].tail_mm(), taken_ms + 1)
    if @is_out(@slugs[at]) { return taken_ms }
    @move_for_a_millisecond(at, gas, taken_ms + 1)
  }

  most_ms
}

// The leader goes first, and each slug behind it then goes for as long as it did.
fn Model.take_turns(edit self, gas: Int, most_ms: Int) {
  leader = @slugs.size - 1
  taken_ms = @move(leader, gas, most_ms)
  for at in reverse 0..leader { _ = @move(at, gas, taken_ms) }
  @shed.clear()
  @time_ms += taken_ms
}

// Returns the most whole milliseconds in which the gas goes no further than a segment, or else 1.
fn Model.longest_round_ms(self, flow: Flow) -> Int {
  var round_ms = 1
  while round_ms < flow.duration_ms
      and (round_ms + 1) * flow.gas_mm_per_s <= @world.segment_mm * 1000 {
    round_ms += 1
  }

  round_ms
}

fn Model.first_contact(self) -> Int? {
  for at in 1..@slugs.size {
    if @front_mm(@slugs[at - 1]) >= @slugs[at].tail_mm() { return at - 1 }
  }

  none
}

fn Model.merge(edit self) {
  while @first_contact() is some(at) {
    ahead = @slugs.remove(at + 1)
    behind = @slugs[at]
    merged_ml = behind.volume_ml + ahead.volume_ml
    @seen.merges.push((behind.number, ahead.number, behind.volume_ml, ahead.volume_ml, merged_ml))
    @slugs[at] = ModelSlug { ..behind, number: ahead.number, volume_ml: merged_ml }
  }
}

fn Model.merge_and_scoop(edit self) {
  loop {
    @merge()
    pool_count = @pools.size
    for at in reverse 0..@slugs.size { @scoop(at, @slugs[at].tail_mm()) }
    if @pools.size == pool_count { break }
  }
}

fn Model.settle(edit self) {
  @seen.drained.extend(@slugs.filter(slug => slug.volume_ml == 0).map(slug => slug.number))
  @slugs.retain(slug => slug.volume_ml > 0)
  @merge_and_scoop()

  for _, slug in reverse copy @slugs {
    if @is_out(slug) {
      @seen.arrivals.push((slug.number, slug.volume_ml, @time_ms))
      @slugs.retain(other => other.number != slug.number)
    }
  }
}

fn Model.put_slug(edit self, slug: ModelSlug) {
  @slugs.insert(@slugs.count(other => other.tail_mm() < slug.tail_mm()), slug)
}

fn Model.add_slug(edit self, at_mm: Int, volume_ml: Int) {
  @put_slug(ModelSlug { number: @entered, fine_tail: at_mm * 1_000_000_000, volume_ml })
  @entered += 1
}

fn Model.start_slugs(edit self, plug_ml: Int, gas: Int) {
  for (at_mm, volume_ml) in @pools.map((place, held_ml) => (place, held_ml)).sorted() {
    if volume_ml >= @reserve_ml(at_mm, gas) + plug_ml {
      @seen.starts.push((@entered, at_mm, volume_ml, @time_ms))
      @add_slug(at_mm, volume_ml)
      _ = @pools.swap_remove(at_mm)
    }
  }
}

// The slugs are compared with each other after each round of `round_ms`.
fn Model.step(edit self, flow: Flow, round_ms: Int = 1) {
  for inflow in flow.new_slugs { @add_slug(inflow.at_mm, inflow.volume_ml) }
  for inflow in flow.loose_liquid { _ = @pour(inflow.at_mm, inflow.volume_ml) }
  @merge_and_scoop()
  if flow.gas_mm_per_s > 0 and flow.plug_ml is some(plug_ml) {
    @start_slugs(plug_ml, flow.gas_mm_per_s)
  }

  @settle()

  end_ms = @time_ms + flow.duration_ms
  while @time_ms < end_ms and not @slugs.is_empty() {
    @take_turns(flow.gas_mm_per_s, min(round_ms, end_ms - @time_ms))
    @settle()
  }

  @time_ms = end_ms
  @look()
}

fn Model.correct(edit self, slug: ModelSlug, tail_mm: Int) {
  @slugs.retain(other => other.number != slug.number)
  @put_slug(ModelSlug { ..slug, fine_tail: tail_mm * 1_000_000_000 })
  @settle()
  @look()
}

fn Model.look(edit self) {
  @seen.slugs = @slugs.map(slug => (slug.number, slug.tail_mm(), @front_mm(slug), slug.volume_ml))
  @seen.pools = @pools.map((at_mm, volume_ml) => (at_mm, volume_ml)).sorted()
}

// The real pipe, watched in the model's terms.
type Watched { world: World, pipe: Pipe, numbers: Map<SlugId, Int> = Map(), seen: Seen = Seen {} }

fn Watched.step(edit self, flow: Flow) {
  report = @world.run(edit @pipe, flow)
  @look(report)
}

fn Watched.look(edit self, report: Report) {
  for id in report.entered { @numbers.put(id, @numbers.size) }
  for Start { id, at_mm, volume_ml, time_ms } in report.starts {
    @numbers.put(id, @numbers.size)
    @seen.starts.push((@number(id), at_mm, volume_ml, time_ms))
  }

  for Merge { behind, ahead, behind_ml, ahead_ml, merged_ml } in report.merges {
    @seen.merges.push((@number(behind), @number(ahead), behind_ml, ahead_ml, merged_ml))
  }

  for arrival in report.arrivals {
    @seen.arrivals.push((@number(arrival.id), arrival.volume_ml, arrival.time_ms))
  }

  for id in report.drained { @seen.drained.push(@number(id)) }
  @seen.slugs =
    @pipe.slugs().map(slug => (@number(slug.id), slug.tail_mm, slug.front_mm, slug.volume_ml))
  @seen.pools = @pipe.pools().map(pool => (pool.at_mm, pool.volume_ml))
}

fn Watched.number(self, id: SlugId) -> Int {
  @numbers.get(id) else panic("every slug is reported as it enters or starts")
}

test "in steps of a millisecond, any slugs do what the model's do" (
  world: World,
  steps: List<Step>,
) {
  var model = Model { world }, real = Watched { world, pipe: Pipe.new(world.layout()) }
  for step in steps {
    flow = world.flow(step)
    real.step(Flow { ..flow, duration_ms: 0 }) catch :overfull { continue }
    for _ in 0..step.duration_ms {
      real.step(Flow { duration_ms: 1, gas_mm_per_s: step.gas_mm_per_s })
    }

    model.step(flow)
    expect real.seen == model.seen
  }
}

test "in steps of any length, one slug at a time does what the model's does" (
  world: World,
  steps: List<Step>,
) {
  var model = Model { world }, real = Watched { world, pipe: Pipe.new(world.layout()) }
  for step in steps {
    var flow = world.flow(step)
    flow.new_slugs.truncate(1 - model.slugs.size)

    // With a plug, each pool could start a slug.
    if model.slugs.size + flow.new_slugs.size + model.pools.size + flow.loose_liquid.size > 1 {
      flow.plug_ml = none
    }

    real.step(flow) catch :overfull { continue }
    model.step(flow)
    expect real.seen == model.seen
  }
}

test "in steps of any length, any slugs do what the model's do, a round at a time" (
  world: World,
  steps: List<Step>,
) {
  var model = Model { world }, real = Watched { world, pipe: Pipe.new(world.layout()) }
  for step in steps {
    flow = world.flow(step)
    real.step(flow) catch :overfull { continue }
    model.step(flow, model.longest_round_ms(flow))
    expect real.seen == model.seen
  }
}

test "slugs that are corrected between steps do what the model's do" (
  world: World,
  steps: List<(Step, Reading?, Reading?)>,
) {
  var model = Model { world }, real = Watched { world, pipe: Pipe.new(world.layout()) }
  for (step, first, second) in steps {
    flow = world.flow(step)
    real.step(flow) catch :overfull { continue }
    model.step(flow, model.longest_round_ms(flow))
    expect real.seen == model.seen

    for reading in [first, second].filter_map(each => each) {
      if model.slugs.is_empty() { break }
      at = reading.which % model.slugs.size
      report = real.pipe.correct(real.pipe.slugs()[at].id, world.place_mm(reading.at))
      real.look(report)
      model.correct(model.slugs[at], world.place_mm(reading.at))
      expect real.seen == model.seen
    }
  }
}

test "the survey gives the model's climbs" (world: World, gas_mm_per_s: GasVelocity) {
  expect world.survey(gas_mm_per_s).map(climb => (climb.foot_mm, climb.top_mm, climb.reserve_ml))
    == Model { world }.survey(gas_mm_per_s)
}
