// Tracks liquid slugs along a pipeline that runs over hills.
//
// Make a Pipe, and call its `step` for each time step of a simulation.

pub module

import ./correction
import ./events
import ./fates { Fates }
import ./flow as flows
import ./layout as layouts
import ./ledger { entered_ml, gains_add_up }
import ./line { Line }
import ./pools as pooled
import ./reserve
import ./slug as slugs
import ./units

pub type Layout = layouts.Layout
pub type Flow = flows.Flow
pub type Inflow = flows.Inflow
pub type Refusal = flows.Refusal
pub type CorrectionRefusal = correction.CorrectionRefusal
pub type Slug = slugs.Slug
pub type SlugId = events.SlugId
pub type Pool = pooled.Pool
pub type Fate = events.Fate
pub type Start = events.Start
pub type Merge = events.Merge
pub type Arrival = events.Arrival
pub type Report = events.Report
pub type SurveyedClimb = reserve.SurveyedClimb

pub type PipeLength = units.PipeLength
pub type Diameter = units.Diameter
pub type SegmentLength = units.SegmentLength
pub type Milliseconds = units.Milliseconds
pub type Elevation = units.Elevation
pub type GasVelocity = units.GasVelocity
pub type Holdup = units.Holdup
pub type Inclination = units.Inclination

pub type Pipe { line: Line, fates: Fates }
  claim @line.is_settled() and @line.covers_no_pool()
  claim @line.total_ml() <= @line.layout.capacity_ml()
  // No two slugs have the same id, and an id's fate is `in_pipe` just while its slug is listed.
  claim every id: SlugId {
    slugs.times_listed(@line.slugs, id) == Int(@fates.get(id) == :in_pipe)
  }

// Returns a dry pipe, with its clock at 0.
pub fn Pipe.new(layout: Layout) -> Pipe { Pipe { line: Line.new(layout), fates: Fates.new() } }

pub fn Pipe.layout(self) -> Layout { @line.layout }

// Returns the sum of the steps' durations.
pub fn Pipe.time_ms(self) -> Int { @line.time_ms }

// Returns the slugs in order, from the inlet to the outlet.
pub fn Pipe.slugs(self) -> [Slug] {
  claim every slug in result { 0 <= slug.tail_mm < slug.front_mm < @layout().length_mm }
  claim every ahead in 0..result.size {
    every behind in 0..ahead { result[behind].front_mm < result[ahead].tail_mm }
  }

  // Each is just long enough to hold its liquid, at 1000 cubic millimetres to the millilitre.
  claim every slug in result {
    (slug.front_mm - slug.tail_mm - 1) * @layout().area_mm2()
      < slug.volume_ml * 1000
      <= (slug.front_mm - slug.tail_mm) * @layout().area_mm2()
  }

  @line.slugs
}

// Returns a copy of the pools in order, from the inlet to the outlet.
pub fn Pipe.pools(self) -> List<Pool> {
  claim result == @line.pools.list
  claim every pool in result {
    every slug in @slugs() { not slug.tail_mm <= pool.at_mm <= slug.front_mm }
  }

  @line.pools.to_list()
}

// Returns all the liquid in the pipe, which is that of its slugs and its pools.
pub fn Pipe.held_ml(self) -> Int {
  claim result == @slugs().sum(slug => slug.volume_ml) + @pools().sum(pool => pool.volume_ml)

  @line.held_ml()
}

// Lets in the flow's liquid, starts a slug from each full pool if the flow has a plug and gas,
// moves the slugs for its duration, and reports what happened to them. A step that's refused
// changes nothing.
//
// The lookups are only asked about positions from 0 to the pipe's length.
pub fn Pipe.step(
  edit self,
  flow: Flow,
  elevation: readonly fn(at_mm: Int) -> Elevation,
  holdup: readonly fn(at_mm: Int, gas: GasVelocity, inclination: Inclination) -> Holdup,
) -> Report fails Refusal {
  claim succeeds == flow.is_acceptable(@layout(), (old self).held_ml(), (old self).time_ms())
  claim if fails refusal {
    flow.deserves(refusal, @layout(), (old self).held_ml(), (old self).time_ms())
  }

  claim if succeeds {
    flow.entering_ml() - result.delivered_ml() == @held_ml() - (old self).held_ml()
  }

  claim if succeeds { result.total_ml() <= @layout().capacity_ml() }
  claim if succeeds {
    every merge in result.merges { merge.merged_ml == merge.ahead_ml + merge.behind_ml }
  }

  // The step's ledger opens with the slugs that were there, entered or started. From then on, a
  // slug only changes by what it trades with the pools, and by merges. That accounts for the ids
  // and volumes in each merge, for each arrival's volume, and for each slug that's left.
  claim if succeeds {
    @line.ledger.opens_with((old self).slugs(), flow.new_slugs, result)
  }

  claim if succeeds {
    @line.ledger.bears_out(result.merges) and @line.ledger.balances(@slugs(), result)
  }

  claim if succeeds {
    @line.ledger.scooped_ml() + events.all_started_ml(result.starts)
      == (old @line.pools).total_ml() + flows.inflow_ml(flow.loose_liquid) - @line.pools.total_ml()
  }

  // A step of 0 ms takes no liquid from a slug, except by merging or delivering it.
  claim if succeeds and flow.duration_ms == 0 {
    @line.ledger.only_gains() and result.drained.is_empty()
  }

  claim if succeeds and flow.duration_ms == 0 {
    every id: SlugId {
      slugs.listed_ml(@slugs(), id) + result.arrived_ml(id)
        >= slugs.listed_ml((old self).slugs(), id)
          + entered_ml(flow.new_slugs, result.entered, id)
          + events.started_ml(result.starts, id)
          + events.merged_ml(result.merges, id)
    }
  }

  // Slugs only start as a step with a plug and gas begins, and are listed from the inlet on.
  claim if succeeds and (flow.plug_ml is none or flow.gas_mm_per_s == 0) {
    result.starts.is_empty()
  }

  claim if succeeds {
    every later, start in result.starts {
      start.time_ms == (old self).time_ms()
        and every earlier in 0..later { result.starts[earlier].at_mm < start.at_mm }
    }
  }

  // Only full pools start. If no liquid enters, all of them do, and a step of 0 ms never leaves
  // one.
  claim if succeeds and flow.plug_ml is some(plug_ml) {
    every start in result.starts {
      start.volume_ml
        >= reserve.reserve_at(@layout(), start.at_mm, flow.gas_mm_per_s, elevation, holdup)
          + plug_ml
    }
  }

  claim if succeeds
      and flow.plug_ml is some(plug_ml)
      and flow.gas_mm_per_s > 0
      and flow.new_slugs.is_empty()
      and flow.loose_liquid.is_empty() {
    events.are_starts_of(
      result.starts,
      (old @line).full_pools(plug_ml, flow.gas_mm_per_s, elevation, holdup),
    )
  }

  claim if succeeds
      and flow.plug_ml is some(plug_ml)
      and flow.gas_mm_per_s > 0
      and flow.duration_ms == 0 {
    @line.full_pools(plug_ml, flow.gas_mm_per_s, elevation, holdup).is_empty()
  }

  // Each slug that was there, entered or started is either still there, or is reported once as
  // gone.
  claim if succeeds {
    result.entered.size == flow.new_slugs.size and every id: SlugId {
      slugs.times_listed((old self).slugs(), id)
          + result.entered.count(each => each == id)
          + events.times_started(result.starts, id)
        == slugs.times_listed(@slugs(), id) + result.times_ended(id)
    }
  }

  // A new slug's id is in use by no other. The fates are what the report says, and no others
  // change.
  claim if succeeds {
    @fates.agree_with(result) and every id: SlugId {
      result.times_ended(id) <= 1
        and if result.entered.has(id) or events.times_started(result.starts, id) > 0 {
          (old self).fate(id) is none
        } else {
          result.times_ended(id) == 1 or @fate(id) == (old self).fate(id)
        }
    }
  }

  claim if succeeds {
    @time_ms() == (old self).time_ms() + flow.duration_ms
      and events.are_timely(result.arrivals, (old self).time_ms(), @time_ms())
  }

  // Liquid only gathers in low places, and where the pipe never climbs, slugs leave none behind.
  claim if (old self).suits(elevation) { @suits(elevation) }
  claim if succeeds and @line.never_climbs(elevation) {
    result.drained.is_empty()
      and @line.pools.total_ml()
        <= (old @line.pools).total_ml() + flows.inflow_ml(flow.loose_liquid)
  }

  claim @layout() == (old self).layout()
  claim if fails { identical(self, old self) }

  flow.check(@line.layout, @line.held_ml(), @line.time_ms)

  var report = Report { entered: @fates.new_ids(flow.new_slugs.size) }
  @line.add_slugs(flow.new_slugs, report.entered)
  @line.pour(flow.loose_liquid, elevation)
  @line.open_ledger()
  prove every id: SlugId {
    slugs.times_listed(@line.ledger.opening, id) == Int(@fates.get(id) == :in_pipe)
  }

  if flow.plug_ml is some(plug_ml) and flow.gas_mm_per_s > 0 {
    // A pool that a slug covers is scooped, however full it is. No slug is delivered yet, since one
    // that starts may still merge with it.
    @line.merge_and_scoop(edit report)
    prove if (old self).suits(elevation) { @line.suits(elevation) }
    full = @line.take_full_pools(plug_ml, flow.gas_mm_per_s, elevation, holdup)
    prove if (old self).suits(elevation) { @line.suits(elevation) }
    @line.start_slugs(full, @fates.new_ids(full.size), edit report)
  }

  prove every id: SlugId {
    slugs.times_listed(@line.ledger.opening, id) == Int(@fates.get(id) == :in_pipe)
  }

  prove @line.ledger.opens_with((old self).slugs(), flow.new_slugs, report)
  prove if (old self).suits(elevation) { @line.suits(elevation) }
  prove @line.pools.total_ml() <= (old @line.pools).total_ml() + flows.inflow_ml(flow.loose_liquid)
  prove @line.slugs.all(slug => slug.volume_ml > 0)
  end_ms = @line.time_ms + flow.duration_ms
  @line.run_until(end_ms, flow.gas_mm_per_s, elevation, holdup, edit report)
  prove every id: SlugId {
    slugs.times_listed(@line.slugs, id) + report.times_ended(id) == Int(@fates.get(id) == :in_pipe)
  }

  proof gains_add_up(@line.ledger, report.merges)
  @fates.record(report)
  report
}

// Puts a slug's tail at `tail_mm`, in no time and without passing through the pipe in between. Like
// a slug that enters there, it at once merges with those that it touches, scoops up the pools under
// it, and arrives if it reaches the outlet. The report has those merges and that arrival. A
// correction that's refused changes nothing.
pub fn Pipe.correct(edit self, id: SlugId, tail_mm: Int) -> Report fails CorrectionRefusal {
  spec is_inside = 0 <= tail_mm < (old self).layout().length_mm
  claim succeeds == (is_inside and (old self).fate(id) == :in_pipe)
  claim if fails refusal {
    match refusal {
      :bad_place(place_mm) => place_mm == tail_mm and not is_inside
      :not_in_pipe(named) => named == id and (old self).fate(id) != :in_pipe
    }
  }

  claim if fails { identical(self, old self) }
  claim @time_ms() == (old self).time_ms() and @layout() == (old self).layout()
  claim if succeeds { @held_ml() + result.delivered_ml() == (old self).held_ml() }
  claim if succeeds {
    result.entered.is_empty() and result.starts.is_empty() and result.drained.is_empty()
  }

  // Where the new place is clear, the slug is put there and nothing else changes, whatever lies in
  // between.
  claim if succeeds {
    every slug in (old self).slugs() {
      if slug.id == id and (old @line).is_clear_for(slug, tail_mm) {
        @slugs().any(moved => moved.is_put_at(tail_mm, slug))
          and (old self).slugs().all(other => other.id == id or @slugs().has(other))
          and @pools() == (old self).pools()
          and result == Report {}
      }
    }
  }

  // No slug loses any liquid, except by merging or being delivered.
  claim if succeeds {
    every each: SlugId {
      slugs.listed_ml(@slugs(), each) + result.arrived_ml(each)
        >= slugs.listed_ml((old self).slugs(), each) + events.merged_ml(result.merges, each)
    }
  }

  // A correction has a ledger of its own, which bears out its report as a step's does.
  claim if succeeds {
    @line.ledger.opens_with((old self).slugs(), [], result)
      and @line.ledger.bears_out(result.merges)
      and @line.ledger.balances(@slugs(), result)
      and @line.ledger.only_gains()
      and @line.ledger.scooped_ml() == (old @line.pools).total_ml() - @line.pools.total_ml()
  }

  claim if succeeds {
    events.all_add_up(result.merges) and events.are_timely(result.arrivals, @time_ms(), @time_ms())
  }

  // Each slug is either still there with the same fate, or is reported once as gone.
  claim if succeeds {
    @fates.agree_with(result) and every each: SlugId {
      slugs.times_listed((old self).slugs(), each)
          == slugs.times_listed(@slugs(), each) + result.times_ended(each)
        and (result.times_ended(each) == 1 or @fate(each) == (old self).fate(each))
    }
  }

  // It makes no pool, and no slug remembers a climb that none did before.
  claim every pool in @pools() { (old self).pools().has(pool) }
  claim every slug in @slugs() { slug.learned_from((old self).slugs()) }

  if not 0 <= tail_mm < @line.layout.length_mm { fail :bad_place(tail_mm) }
  at = @line.slugs.find_where(slug => slug.id == id) else fail :not_in_pipe(id)

  var report = Report {}
  @line.relocate(at, tail_mm)
  @line.open_ledger()
  @line.settle(edit report)
  proof gains_add_up(@line.ledger, report.merges)
  @fates.record(report)
  report
}

// Lists every climb from the inlet on, with the liquid that it holds up at this gas velocity. The
// answer doesn't depend on what's in the pipe.
//
// The lookups are only asked about positions from 0 to the pipe's length.
pub fn Pipe.survey(
  self,
  gas_mm_per_s: GasVelocity,
  elevation: readonly fn(at_mm: Int) -> Elevation,
  holdup: readonly fn(at_mm: Int, gas: GasVelocity, inclination: Inclination) -> Holdup,
) -> List<SurveyedClimb> {
  claim reserve.are_in_order(result, @layout())
  claim every climb in result { climb.is_true(@layout(), gas_mm_per_s, elevation, holdup) }
  claim reserve.miss_nothing(result, @layout().length_mm, @layout(), elevation)

  reserve.survey(@line.layout, gas_mm_per_s, elevation, holdup)
}

// Returns what has become of a slug, or none if it has been forgotten. An id only has a meaning in
// the pipe that gave it out.
pub fn Pipe.fate(self, id: SlugId) -> Fate? { @fates.get(id) }

// Returns the id that a slug goes by after all its merges, which is its own if it never ran into
// another. That slug may have arrived or drained since.
pub fn Pipe.survivor_of(self, id: SlugId) -> SlugId? { @fates.survivor_of(id) }

// Forgets the slugs that have arrived or drained, and those that had merged into them. A pipe
// otherwise remembers every slug, so call this now and then in a run that has no end.
pub fn Pipe.forget_finished(edit self) { @fates.forget_finished() }

// The pipe's pools lie in the low places of this terrain, and what it remembers of that is true.
// That's so of a new pipe, and stays so for as long as its steps are given the same terrain.
internal spec fn Pipe.suits(self, elevation: readonly fn(Int) -> Elevation) -> Bool {
  @line.suits(elevation) and @line.knows_slopes_of(elevation)
}
