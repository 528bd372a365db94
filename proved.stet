// This file is only here for its proofs, and the package's users can't import it.
//
// A function that takes lookups is proved for those that it's given. The ones here ask a port, of
// whose answers nothing is known, so the proofs cover whatever a caller's lookups may answer.

import ./events { times_started }
import ./slug { times_listed }
import ./slugfront {
  Elevation, Flow, GasVelocity, Holdup, Inclination, Layout, Pipe, Report, SlugId, SurveyedClimb,
}

pub port AnyTables {
  elevation(at_mm: Int) readonly -> Elevation
  holdup(at_mm: Int, gas: GasVelocity, inclination: Inclination) readonly -> Holdup
}

pub fn step_with_any_lookups(edit pipe: Pipe, flow: Flow) -> Report {
  // What would hurt whoever sizes a catcher: liquid that's neither delivered nor still in the pipe,
  // or more liquid than the pipe could ever have held.
  claim if succeeds {
    result.delivered_ml() + pipe.held_ml() == (old pipe).held_ml() + flow.entering_ml()
  }

  claim 0 <= pipe.held_ml() <= pipe.layout().capacity_ml()
  claim if succeeds {
    every arrival in result.arrivals { 0 < arrival.volume_ml <= pipe.layout().capacity_ml() }
  }

  // Or a merge with a slug that was never there, or of a slug with itself.
  claim if succeeds {
    every merge in result.merges {
      merge.ahead != merge.behind
        and ((old pipe).slugs().any(slug => slug.id == merge.ahead)
          or result.entered.has(merge.ahead)
          or result.starts.any(start => start.id == merge.ahead))
    }
  }

  claim terminates
  claim never panics

  report = pipe.step(flow, AnyTables.elevation, AnyTables.holdup)
  prove every merge in report.merges {
    times_listed((old pipe).slugs(), merge.ahead)
        + report.entered.count(id => id == merge.ahead)
        + times_started(report.starts, merge.ahead)
      == 1
  }

  report
}

// A correction has no lookups. What would hurt whoever sizes a catcher is liquid that it loses,
// or that it takes out of the slugs that are on their way.
pub fn correct_anywhere(edit pipe: Pipe, id: SlugId, tail_mm: Int) -> Report {
  claim if succeeds {
    result.delivered_ml() + pipe.held_ml() == (old pipe).held_ml()
  }

  claim if succeeds {
    result.delivered_ml() + pipe.slugs().sum(slug => slug.volume_ml)
      >= (old pipe).slugs().sum(slug => slug.volume_ml)
  }

  claim terminates
  claim never panics

  pipe.correct(id, tail_mm)
}

pub fn survey_with_any_lookups(pipe: Pipe, gas: GasVelocity) -> List<SurveyedClimb> {
  claim terminates
  claim never panics

  pipe.survey(gas, AnyTables.elevation, AnyTables.holdup)
}

// Tables that always give the same answer to the same question. The claims about hills ask the
// lookups themselves, so they're proved for these.
pub port SteadyTables {
  elevation(at_mm: Int) pure -> Elevation
  holdup(at_mm: Int, gas: GasVelocity, inclination: Inclination) pure -> Holdup
}

pub fn step_with_steady_lookups(edit pipe: Pipe, flow: Flow) -> Report {
  pipe.step(flow, SteadyTables.elevation, SteadyTables.holdup)
}

pub fn correct_between_steady_steps(edit pipe: Pipe, id: SlugId, tail_mm: Int) -> Report {
  claim if (old pipe).suits(SteadyTables.elevation) { pipe.suits(SteadyTables.elevation) }

  pipe.correct(id, tail_mm)
}

pub fn survey_with_steady_lookups(pipe: Pipe, gas: GasVelocity) -> List<SurveyedClimb> {
  pipe.survey(gas, SteadyTables.elevation, SteadyTables.holdup)
}

pub fn start_with_steady_lookups(layout: Layout) -> Pipe {
  claim result.suits(SteadyTables.elevation)

  Pipe.new(layout)
}
