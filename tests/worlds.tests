// Small generated pipelines, in which slugs meet, drain and arrive within a second or two.

import slugfront {
  Elevation, Flow, GasVelocity, Holdup, Inclination, Inflow, Layout, Pipe, Report, SurveyedClimb,
}

// The terrain has a height for each 250 mm, and the holdup is picked from `holdups`.
pub data World {
  length_mm: Int where 500 <= it <= 2000,
  diameter_mm: Int where 10 <= it <= 200,
  segment_mm: Int where 1 <= it <= 300,
  heights: [i8; 10],
  holdups: [Percent; 5],
}

pub type Percent = Int where 0 <= it <= 100

pub fn World.layout(self) -> Layout {
  Layout { length_mm: @length_mm, diameter_mm: @diameter_mm, segment_mm: @segment_mm }
}

pub fn World.elevation(self, at_mm: Int) -> Elevation {
  expect 0 <= at_mm <= @length_mm
  past_mm = at_mm % 250
  (Int(@heights[at_mm / 250]) * (250 - past_mm) + Int(@heights[at_mm / 250 + 1]) * past_mm) / 250
}

// It depends on every digit of every argument, so that a wrong one shows. Holdups of 0 and 100% are
// left as they are, since they're special.
pub fn World.holdup(self, at_mm: Int, gas: GasVelocity, inclination: Inclination) -> Holdup {
  expect 0 <= at_mm <= @length_mm
  percent = @holdups[(at_mm / 100 + gas + inclination / 1000).floor_mod(5)]
  millionths = if percent is 0 | 100 { 0 } else { ((at_mm + inclination) * 617).floor_mod(10_000) }
  percent * 10_000 + millionths
}

// Takes a step with this world's lookups.
pub fn World.run(self, edit pipe: Pipe, flow: Flow) -> Report {
  pipe.step(flow, at_mm => @elevation(at_mm), (at_mm, gas, slope) => @holdup(at_mm, gas, slope))
}

pub fn World.survey(self, gas_mm_per_s: GasVelocity) -> List<SurveyedClimb> {
  Pipe.new(@layout()).survey(
    gas_mm_per_s,
    at_mm => @elevation(at_mm),
    (at_mm, gas, slope) => @holdup(at_mm, gas, slope),
  )
}

// Liquid whose place and size are given as shares of the pipe.
pub data Dose { is_slug: Bool, at: Percent, size: Int where 1 <= it <= 15 }

pub data Step {
  duration_ms: Int where 0 <= it <= 200,
  gas_mm_per_s: Int where 0 <= it <= 12_000,
  doses: List<Dose> where it.size <= 4,
  plug: PlugShare? = none,
}

// A plug is a share of the pipe too. With a share of 0 it's the least that's allowed.
pub type PlugShare = Int where 0 <= it <= 15

// Returns the step's flow, which may have more liquid than the pipe has room for.
pub fn World.flow(self, step: Step) -> Flow {
  var flow = Flow { duration_ms: step.duration_ms, gas_mm_per_s: step.gas_mm_per_s }
  flow.plug_ml = step.plug.map(share => max(1, (@layout().capacity_ml() * share).ceil_div(100)))
  for dose in step.doses {
    inflow = Inflow {
      volume_ml: (@layout().capacity_ml() * dose.size).ceil_div(100),
      at_mm: @place_mm(dose.at),
    }

    if dose.is_slug { flow.new_slugs.push(inflow) } else { flow.loose_liquid.push(inflow) }
  }

  flow
}

// Where a slug was seen. `which` picks the slug, and the place is a share of the pipe, as a dose's
// is, so that it's often just where other liquid has entered.
pub data Reading { which: Size, at: Percent }

pub fn World.place_mm(self, share: Percent) -> Int { (@length_mm - 1) * share / 100 }
