import slugfront {
  Elevation, Flow, GasVelocity, Holdup, Inclination, Inflow, Layout, Pipe, Report, SlugId,
}

pub const kilometre = Layout { length_mm: 1_000_000, diameter_mm: 300 }

// The liquid that fills a metre of that pipe.
pub const metre_ml = 70_686

pub fn level(_at_mm: Int) -> Elevation { 0 }

// Falls to a dip at 200 m, climbs to a crest at 400 m, and is level from there. Both slopes are 5%.
pub fn one_hill(at_mm: Int) -> Elevation { (min(at_mm, 400_000) - 200_000).abs() / 20 }

pub fn tenth_holdup(_at_mm: Int, _gas: GasVelocity, _inclination: Inclination) -> Holdup { 100_000 }

pub fn no_holdup(_at_mm: Int, _gas: GasVelocity, _inclination: Inclination) -> Holdup { 0 }

// Returns the liquid that fills `length_m` of that pipe, from `at_m` on.
pub fn metres(length_m: Int, at_m: Int = 0) -> Inflow {
  Inflow { volume_ml: length_m * metre_ml, at_mm: at_m * 1000 }
}

pub fn liquid(volume_ml: Int, at_m: Int) -> Inflow { Inflow { volume_ml, at_mm: at_m * 1000 } }

// Returns a step that takes no time, and lets in loose liquid.
pub fn pouring(take loose_liquid: List<Inflow>) -> Flow { Flow { ..seconds(0), loose_liquid } }

// Returns a step in which the gas goes a metre each second.
pub fn seconds(count: Int, take new_slugs: List<Inflow> = []) -> Flow {
  Flow { duration_ms: count * 1000, gas_mm_per_s: 1000, new_slugs }
}

// Returns a step in which the gas goes at 2 m/s.
pub fn lasting(duration_ms: Int, take new_slugs: List<Inflow> = []) -> Flow {
  Flow { duration_ms, gas_mm_per_s: 2000, new_slugs }
}

// Each 10 m segment of this pipe holds 314,160 ml.
pub const narrow_kilometre = Layout { length_mm: 1_000_000, diameter_mm: 200 }

// Falls to a dip at 400 m, climbs to 600 m, and is level from there. Both slopes are 2%.
pub fn one_dip(at_mm: Int) -> Elevation { (min(at_mm, 600_000) - 400_000).abs() / 50 }

// Has dips at 100 m and 500 m, and a crest at 300 m. Every slope is 2%.
pub fn two_dips(at_mm: Int) -> Elevation { ((at_mm - 300_000).abs() - 200_000).abs() / 50 }

// A climb holds up 5% with gas at 2 m/s, and 3% at 4 m/s.
pub fn climb_holdup(_at_mm: Int, gas: GasVelocity, inclination: Inclination) -> Holdup {
  if inclination > 0 { 70_000 - 10 * gas } else { 0 }
}

// Takes a step over `one_dip`, with that holdup.
pub fn run(edit pipe: Pipe, flow: Flow) -> Report { pipe.step(flow, one_dip, climb_holdup) }

// Returns each slug's id, tail, front and volume, from the inlet on.
pub fn listed(pipe: Pipe) -> List<(SlugId, Int, Int, Int)> {
  pipe.slugs().map(slug => (slug.id, slug.tail_mm, slug.front_mm, slug.volume_ml))
}

pub fn volumes_and_times(report: Report) -> List<(Int, Int)> {
  report.arrivals.map(arrival => (arrival.volume_ml, arrival.time_ms))
}
