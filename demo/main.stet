// Sizes the slug catcher of a 6 km wet-gas line that crosses two hills. Condensate gathers in its
// first dip, and three pairs of slugs enter, two minutes apart.

import slugfront {
  Arrival, Elevation, Flow, GasVelocity, Holdup, Inclination, Inflow, Layout, Merge, Pipe, Report,
  SlugId,
}

// The pipe's elevation in millimetres, at each kilometre.
const survey: List<Int> = [40_000, 10_000, 22_000, 5000, 65_000, 50_000, 45_000]

fn elevation(heights: [Int], at_mm: Int) -> Elevation {
  post = min(at_mm / 1_000_000, heights.size - 2)
  heights[post] + (heights[post + 1] - heights[post]) * (at_mm - post * 1_000_000) / 1_000_000
}

// This stands in for a real correlation. A steeper climb or slower gas holds up more liquid.
fn holdup(_at_mm: Int, gas: GasVelocity, inclination: Inclination) -> Holdup {
  min(5000 + max(inclination, 0) * 3000 / (gas + 1000), 900_000)
}

fn litres(volume_ml: Int) -> Text { "{(volume_ml / 1000).with_commas()} L" }

fn name(id: SlugId) -> Text { "slug {id.number()}" }

fn print_events(report: Report, time_s: Int) {
  for id in report.drained {
    Console.print("{time_s} s: {name(id)} drains back down a climb")
  }

  for Merge { behind, ahead, merged_ml, .. } in report.merges {
    Console.print("{time_s} s: {name(behind)} joins {name(ahead)}, making {litres(merged_ml)}")
  }

  for Arrival { id, volume_ml, time_ms } in report.arrivals {
    Console.print("{time_ms / 1000} s: {name(id)} arrives with {litres(volume_ml)}")
  }
}

fn main() {
  var pipe = Pipe.new(Layout { length_mm: 6_000_000, diameter_mm: 300 })
  var entered_ml = 0, delivered_ml = 0, largest_ml = 0
  for time_s in 0..2400 by 10 {
    var flow = Flow { duration_ms: 10_000, gas_mm_per_s: 4000 }
    flow.loose_liquid = [Inflow { volume_ml: 5000, at_mm: 500_000 }]
    if time_s < 360 and time_s % 120 is 0 | 10 {
      flow.new_slugs = [Inflow { volume_ml: 2_750_000 }]
    }

    report = pipe.step(flow, at_mm => elevation(survey, at_mm), holdup)
    print_events(report, pipe.time_ms() / 1000)
    entered_ml += (flow.new_slugs + flow.loose_liquid).sum(inflow => inflow.volume_ml)
    delivered_ml += report.delivered_ml()
    for arrival in report.arrivals { largest_ml = max(largest_ml, arrival.volume_ml) }
  }

  for pool in pipe.pools() {
    Console.print("{litres(pool.volume_ml)} lie at {pool.at_mm / 1000} m")
  }

  Console.print("{entered_ml} ml entered = {delivered_ml} delivered + {pipe.held_ml()} held")
  Console.print("The largest slug was {litres(largest_ml)}.")
}
