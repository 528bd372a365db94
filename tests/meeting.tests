// In a long step, slugs are only compared now and then. These tests hold that to what README.md
// promises, without copying how the package divides a step.

import slugfront { Flow, Inflow, Layout, Pipe, Report }

// Two slugs on a level pipe, where the holdup of each segment speeds them up or slows them down.
// Each is less than two segments long, and the gap is less than three.
data Chase {
  segment_mm: Int where 20 <= it <= 100,
  gas_mm_per_s: Int where 1000 <= it <= 10_000,
  holdups: [Tenths; 5],
  behind_percent: Int where 10 <= it <= 190,
  gap_percent: Int where 10 <= it <= 290,
}

type Tenths = Int where 0 <= it <= 9

const chase_ms = 600

fn Chase.layout(self) -> Layout {
  Layout { length_mm: 10_000, diameter_mm: 113, segment_mm: @segment_mm }
}

// A millimetre of this pipe holds almost exactly 10 ml.
fn Chase.behind(self) -> Inflow { Inflow { volume_ml: @segment_mm * @behind_percent / 10 } }

fn Chase.ahead(self) -> Inflow {
  Inflow { volume_ml: 100, at_mm: @segment_mm * (@behind_percent + @gap_percent) / 100 }
}

fn Chase.run(self, edit pipe: Pipe, duration_ms: Int, take new_slugs: List<Inflow> = []) -> Report {
  flow = Flow { duration_ms, gas_mm_per_s: @gas_mm_per_s, new_slugs }
  pipe.step(flow, _ => 0, (at_mm, _, _) => @holdups[at_mm / @segment_mm % 5] * 100_000)
}

// Sends each slug down a pipe of its own, and returns the most milliseconds in a row at which they
// would have been touching.
fn Chase.longest_contact_ms(self) -> Int {
  var behind = Pipe.new(@layout()), ahead = Pipe.new(@layout())
  _ = @run(edit behind, 0, [@behind()])
  _ = @run(edit ahead, 0, [@ahead()])

  var contact_ms = 0, longest_ms = 0
  for _ in 0..chase_ms {
    _ = @run(edit behind, 1)
    _ = @run(edit ahead, 1)
    are_touching = behind.slugs()[0].front_mm >= ahead.slugs()[0].tail_mm
    contact_ms = if are_touching { contact_ms + 1 } else { 0 }
    longest_ms = max(longest_ms, contact_ms)
  }

  longest_ms
}

test "slugs merge if they touch while the gas goes a segment, and not if they never touch" (
  chase: Chase,
) {
  var pipe = Pipe.new(chase.layout())
  report = chase.run(edit pipe, chase_ms, [chase.behind(), chase.ahead()])
  contact_ms = chase.longest_contact_ms()
  if contact_ms == 0 { expect report.merges.is_empty() }
  if contact_ms * chase.gas_mm_per_s >= chase.segment_mm * 1000 { expect report.merges.size == 1 }
}

test "slugs that touch for just as long as the gas takes over a segment merge, wherever that is" {
  var pipe = Pipe.new(Layout { length_mm: 1_000_000, diameter_mm: 113 })
  slow_mm = each(2..=12) * 10_000

  // The gap is 5 m, and both go at half speed through one segment of 10 m. So the one behind closes
  // the gap in 10 s, and stays in touch for 10 s more, until the one ahead gets out of that
  // segment.
  new_slugs = [Inflow { volume_ml: 50_145, at_mm: 3000 }, Inflow { volume_ml: 100, at_mm: 13_000 }]
  flow = Flow { duration_ms: 200_000, gas_mm_per_s: 1000, new_slugs }
  report =
    pipe.step(flow, _ => 0, (at_mm, _, _) => if at_mm == slow_mm + 5000 { 500_000 } else { 0 })
  expect report.merges.size == 1
}
