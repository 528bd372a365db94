// What a caller gives to a step, and why a step may be refused.

import ./layout { Layout }
import ./units { GasVelocity, Milliseconds }

// Liquid that enters the pipe, at the inlet unless `at_mm` says otherwise.
pub data Inflow { volume_ml: Int, at_mm: Int = 0 }

// The conditions of one step. Its liquid enters as it begins.
pub data Flow {
  duration_ms: Milliseconds,
  gas_mm_per_s: GasVelocity,
  // Each becomes a slug with its tail at `at_mm`.
  new_slugs: List<Inflow> = [],
  // Liquid that isn't in a slug, such as condensate. Each runs downhill from `at_mm` into a pool.
  loose_liquid: List<Inflow> = [],
  // The least liquid that the gas will push out of a dip. A pool that holds this much on top of its
  // reserve becomes a slug as the step begins, if the gas is moving. Without a plug, none does.
  plug_ml: Int? = none,
}

// Returns all the liquid that enters in the step.
pub spec fn Flow.entering_ml(self) -> Int { inflow_ml(@new_slugs) + inflow_ml(@loose_liquid) }

internal spec fn inflow_ml(inflows: [Inflow]) -> Int { inflows.sum(inflow => inflow.volume_ml) }

pub type Refusal =
  | outside_pipe(Inflow)
  | bad_volume(Inflow)
  | overfull
  | clock_overflow
  | bad_plug(Int)

Refusal is Shown {
  fn text(self) -> Text {
    match self {
      :outside_pipe(inflow) => "liquid can't enter at {inflow.at_mm} mm, which isn't in the pipe"
      :bad_volume(inflow) => "{inflow.volume_ml} ml is too little to enter at {inflow.at_mm} mm"
      :overfull => "the pipe has no room for the liquid that enters"
      :clock_overflow => "the step would run the pipe's clock past its last millisecond"
      :bad_plug(plug_ml) => "a plug has to be at least 1 ml, and not {plug_ml} ml"
    }
  }
}

internal fn Flow.check(self, layout: Layout, held_ml: Int, time_ms: Milliseconds) fails Refusal {
  proved require 0 <= held_ml <= layout.capacity_ml()
  claim succeeds == @is_acceptable(layout, held_ml, time_ms)
  claim if fails refusal { @deserves(refusal, layout, held_ml, time_ms) }

  if @duration_ms > Int.max_value() - time_ms { fail :clock_overflow }
  if @plug_ml is some(plug_ml) and plug_ml < 1 { fail :bad_plug(plug_ml) }

  var room_ml = layout.capacity_ml() - held_ml
  for done, inflow in @new_slugs {
    invariant 0 <= room_ml == layout.capacity_ml() - held_ml - inflow_ml(@new_slugs[..done])

    inflow.check(1, room_ml, layout)
    room_ml -= inflow.volume_ml
  }

  for inflow in @loose_liquid {
    inflow.check(0, room_ml, layout)
    room_ml -= inflow.volume_ml
  }
}

fn Inflow.check(self, least_ml: Int, room_ml: Int, layout: Layout) fails Refusal {
  if not 0 <= @at_mm < layout.length_mm { fail :outside_pipe(self) }
  if @volume_ml < least_ml { fail :bad_volume(self) }
  if @volume_ml > room_ml { fail :overfull }
}

internal spec fn Flow.is_acceptable(self, layout: Layout, held_ml: Int, time_ms: Int) -> Bool {
  are_inside(@new_slugs, layout)
    and @new_slugs.all(inflow => inflow.volume_ml > 0)
    and are_inside(@loose_liquid, layout)
    and @loose_liquid.all(inflow => inflow.volume_ml >= 0)
    and held_ml + @entering_ml() <= layout.capacity_ml()
    and time_ms + @duration_ms <= Int.max_value()
    and if @plug_ml is some(plug_ml) { plug_ml >= 1 }
}

// The reason is true of this flow. One with a negative volume may be overfull before that's seen.
internal spec fn Flow.deserves(
  self,
  refusal: Refusal,
  layout: Layout,
  held_ml: Int,
  time_ms: Int,
) -> Bool {
  match refusal {
    :outside_pipe(inflow) => (@new_slugs.has(inflow) or @loose_liquid.has(inflow))
      and not 0 <= inflow.at_mm < layout.length_mm
    :bad_volume(inflow) => (@new_slugs.has(inflow) and inflow.volume_ml <= 0)
      or (@loose_liquid.has(inflow) and inflow.volume_ml < 0)
    :overfull => held_ml + @entering_ml() > layout.capacity_ml()
      or @new_slugs.any(inflow => inflow.volume_ml < 0)
      or @loose_liquid.any(inflow => inflow.volume_ml < 0)
    :clock_overflow => time_ms + @duration_ms > Int.max_value()
    :bad_plug(plug_ml) => @plug_ml == plug_ml and plug_ml < 1
  }
}

internal spec fn are_inside(inflows: [Inflow], layout: Layout) -> Bool {
  every inflow in inflows { 0 <= inflow.at_mm < layout.length_mm }
}
