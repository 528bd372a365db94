// The liquid that slugs have shed in the present round, which only joins the pools as it ends.
//
// Each slug goes through the whole round before the one behind it starts. So this remembers when
// the liquid was shed, and lets no slug have it any sooner.

import ./layout { Layout }
import ./leg { Leg }
import ./pools { Pools }
import ./terrain { is_low_place }
import ./units { Elevation, Milliseconds, furthest_mm }

// What a slug shed on one leg, which ran back to `foot_mm`. Slugs behind it have had `taken_ml`.
internal data Spill { foot_mm: Int, leg: Leg, volume_ml: Int, taken_ml: Int = 0 }
  where 0 <= taken_ml <= volume_ml

// Returns what has been shed by this time, and hasn't been taken.
fn Spill.ready_ml(self, time_ms: Milliseconds) -> Int {
  claim never panics
  claim terminates
  claim 0 <= result <= @volume_ml - @taken_ml

  max(min(@leg.loss_ml(time_ms), @volume_ml) - @taken_ml, 0)
}

internal type Runoff {
  // These are listed from the outlet back, which is the order in which slugs move.
  internal readonly spills: List<Spill> = [],
  // Where in that list the latest slug looked. The next one seldom has to look far from there.
  near: Int = 0,
}
  claim 0 <= @near <= @spills.size
  claim every later in 0..@spills.size {
    every earlier in 0..later { @spills[earlier].foot_mm >= @spills[later].foot_mm }
  }

internal fn Runoff.new() -> Runoff { Runoff {} }

internal fn Runoff.add(edit self, spill: Spill) {
  claim never panics
  claim terminates
  claim @total_ml() == (old self).total_ml() + spill.volume_ml - spill.taken_ml
  claim spill.volume_ml == 0 or @spills.has(spill)
  claim every each in @spills { each == spill or (old @spills).has(each) }

  if spill.volume_ml > 0 {
    @spills.insert(@count_from(spill.foot_mm, @spills.size), spill)
  }
}

// Returns the first place from this one on that liquid has been shed to.
internal fn Runoff.first_from(self, at_mm: Int) -> Int? {
  claim never panics
  claim terminates
  claim if result is some(foot_mm) { foot_mm >= at_mm }

  @spills.get(@count_from(at_mm, @near) - 1)?.foot_mm
}

// Returns what there is to take in this stretch, whose ends both count, by this time.
internal fn Runoff.ready_ml(self, from_mm: Int, to_mm: Int, time_ms: Milliseconds) -> Int {
  proved require @total_ml() <= Int.max_value()
  claim never panics
  claim terminates
  claim 0 <= result <= @total_ml()

  var ready_ml = 0
  for at in reverse 0..@count_from(from_mm, @near) {
    invariant 0 <= ready_ml <= left_ml(@spills[at..])

    if @spills[at].foot_mm > to_mm { break }
    ready_ml += @spills[at].ready_ml(time_ms)
  }

  ready_ml
}

// Takes that liquid, and returns its volume.
internal fn Runoff.take_ready(edit self, from_mm: Int, to_mm: Int, time_ms: Milliseconds) -> Int {
  proved require @total_ml() <= Int.max_value()
  claim never panics
  claim terminates
  claim result >= 0 and @total_ml() == (old self).total_ml() - result
  claim @has_feet_of(old self)

  // No liquid is taken from anywhere else, or before it has been shed.
  claim every at, spill in @spills {
    spill == (old @spills)[at]
      or (from_mm <= spill.foot_mm <= to_mm and spill.taken_ml <= spill.leg.loss_ml(time_ms))
  }

  @near = @count_from(from_mm, @near)
  var taken_ml = 0
  for at in reverse 0..@near {
    invariant taken_ml >= 0 and @total_ml() == (old self).total_ml() - taken_ml

    edit spill = @spills[at]
    if spill.foot_mm > to_mm { break }
    ready_ml = spill.ready_ml(time_ms)
    spill.taken_ml += ready_ml
    taken_ml += ready_ml
  }

  taken_ml
}

// Ends the round, by when all of the liquid has been shed.
internal fn Runoff.pour_into(self, edit pools: Pools) {
  proved require pools.total_ml() + @total_ml() <= Int.max_value() and @lies_before(furthest_mm)
  claim never panics
  claim terminates
  claim pools.total_ml() == (old pools).total_ml() + @total_ml()
  claim every pool in pools.list {
    (old pools).list.has(pool) or @spills.any(spill => spill.foot_mm == pool.at_mm)
  }

  // Each spill goes to its own foot.
  claim every low_mm: Int {
    every high_mm: Int {
      pools.ml_within(low_mm, high_mm)
        == (old pools).ml_within(low_mm, high_mm) + left_within_ml(@spills, low_mm, high_mm)
    }
  }

  for done, spill in @spills {
    invariant every low_mm: Int {
      every high_mm: Int {
        pools.ml_within(low_mm, high_mm)
          == (old pools).ml_within(low_mm, high_mm)
            + left_within_ml(@spills[..done], low_mm, high_mm)
      }
    }

    invariant pools.total_ml() == (old pools).total_ml() + left_ml(@spills[..done])

    pools.add(spill.foot_mm, spill.volume_ml - spill.taken_ml)
  }
}

// Returns how many spills are at this place or beyond it.
fn Runoff.count_from(self, at_mm: Int, guess: Int) -> Int {
  proved require 0 <= guess <= @spills.size
  claim never panics
  claim terminates
  claim 0 <= result <= @spills.size
  claim every at, spill in @spills { (spill.foot_mm >= at_mm) == (at < result) }

  var count = guess
  while count > 0 and @spills[count - 1].foot_mm < at_mm { count -= 1 }
  while count < @spills.size and @spills[count].foot_mm >= at_mm { count += 1 }
  count
}

internal spec fn Runoff.total_ml(self) -> Int {
  claim result >= 0

  left_ml(@spills)
}

spec fn left_ml(spills: [Spill]) -> Int { spills.sum(spill => spill.volume_ml - spill.taken_ml) }

spec fn left_within_ml(spills: [Spill], from_mm: Int, to_mm: Int) -> Int {
  spills.sum(spill => if from_mm <= spill.foot_mm <= to_mm {
    spill.volume_ml - spill.taken_ml
  } else {
    0
  })
}

internal spec fn Runoff.lies_before(self, end_mm: Int) -> Bool {
  every spill in @spills { 0 <= spill.foot_mm < end_mm }
}

internal spec fn Runoff.runs_low(
  self,
  layout: Layout,
  elevation: readonly fn(Int) -> Elevation,
) -> Bool {
  every spill in @spills { is_low_place(layout, spill.foot_mm, elevation) }
}

internal spec fn Runoff.has_feet_of(self, earlier: Runoff) -> Bool {
  @spills.size == earlier.spills.size
    and every at, spill in @spills { spill.foot_mm == earlier.spills[at].foot_mm }
}
