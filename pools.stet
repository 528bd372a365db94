// Liquid that lies still in the pipe's low places, until a slug scoops it up.
//
// A level line has a pool in every segment, so a step mustn't go through them all, even to shift
// them along a list. They're kept in equal sections of the pipe instead.

part proofs/pools

import ./layout { Layout }
import ./section { Section }
import ./terrain { is_low_place }
import ./units { Elevation, furthest_mm }

pub data Pool { at_mm: Int, volume_ml: Int }

internal type Pools {
  section_mm: Int where 1 <= it <= furthest_mm,
  // These go from the inlet to the furthest that has had a pool.
  sections: List<Section> = [],
  internal readonly held_ml: Int = 0,
  // The same pools as one list from the inlet to the outlet, in whose terms the claims are written.
  internal readonly list: ProofOnly<List<Pool>> = proof_only([]),
}
  claim every pool in @list { pool.volume_ml > 0 and 0 <= pool.at_mm < furthest_mm }
  claim are_in_order(@list)
  claim @held_ml == pooled_ml(@list)
  claim @sections.size <= furthest_mm / @section_mm + 1
  claim every number, section in @sections {
    every pool in section.pools { @list.has(pool) and pool.at_mm / @section_mm == number }
  }

  claim every pool in @list {
    pool.at_mm / @section_mm < @sections.size
      and @sections[pool.at_mm / @section_mm].pools.has(pool)
  }

// The number of sections and the segments in each both go as the square root of the number of
// segments, so neither is ever large. Sections are the cheaper to go through.
internal fn Pools.new(layout: Layout) -> Pools {
  claim result.list.is_empty()

  Pools { section_mm: max((layout.length_mm * layout.segment_mm).isqrt() / 4, layout.segment_mm) }
}

// No two of these pools are at the same place, and they're listed from the inlet on.
internal spec fn are_in_order(pools: [Pool]) -> Bool {
  every later in 0..pools.size {
    every earlier in 0..later { pools[earlier].at_mm < pools[later].at_mm }
  }
}

internal spec fn Pools.total_ml(self) -> Int { @list.sum(pool => pool.volume_ml) }

internal spec fn pooled_ml(pools: [Pool]) -> Int { pools.sum(pool => pool.volume_ml) }

// The liquid in the pools of this stretch, whose ends both count.
internal spec fn Pools.ml_within(self, from_mm: Int, to_mm: Int) -> Int {
  ml_between(@list, from_mm, to_mm)
}

spec fn ml_between(pools: [Pool], from_mm: Int, to_mm: Int) -> Int {
  pools.sum(pool => if from_mm <= pool.at_mm <= to_mm { pool.volume_ml } else { 0 })
}

internal spec fn Pools.is_dry(self, from_mm: Int, to_mm: Int) -> Bool {
  every pool in @list { not from_mm <= pool.at_mm <= to_mm }
}

internal spec fn Pools.lie_before(self, end_mm: Int) -> Bool {
  every pool in @list { 0 <= pool.at_mm < end_mm }
}

internal spec fn Pools.lie_low(
  self,
  layout: Layout,
  elevation: readonly fn(Int) -> Elevation,
) -> Bool {
  every pool in @list { is_low_place(layout, pool.at_mm, elevation) }
}

internal fn Pools.add(edit self, at_mm: Int, volume_ml: Int) {
  require volume_ml >= 0
  proved require 0 <= at_mm < furthest_mm
  proved require @total_ml() + volume_ml <= Int.max_value()
  claim never panics
  claim @total_ml() == (old self).total_ml() + volume_ml
  claim @only_gained(old self, at_mm, volume_ml)

  if volume_ml == 0 { return }
  number = at_mm / @section_mm
  @sections.grow_to(number + 1, Section.new())
  pool_ml = @sections[number].add(at_mm, volume_ml)
  @held_ml += volume_ml
  spec at = @list.find_where(pool => pool.at_mm >= at_mm) else @list.size
  spec is_new = at == @list.size or @list[at].at_mm != at_mm
  spec after = if is_new { at } else { at + 1 }
  proof adding_keeps_order(@list, at, after, Pool { at_mm, volume_ml: pool_ml }, volume_ml)
  @list = proof_only(@list[..at] + [Pool { at_mm, volume_ml: pool_ml }] + @list[after..])
}

// Returns whether there's a pool in this stretch, whose ends both count.
internal fn Pools.has_any(self, from_mm: Int, to_mm: Int) -> Bool {
  claim result == not @is_dry(from_mm, to_mm)

  @first_within(from_mm, to_mm) is not none
}

// Removes the first pool in this stretch, whose ends both count, and returns its volume.
internal fn Pools.take_first(edit self, from_mm: Int, to_mm: Int) -> Int? {
  claim @total_ml() == (old self).total_ml() - (result else 0)
  claim if result is some(volume_ml) { volume_ml > 0 }
  claim (result is none) == (old self).is_dry(from_mm, to_mm)
  claim @only_lost_within(old self, from_mm, to_mm)

  pool = try @first_within(from_mm, to_mm)
  @remove(pool)
  pool.volume_ml
}

// Lists all the pools, from the inlet on.
internal fn Pools.to_list(self) -> List<Pool> {
  claim result == @list

  // No pool is ever empty, so this leaves none out.
  @with_at_least(1)
}

// Lists the pools that hold at least this much, from the inlet on.
internal fn Pools.with_at_least(self, least_ml: Int) -> List<Pool> {
  claim never panics
  claim result == @list.filter(pool => pool.volume_ml >= least_ml)

  var large = List<Pool>()
  spec var seen: List<Pool> = []
  for number, section in @sections {
    invariant are_in_order(seen)
    invariant every pool in seen { @list.has(pool) and pool.at_mm / @section_mm < number }
    invariant every pool in @list { pool.at_mm / @section_mm >= number or seen.has(pool) }
    invariant large == seen.filter(pool => pool.volume_ml >= least_ml)

    prove every earlier in seen {
      every pool in section.pools { earlier.at_mm < pool.at_mm }
    }

    section.push_large(least_ml, edit large)
    spec seen = seen + section.pools
  }

  proof same_pools_are_same_list(seen, @list)
  large
}

internal fn Pools.remove_all(edit self, pools: [Pool]) {
  proved require are_in_order(pools) and every pool in pools { @list.has(pool) }
  claim never panics
  claim @total_ml() + pooled_ml(pools) == (old self).total_ml()
  claim every pool in @list { (old @list).has(pool) and not pools.has(pool) }
  claim every pool in old @list { @list.has(pool) or pools.has(pool) }

  for pool in pools { @remove(pool) }
}

// Returns the position of the first pool beyond this one, or else a place a section further on that
// has none before it.
internal fn Pools.dry_until(self, at_mm: Int) -> Int {
  proved require 0 <= at_mm < furthest_mm
  claim never panics
  claim at_mm < result <= at_mm + furthest_mm and @is_dry(at_mm + 1, result - 1)

  @first_within(at_mm + 1, at_mm + @section_mm)?.at_mm else (at_mm + @section_mm)
}

fn Pools.first_within(self, from_mm: Int, to_mm: Int) -> Pool? {
  claim never panics
  claim (result is none) == @is_dry(from_mm, to_mm)
  claim if result is some(first) {
    @list.has(first) and from_mm <= first.at_mm <= to_mm and @is_dry(from_mm, first.at_mm - 1)
  }

  if @sections.is_empty() { return none }
  for number in max(from_mm, 0) / @section_mm..@sections.size {
    invariant every pool in @list { pool.at_mm < from_mm or pool.at_mm / @section_mm >= number }

    if number * @section_mm > to_mm { break }
    if @sections[number].first_from(from_mm) is some(pool) {
      return if pool.at_mm <= to_mm { pool } else { none }
    }
  }

  none
}

fn Pools.remove(edit self, pool: Pool) {
  proved require @list.has(pool)
  claim never panics
  claim @total_ml() == (old self).total_ml() - pool.volume_ml
  claim @only_lost_within(old self, pool.at_mm, pool.at_mm)
  claim not @list.has(pool) and every each in old @list { each == pool or @list.has(each) }

  @sections[pool.at_mm / @section_mm].remove(pool)
  @held_ml -= pool.volume_ml
  spec at = @list.find(pool) else 0
  @list = proof_only(@list[..at] + @list[at + 1..])
}

// These pools have gained this much at this place since `earlier`, and are otherwise the same.
internal spec fn Pools.only_gained(self, earlier: Pools, at_mm: Int, volume_ml: Int) -> Bool {
  (every pool in @list {
    earlier.list.has(pool) or (pool.at_mm == at_mm and volume_ml > 0)
  })
    and every low_mm: Int {
      every high_mm: Int {
        gained_ml = @ml_within(low_mm, high_mm) - earlier.ml_within(low_mm, high_mm)
        gained_ml == if low_mm <= at_mm <= high_mm { volume_ml } else { 0 }
      }
    }
}

// Whatever has gone from these pools since `earlier`, it all lay in this stretch.
internal spec fn Pools.only_lost_within(self, earlier: Pools, from_mm: Int, to_mm: Int) -> Bool {
  (every pool in @list { earlier.list.has(pool) }) and every low_mm: Int {
    every high_mm: Int {
      lost_ml = earlier.ml_within(low_mm, high_mm) - @ml_within(low_mm, high_mm)
      (if low_mm <= from_mm and to_mm <= high_mm { lost_ml == earlier.total_ml() - @total_ml() })
        and (if high_mm < from_mm or to_mm < low_mm { lost_ml == 0 })
    }
  }
}
