// Liquid that lies still in the pipe's low places, until a slug scoops it up.

pub data Pool { at_mm: Int, volume_ml: Int }

internal type Pools { internal readonly list: List<Pool> = [] }
  claim every pool in @list { pool.volume_ml > 0 }
  // The pools are listed from the inlet to the outlet, and no two are at the same place.
  claim every later in 0..@list.size {
    every earlier in 0..later { @list[earlier].at_mm < @list[later].at_mm }
  }

internal fn Pools.new() -> Pools { Pools {} }

internal spec fn Pools.total_ml(self) -> Int { @list.sum(pool => pool.volume_ml) }

internal spec fn pooled_ml(pools: [Pool]) -> Int { pools.sum(pool => pool.volume_ml) }

// The liquid in the pools of this stretch, whose ends both count.
internal spec fn Pools.ml_within(self, from_mm: Int, to_mm: Int) -> Int {
  @list.sum(pool => if from_mm <= pool.at_mm <= to_mm { pool.volume_ml } else { 0 })
}

internal spec fn Pools.is_dry(self, from_mm: Int, to_mm: Int) -> Bool {
  every pool in @list { not from_mm <= pool.at_mm <= to_mm }
}

internal spec fn Pools.lie_before(self, end_mm: Int) -> Bool {
  every pool in @list { 0 <= pool.at_mm < end_mm }
}

internal fn Pools.add(edit self, at_mm: Int, volume_ml: Int) {
  require volume_ml >= 0
  proved require @total_ml() + volume_ml <= Int.max_value()
  claim never panics
  claim @total_ml() == (old self).total_ml() + volume_ml
  claim @only_gained(old self, at_mm, volume_ml)

  if volume_ml == 0 { return }
  at = @count_before(at_mm)
  if at < @list.size and @list[at].at_mm == at_mm {
    @list[at].volume_ml += volume_ml
  } else {
    @list.insert(at, Pool { at_mm, volume_ml })
  }
}

// Returns whether there's a pool in this stretch, whose ends both count.
internal fn Pools.has_any(self, from_mm: Int, to_mm: Int) -> Bool {
  claim result == not @is_dry(from_mm, to_mm)

  @list.get(@count_before(from_mm)) is some(pool) and pool.at_mm <= to_mm
}

// Removes the first pool in this stretch, whose ends both count, and returns its volume.
internal fn Pools.take_first(edit self, from_mm: Int, to_mm: Int) -> Int? {
  claim @total_ml() == (old self).total_ml() - (result else 0)
  claim if result is some(volume_ml) { volume_ml > 0 }
  claim (result is none) == (old self).is_dry(from_mm, to_mm)
  claim @only_lost_within(old self, from_mm, to_mm)

  at = @count_before(from_mm)
  if at < @list.size and @list[at].at_mm <= to_mm { @list.remove(at).volume_ml } else { none }
}

// Removes the pools that are chosen, and returns them in order. It asks once about each.
internal fn Pools.take_all(edit self, is_chosen: readonly fn(Pool) -> Bool) -> List<Pool> {
  claim @total_ml() + pooled_ml(result) == (old self).total_ml()
  claim every pool in @list { (old @list).has(pool) }
  claim every pool in result { (old @list).has(pool) }
  claim every later in 0..result.size {
    every earlier in 0..later { result[earlier].at_mm < result[later].at_mm }
  }

  claim result == (old @list).filter(pool => is_chosen(pool))
  claim @list == (old @list).filter(pool => not is_chosen(pool))

  var taken = List<Pool>(), kept = List<Pool>()
  for pool in @list {
    if is_chosen(pool) { taken.push(pool) } else { kept.push(pool) }
  }

  @list = kept
  taken
}

// Returns the position of the first pool beyond this one.
internal fn Pools.next_after(self, at_mm: Int) -> Int? {
  proved require at_mm < Int.max_value()
  claim never panics
  claim if result is some(next_mm) { next_mm > at_mm }
  claim every pool in @list {
    pool.at_mm <= at_mm or result is some(next_mm) and pool.at_mm >= next_mm
  }

  @list.get(@count_before(at_mm + 1))?.at_mm
}

fn Pools.count_before(self, at_mm: Int) -> Int {
  claim 0 <= result <= @list.size
  claim every at, pool in @list { (pool.at_mm < at_mm) == (at < result) }

  @list.partition_point(pool => pool.at_mm < at_mm)
}

// These pools have gained this much at this place since `earlier`, and are otherwise the same.
internal spec fn Pools.only_gained(self, earlier: Pools, at_mm: Int, volume_ml: Int) -> Bool {
  (every pool in @list {
    earlier.list.has(pool) or (pool.at_mm == at_mm and volume_ml > 0)
  })
    and every low_mm: Int {
      every high_mm: Int {
        gained_ml = @ml_within(low_mm, high_mm) - earlier.ml_within(low_mm, high_mm)
        gained_ml == if low_mm <= at_mm <= high_mm { volume_ml } else { 0 }
      }
    }
}

// Whatever has gone from these pools since `earlier`, it all lay in this stretch.
internal spec fn Pools.only_lost_within(self, earlier: Pools, from_mm: Int, to_mm: Int) -> Bool {
  (every pool in @list { earlier.list.has(pool) }) and every low_mm: Int {
    every high_mm: Int {
      lost_ml = earlier.ml_within(low_mm, high_mm) - @ml_within(low_mm, high_mm)
      (if low_mm <= from_mm and to_mm <= high_mm { lost_ml == earlier.total_ml() - @total_ml() })
        and (if high_mm < from_mm or to_mm < low_mm { lost_ml == 0 })
    }
  }
}
