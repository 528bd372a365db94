// The pools in one section of the pipe, which are few enough to keep in a plain list.

import ./pools { Pool, are_in_order }

internal type Section {
  internal readonly pools: List<Pool> = [],
  // What the largest of them holds.
  most_ml: Int = 0,
}
  claim are_in_order(@pools)
  claim every pool in @pools { pool.volume_ml <= @most_ml }

internal fn Section.new() -> Section { Section {} }

// Adds to the pool at this place, or makes one, and returns what it then holds.
internal fn Section.add(edit self, at_mm: Int, volume_ml: Int) -> Int {
  proved require volume_ml > 0
  proved require every pool in @pools { pool.volume_ml + volume_ml <= Int.max_value() }
  claim never panics
  claim @pools.has(Pool { at_mm, volume_ml: result })
  claim every pool in @pools { pool.at_mm == at_mm or (old @pools).has(pool) }
  claim every pool in old @pools {
    if pool.at_mm == at_mm { result == pool.volume_ml + volume_ml } else { @pools.has(pool) }
  }

  claim result == volume_ml or (old @pools).any(pool => pool.at_mm == at_mm)

  at = @count_before(at_mm)
  if at < @pools.size and @pools[at].at_mm == at_mm {
    @pools[at].volume_ml += volume_ml
  } else {
    @pools.insert(at, Pool { at_mm, volume_ml })
  }

  @most_ml = max(@most_ml, @pools[at].volume_ml)
  @pools[at].volume_ml
}

internal fn Section.remove(edit self, pool: Pool) {
  proved require @pools.has(pool)
  claim never panics
  claim every each in @pools { each != pool and (old @pools).has(each) }
  claim every each in old @pools { each == pool or @pools.has(each) }

  @pools.remove(@count_before(pool.at_mm))
  if pool.volume_ml < @most_ml { return }

  var most_ml = 0
  for each in @pools { most_ml = max(most_ml, each.volume_ml) }
  @most_ml = most_ml
}

internal fn Section.first_from(self, at_mm: Int) -> Pool? {
  claim if result is some(first) { first.at_mm >= at_mm and @pools.has(first) }
  claim every pool in @pools {
    pool.at_mm < at_mm or result is some(first) and pool.at_mm >= first.at_mm
  }

  @pools.get(@count_before(at_mm))
}

// Adds to a list the pools that hold at least this much.
internal fn Section.push_large(self, least_ml: Int, edit large: List<Pool>) {
  claim never panics
  claim large == old large + @pools.filter(pool => pool.volume_ml >= least_ml)

  if @most_ml < least_ml { return }
  for pool in @pools {
    if pool.volume_ml >= least_ml { large.push(pool) }
  }
}

fn Section.count_before(self, at_mm: Int) -> Int {
  claim 0 <= result <= @pools.size
  claim every at, pool in @pools { (pool.at_mm < at_mm) == (at < result) }

  @pools.partition_point(pool => pool.at_mm < at_mm)
}
