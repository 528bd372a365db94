// Liquid that lies still in the pipe's low places, until a slug scoops it up.

pub data Pool { at_mm: Int, volume_ml: Int }

// The pools are listed from the inlet to the outlet, and no two are at the same place.
internal type Pools { internal readonly list: List<Pool> = [] }
  claim every pool in @list { pool.volume_ml > 0 }

internal fn Pools.new() -> Pools { Pools {} }

internal spec fn Pools.total_ml(self) -> Int { @list.sum(pool => pool.volume_ml) }

internal fn Pools.add(edit self, at_mm: Int, volume_ml: Int) {
  require volume_ml >= 0
  claim @total_ml() == (old self).total_ml() + volume_ml

  if volume_ml == 0 { return }
  at = @count_before(at_mm)
  if at < @list.size and @list[at].at_mm == at_mm {
    @list[at].volume_ml += volume_ml
  } else {
    @list.insert(at, Pool { at_mm, volume_ml })
  }
}

// Removes the first pool in this stretch, whose ends both count, and returns its volume.
internal fn Pools.take_first(edit self, from_mm: Int, to_mm: Int) -> Int? {
  claim @total_ml() == (old self).total_ml() - (result else 0)
  claim if result is some(volume_ml) { volume_ml > 0 }

  at = @count_before(from_mm)
  if at < @list.size and @list[at].at_mm <= to_mm { @list.remove(at).volume_ml } else { none }
}

// Returns the position of the first pool beyond this one.
internal fn Pools.next_after(self, at_mm: Int) -> Int? {
  @list.get(@count_before(at_mm + 1))?.at_mm
}

fn Pools.count_before(self, at_mm: Int) -> Int { @list.partition_point(pool => pool.at_mm < at_mm) }
