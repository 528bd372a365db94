// Why going through the sections gives the pools of the plain list.

part of pools

internal proof fn same_pools_are_same_list(these: [Pool], those: [Pool]) {
  require are_in_order(these) and are_in_order(those)
  require every pool in these { those.has(pool) }
  require every pool in those { these.has(pool) }
  claim these == those

  if these.size > 0 {
    // Each list's last pool is in the other, and so can't be before the other's last.
    prove these[these.size - 1] == those[those.size - 1]
    same_pools_are_same_list(these[..these.size - 1], those[..those.size - 1])
  }
}

// The pool takes the place of any that was there, and has `volume_ml` more.
proof fn adding_keeps_order(pools: [Pool], at: Int, after: Int, added: Pool, volume_ml: Int) {
  require are_in_order(pools) and 0 <= at <= after <= pools.size and after <= at + 1
  require every pool in pools[..at] { pool.at_mm < added.at_mm }
  require every pool in pools[after..] { pool.at_mm > added.at_mm }
  require if after == at {
    added.volume_ml == volume_ml
  } else {
    added.at_mm == pools[at].at_mm and added.volume_ml == pools[at].volume_ml + volume_ml
  }

  spec later = pools[..at] + [added] + pools[after..]
  claim are_in_order(later) and pooled_ml(later) == pooled_ml(pools) + volume_ml
  claim later.has(added) and every pool in later {
    pool == added or (pools.has(pool) and pool.at_mm != added.at_mm)
  }

  claim every pool in pools { pool.at_mm == added.at_mm or later.has(pool) }
  claim every low_mm: Int {
    every high_mm: Int {
      ml_between(later, low_mm, high_mm) - ml_between(pools, low_mm, high_mm)
        == if low_mm <= added.at_mm <= high_mm { volume_ml } else { 0 }
    }
  }
}
