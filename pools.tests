// These are in sections of 10 mm.
fn three_pools() -> Pools {
  var pools = Pools.new(Layout { length_mm: 1600, diameter_mm: 100, segment_mm: 1 })
  for (at_mm, volume_ml) in [(30, 3), (10, 1), (20, 2)] { pools.add(at_mm, volume_ml) }
  pools
}

test "liquid joins the pool that's there, and no liquid makes no pool" {
  var pools = three_pools()
  pools.add(20, 5)
  pools.add(25, 0)
  expect pools.to_list().map(pool => (pool.at_mm, pool.volume_ml)) == [(10, 1), (20, 7), (30, 3)]
}

test "a stretch gives up its pools one at a time, including those at its ends" {
  var pools = three_pools()
  expect pools.take_first(11, 19) is none
  expect pools.take_first(10, 20) == 1
  expect pools.take_first(10, 20) == 2
  expect pools.take_first(10, 20) is none
  expect pools.to_list() == [Pool { at_mm: 30, volume_ml: 3 }]
}

test "the next pool is strictly further on" {
  expect three_pools().dry_until(9) == 10
  expect three_pools().dry_until(10) == 20
  expect three_pools().dry_until(30) == 40
}
