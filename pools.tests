fn three_pools() -> Pools {
  var pools = Pools.new()
  for (at_mm, volume_ml) in [(30, 3), (10, 1), (20, 2)] { pools.add(at_mm, volume_ml) }
  pools
}

test "liquid joins the pool that's there, and no liquid makes no pool" {
  var pools = three_pools()
  pools.add(20, 5)
  pools.add(25, 0)
  expect pools.list.map(pool => (pool.at_mm, pool.volume_ml)) == [(10, 1), (20, 7), (30, 3)]
}

test "a stretch gives up its pools one at a time, including those at its ends" {
  var pools = three_pools()
  expect pools.take_first(11, 19) is none
  expect pools.take_first(10, 20) == 1
  expect pools.take_first(10, 20) == 2
  expect pools.take_first(10, 20) is none
  expect pools.list == [Pool { at_mm: 30, volume_ml: 3 }]
}

test "the next pool is strictly further on" {
  expect three_pools().next_after(9) == 10
  expect three_pools().next_after(10) == 20
  expect three_pools().next_after(30) is none
}
