// Makes slugs of the pools that are full.

part of line

// Removes the pools that are full, and returns them from the inlet on.
internal fn Line.take_full_pools(
  edit self,
  plug_ml: Int,
  gas: GasVelocity,
  elevation: readonly fn(Int) -> Elevation,
  holdup: readonly fn(Int, GasVelocity, Inclination) -> Holdup,
) -> List<Pool> {
  // A pool that a slug has reached belongs to that slug.
  proved require are_apart(@slugs) and @covers_no_pool()
  proved require plug_ml >= 1
  claim @pools.total_ml() + pooled_ml(result) == (old @pools).total_ml()
  claim every pool in @pools.list { (old @pools).list.has(pool) }
  claim every pool in result { (old @pools).list.has(pool) }
  claim are_in_order(result)
  claim result == (old self).full_pools(plug_ml, gas, elevation, holdup)
  claim @full_pools(plug_ml, gas, elevation, holdup).is_empty()

  large = @pools.with_at_least(plug_ml)
  var full = List<Pool>()
  for pool in large {
    if is_full(pool, plug_ml, @layout, gas, elevation, holdup) { full.push(pool) }
  }

  prove full == large.filter(
    pool => pool.volume_ml >= reserve_at(@layout, pool.at_mm, gas, elevation, holdup) + plug_ml
  )
  prove every pool in @pools.list { reserve_at(@layout, pool.at_mm, gas, elevation, holdup) >= 0 }
  prove every pool in @full_pools(plug_ml, gas, elevation, holdup) { full.has(pool) }
  proof same_pools_are_same_list(full, @full_pools(plug_ml, gas, elevation, holdup))
  @pools.remove_all(full)
  full
}

// Makes a slug of each of these pools, which have been taken out of the line.
internal fn Line.start_slugs(edit self, pools: [Pool], ids: [SlugId], edit report: Report) {
  require ids.size == pools.size
  proved require every pool in pools { 0 <= pool.at_mm < @layout.length_mm and pool.volume_ml > 0 }
  proved require @total_ml() + pooled_ml(pools) <= @layout.capacity_ml()
  proved require report.starts.is_empty() and @ledger.is_sound(@slugs, report)
  proved require every id: SlugId {
    times_listed(@ledger.opening, id) + ids.count(each => each == id) <= 1
  }

  claim are_starts_of(report.starts, pools)
    and report.starts.all(start => start.time_ms == @time_ms)
  claim @total_ml() == (old self).total_ml() + pooled_ml(pools)
    and all_started_ml(report.starts) == pooled_ml(pools)
  claim @ledger.is_sound(@slugs, report) and @ledger.trades == (old @ledger).trades
  claim every id: SlugId {
    times_started(report.starts, id) == ids.count(each => each == id)
      and times_listed(@ledger.opening, id)
        == times_listed((old @ledger).opening, id) + times_started(report.starts, id)
      and listed_ml(@ledger.opening, id)
        == listed_ml((old @ledger).opening, id) + started_ml(report.starts, id)
  }

  claim every slug in @slugs { slug.learned_from(old @slugs) }
  claim if (old @slugs).all(slug => slug.volume_ml > 0) { @slugs.all(slug => slug.volume_ml > 0) }

  if pools.is_empty() { return }

  var started = List<Slug>()
  for at, pool in pools {
    invariant are_starts_of(report.starts, pools[..at])
      and report.starts.all(start => start.time_ms == @time_ms)
    invariant total_ml(started) == all_started_ml(report.starts) == pooled_ml(pools[..at])
    invariant all_fill_bore(started, @layout)
      and started.all(slug => slug.volume_ml > 0 and slug.learned_from([]))
    invariant every id: SlugId {
      times_listed(started, id)
        == times_started(report.starts, id)
        == ids[..at].count(each => each == id)
    }

    invariant every id: SlugId { listed_ml(started, id) == started_ml(report.starts, id) }

    prove pool.volume_ml <= pooled_ml(pools)
    started.push(Slug.new(ids[at], pool.at_mm, pool.volume_ml, @layout))
    report.starts.push(Start {
      id: ids[at],
      at_mm: pool.at_mm,
      volume_ml: pool.volume_ml,
      time_ms: @time_ms,
    })
  }

  // Inserting each in its place would be slow when many start behind many others.
  @slugs.extend(started)
  @slugs.sort_by(slug => slug.tail_mm)
  proof starting_is_sound(@ledger, old @slugs, started, @slugs, report)
  @ledger = proof_only(@ledger.with_started(started))
}
