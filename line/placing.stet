// Puts liquid into the line, and a corrected slug at its new place.

part of line

internal fn Line.add_slugs(edit self, inflows: [Inflow], ids: [SlugId]) {
  require ids.size == inflows.size
  proved require are_inside(inflows, @layout) and inflows.all(inflow => inflow.volume_ml >= 0)
  proved require @total_ml() + inflow_ml(inflows) <= @layout.capacity_ml()
  claim @total_ml() == (old self).total_ml() + inflow_ml(inflows)
  claim if inflows.is_empty() { @slugs == old @slugs }
  claim every slug in @slugs { slug.learned_from(old @slugs) }
  claim if (old @slugs).all(slug => slug.volume_ml > 0)
      and inflows.all(inflow => inflow.volume_ml > 0) {
    @slugs.all(slug => slug.volume_ml > 0)
  }

  claim every id: SlugId {
    times_listed(@slugs, id) == times_listed(old @slugs, id) + ids.count(each => each == id)
  }

  claim every id: SlugId {
    listed_ml(@slugs, id) == listed_ml(old @slugs, id) + entered_ml(inflows, ids, id)
  }

  for done, inflow in inflows {
    invariant every id: SlugId {
      listed_ml(@slugs, id) == listed_ml(old @slugs, id) + entered_ml(inflows, ids[..done], id)
    }

    invariant @total_ml() == (old self).total_ml() + inflow_ml(inflows[..done])

    insert_in_order(edit @slugs, Slug.new(ids[done], inflow.at_mm, inflow.volume_ml, @layout))
  }
}

// It goes behind any that has its tail at the same place, so that the id of the one that was there
// survives.
fn insert_in_order(edit slugs: List<Slug>, slug: Slug) {
  claim if are_apart(old slugs) and (old slugs).all(other => other.is_clear_of(slug)) {
    are_apart(slugs)
  }

  slugs.insert(slugs.partition_point(other => other.tail_mm < slug.tail_mm), slug)
}

internal fn Line.relocate(edit self, at: Int, tail_mm: Int) {
  require 0 <= at < @slugs.size
  proved require 0 <= tail_mm < @layout.length_mm and @total_ml() <= @layout.capacity_ml()
  claim @total_ml() == (old self).total_ml()
  claim every slug in @slugs { slug.learned_from(old @slugs) }
  claim if (old @slugs).all(slug => slug.volume_ml > 0) { @slugs.all(slug => slug.volume_ml > 0) }
  claim every id: SlugId {
    times_listed(@slugs, id) == times_listed(old @slugs, id)
      and listed_ml(@slugs, id) == listed_ml(old @slugs, id)
  }

  claim @slugs.any(slug => slug.is_put_at(tail_mm, (old @slugs)[at]))
  claim every other, slug in old @slugs { other == at or @slugs.has(slug) }
  claim if (old self).is_settled()
      and (old self).covers_no_pool()
      and are_distinct(old @slugs)
      and (old self).is_clear_for((old @slugs)[at], tail_mm) {
    @is_settled() and @covers_no_pool()
  }

  slug = @slugs.remove(at)
  moved = slug.put_at(tail_mm, @layout)
  prove if are_distinct(old @slugs) { times_listed(@slugs, slug.id) == 0 }
  prove if are_distinct(old @slugs) { @slugs.all(other => other.id != slug.id) }
  prove if are_apart(old @slugs) { are_apart(@slugs) }
  prove if are_distinct(old @slugs) and (old self).is_clear_for(slug, tail_mm) {
    @slugs.all(other => other.is_clear_of(moved))
  }

  insert_in_order(edit @slugs, moved)
}

internal fn Line.pour(edit self, inflows: [Inflow], elevation: readonly fn(Int) -> Elevation) {
  proved require are_inside(inflows, @layout) and inflows.all(inflow => inflow.volume_ml >= 0)
  proved require @total_ml() + inflow_ml(inflows) <= @layout.capacity_ml()
  claim @total_ml() == (old self).total_ml() + inflow_ml(inflows)
  claim if (old self).suits(elevation) and (old self).knows_slopes_of(elevation) {
    @suits(elevation) and @knows_slopes_of(elevation)
  }

  claim @pools.total_ml() == (old @pools).total_ml() + inflow_ml(inflows)
  claim if inflows.is_empty() { @pools.list == (old @pools).list }

  // In this order the inflows on one slope come together, so it's only looked up once.
  in_order = inflows.sorted_by(inflow => inflow.at_mm)
  for done, inflow in in_order {
    invariant @total_ml() == (old self).total_ml() + inflow_ml(in_order[..done])
    invariant @slopes.are_inside(@layout) and @pools.lie_before(@layout.length_mm)

    prove inflow_ml(in_order[..done]) + inflow.volume_ml <= inflow_ml(in_order)
    prove total_ml(@slugs) >= 0 and @total_ml() + inflow.volume_ml <= @layout.capacity_ml()
    at_mm = resting_place(@layout, inflow.at_mm, edit @slopes, elevation)
    @pools.add(at_mm, inflow.volume_ml)
  }
}
