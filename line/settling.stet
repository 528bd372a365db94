// Puts the slugs in order in no time: they drain, merge, scoop up pools and arrive.

part of line

// Delivery comes last, so slugs that meet at the outlet arrive as one, with every pool that they
// cover.
internal fn Line.settle(edit self, edit report: Report) {
  proved require @total_ml() <= @layout.capacity_ml()
  proved require @ledger.is_sound(@slugs, report)
  claim @total_ml() + report.total_ml() == (old self).total_ml() + (old report).total_ml()
  claim @is_settled() and @covers_no_pool()
  claim accounts_for(old @slugs, old report, @slugs, report)
  claim if all_add_up(old report.merges) { all_add_up(report.merges) }
  claim are_added_at(old report.arrivals, report.arrivals, @time_ms)
  claim @ledger.opening == (old @ledger).opening and @ledger.is_sound(@slugs, report)
  claim @ledger.scooped_ml() + @pools.total_ml()
    == (old @ledger).scooped_ml() + (old @pools).total_ml()
  claim @pools.total_ml() <= (old @pools).total_ml()
  claim if (old @ledger).only_gains() { @ledger.only_gains() }
  claim @slugs.size < old @slugs.size or not (old @slugs).any(slug => slug.has_ended(@layout))
  claim @slugs.size <= old @slugs.size
  claim every slug in @slugs { slug.learned_from(old @slugs) }
  claim every pool in @pools.list { (old @pools).list.has(pool) }
  claim if (old @slugs).all(slug => slug.volume_ml > 0) { report.drained == old report.drained }
  claim if (old self).is_settled() and (old self).covers_no_pool() {
    @slugs == old @slugs and @pools.list == (old @pools).list and report == old report
  }

  @merge_and_scoop(edit report)
  @deliver(edit report)
}

// A merge can push a front over a pool, and a pool can push it into the next slug, so this goes on
// until nothing changes.
internal fn Line.merge_and_scoop(edit self, edit report: Report) {
  proved require @total_ml() <= @layout.capacity_ml()
  proved require @ledger.is_sound(@slugs, report)
  claim @total_ml() == (old self).total_ml()
  claim are_apart(@slugs) and @slugs.all(slug => slug.volume_ml > 0) and @covers_no_pool()
  claim accounts_for(old @slugs, old report, @slugs, report)
  claim if all_add_up(old report.merges) { all_add_up(report.merges) }
  claim @ledger.opening == (old @ledger).opening and @ledger.is_sound(@slugs, report)
  claim @ledger.scooped_ml() + @pools.total_ml()
    == (old @ledger).scooped_ml() + (old @pools).total_ml()
  claim @pools.total_ml() <= (old @pools).total_ml()
  claim if (old @ledger).only_gains() { @ledger.only_gains() }
  claim @slugs.size <= old @slugs.size
  claim if @slugs.size == old @slugs.size {
    every at, slug in old @slugs { slug.volume_ml > 0 and slug.front_mm <= @slugs[at].front_mm }
  }

  claim every slug in @slugs { slug.learned_from(old @slugs) }
  claim every pool in @pools.list { (old @pools).list.has(pool) }
  claim if (old self).is_settled() and (old self).covers_no_pool() {
    @slugs == old @slugs and @pools.list == (old @pools).list and report == old report
  }

  claim if (old @slugs).all(slug => slug.volume_ml > 0) { report.drained == old report.drained }

  @merge(edit report)
  while @slugs.any(slug => @pools.has_any(slug.tail_mm, slug.front_mm)) {
    decreases @pools.total_ml()

    spec before = @slugs
    @scoop()
    proof trading_is_sound(@ledger, before, @slugs, report)
    @ledger = proof_only(@ledger.with_trade(before, @slugs, report))
    @merge(edit report)
  }
}

// Drops the slugs that have drained, and merges those of the rest that touch.
fn Line.merge(edit self, edit report: Report) {
  proved require @total_ml() <= @layout.capacity_ml()
  proved require @ledger.is_sound(@slugs, report)
  claim total_ml(@slugs) == total_ml(old @slugs)
  claim are_apart(@slugs) and @slugs.all(slug => slug.volume_ml > 0)
  claim accounts_for(old @slugs, old report, @slugs, report)
  claim if all_add_up(old report.merges) { all_add_up(report.merges) }
  claim @ledger.is_sound(@slugs, report)
  claim @slugs.size < old @slugs.size or @slugs == old @slugs
  claim if (old self).is_settled() { @slugs == old @slugs and report == old report }
  claim every slug in @slugs { slug.learned_from(old @slugs) }
  claim if (old @slugs).all(slug => slug.volume_ml > 0) { report.drained == old report.drained }

  drop_drained(edit @slugs, edit report.drained)
  @slugs = merge_touching(@slugs, @layout, edit report.merges)
  proof settling_is_sound(@ledger, old @slugs, old report, @slugs, report)
}

// Each slug takes in the pools that it covers, the leader first.
fn Line.scoop(edit self) {
  proved require @total_ml() <= @layout.capacity_ml()
  claim @total_ml() == (old self).total_ml()
  claim (old self).covers_no_pool() or @pools.total_ml() < (old @pools).total_ml()
  claim every pool in @pools.list { (old @pools).list.has(pool) }
  claim every id: SlugId { times_listed(@slugs, id) == times_listed(old @slugs, id) }
  claim @slugs.size == old @slugs.size
    and every at, slug in @slugs { slug.has_grown_from((old @slugs)[at]) }
  claim none_thinned(old @slugs, @slugs)

  for at in reverse 0..@slugs.size {
    invariant @pools.total_ml() < (old @pools).total_ml()
      or (@pools.list == (old @pools).list and every ahead in at..@slugs.size {
        @pools.is_dry((old @slugs)[ahead].tail_mm, (old @slugs)[ahead].front_mm)
      })

    @slugs[at].scoop(@slugs[at].tail_mm, @layout, edit @pools)
  }
}

fn drop_drained(edit slugs: List<Slug>, edit drained: List<SlugId>) {
  claim total_ml(slugs) == total_ml(old slugs) and slugs.all(slug => slug.volume_ml > 0)
  claim every id: SlugId { listed_ml(slugs, id) == listed_ml(old slugs, id) }
  claim every id: SlugId { times_listed(slugs, id) <= times_listed(old slugs, id) }
  claim slugs == (old slugs).filter(slug => not slug.has_drained())
  claim if (old slugs).all(slug => slug.volume_ml > 0) { drained == old drained }
  claim every id: SlugId {
    times_listed(slugs, id) + drained.count(each => each == id)
      == times_listed(old slugs, id) + (old drained).count(each => each == id)
  }

  for done, slug in slugs {
    invariant every id: SlugId {
      times_listed(slugs[..done].filter(each => not each.has_drained()), id)
          + drained.count(each => each == id)
        == times_listed(slugs[..done], id) + (old drained).count(each => each == id)
    }

    if slug.has_drained() { drained.push(slug.id) }
  }

  slugs.retain(slug => not slug.has_drained())
}

fn Line.deliver(edit self, edit report: Report) {
  // A slug that left with a pool under it would be reported too small.
  proved require @covers_no_pool()
  proved require @ledger.is_sound(@slugs, report)
  proved require are_apart(@slugs) and @slugs.all(slug => slug.volume_ml > 0)
  claim @total_ml() + report.total_ml() == (old self).total_ml() + (old report).total_ml()
  claim @is_settled()
  claim accounts_for(old @slugs, old report, @slugs, report)
  claim are_added_at(old report.arrivals, report.arrivals, @time_ms)
  claim @slugs.is_prefix_of(old @slugs)
  claim if (old self).is_settled() { @slugs == old @slugs and report == old report }
  claim @ledger.is_sound(@slugs, report)

  while @slugs.last() is some(slug) and slug.has_arrived(@layout) {
    report.arrivals.push(Arrival { id: slug.id, volume_ml: slug.volume_ml, time_ms: @time_ms })
    _ = @slugs.pop()
  }
}

spec fn are_added_at(earlier: [Arrival], later: [Arrival], time_ms: Int) -> Bool {
  later.size >= earlier.size and every at, arrival in later {
    arrival.time_ms == if at < earlier.size { earlier[at].time_ms } else { time_ms }
  }
}
