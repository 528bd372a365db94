// Why the ledger stays right as the slugs trade with the pools, start and settle.

part of ledger

// All that's known of the ledger between trades.
internal spec fn Ledger.is_sound(self, slugs: [Slug], report: Report) -> Bool {
  are_distinct(@opening)
    and @bears_out(report.merges)
    and @balances(slugs, report)
    and every id: SlugId {
      times_listed(@opening, id) == times_listed(slugs, id) + report.times_ended(id)
    }
}

internal spec fn Ledger.with_trade(self, before: [Slug], after: [Slug], report: Report) -> Ledger {
  Ledger { ..self, trades: @trades + [Trade { before, after, merges_before: report.merges.size }] }
}

internal proof fn trading_is_sound(ledger: Ledger, before: [Slug], after: [Slug], report: Report) {
  require ledger.is_sound(before, report)
  require every id: SlugId { times_listed(after, id) == times_listed(before, id) }
  claim ledger.with_trade(before, after, report).is_sound(after, report)
}

internal spec fn Ledger.with_started(self, started: [Slug]) -> Ledger {
  Ledger { ..self, opening: @opening + started }
}

// The new slugs' ids aren't in any merge so far, so those are still borne out.
internal proof fn starting_is_sound(
  ledger: Ledger,
  before: [Slug],
  started: [Slug],
  after: [Slug],
  report: Report,
) {
  require ledger.is_sound(before, report)
  require every id: SlugId {
    times_listed(ledger.opening, id) + times_listed(started, id) <= 1
  }

  require every id: SlugId {
    times_listed(after, id) == times_listed(before, id) + times_listed(started, id)
      and listed_ml(after, id) == listed_ml(before, id) + listed_ml(started, id)
  }

  claim ledger.with_started(started).is_sound(after, report)

  prove every merge in report.merges { times_absorbed(report.merges, merge.behind) >= 1 }
  prove every merge in report.merges {
    times_listed(started, merge.behind) == 0 and times_listed(started, merge.ahead) == 0
  }

  prove every id: SlugId {
    times_listed(ledger.opening + started, id)
        == times_listed(ledger.opening, id) + times_listed(started, id)
      and listed_ml(ledger.opening + started, id)
        == listed_ml(ledger.opening, id) + listed_ml(started, id)
  }
}

internal proof fn gains_add_up(ledger: Ledger, merges: [Merge]) {
  claim if ledger.only_gains() {
    every id: SlugId {
      ledger.volume_ml(id, merges) >= listed_ml(ledger.opening, id) + merged_ml(merges, id)
    }
  }
}

// What merging or delivery does to the slugs and the report.
internal spec fn is_settling(
  before: [Slug],
  earlier: Report,
  after: [Slug],
  later: Report,
) -> Bool {
  earlier.merges.is_prefix_of(later.merges)
    and (every id: SlugId {
      listed_ml(after, id) + later.arrived_ml(id) - earlier.arrived_ml(id)
        == volume_after_ml(before, earlier.merges, later.merges, id)
    })
    and if are_distinct(before) {
      every at in earlier.merges.size..later.merges.size {
        is_true_merge(later.merges[at], before, earlier.merges, later.merges[..at])
      }
    }
}

internal proof fn settling_is_sound(
  ledger: Ledger,
  before: [Slug],
  earlier: Report,
  after: [Slug],
  later: Report,
) {
  require ledger.is_sound(before, earlier) and is_settling(before, earlier, after, later)
  require every id: SlugId {
    times_listed(before, id) + earlier.times_ended(id)
      == times_listed(after, id) + later.times_ended(id)
  }

  claim ledger.is_sound(after, later)

  prove every id: SlugId {
    every count in earlier.merges.size..=later.merges.size {
      gained_ml(ledger.trades, id, count) == gained_ml(ledger.trades, id, earlier.merges.size)
    }
  }

  prove every id: SlugId {
    if times_listed(before, id) == 1 { earlier.arrived_ml(id) == 0 }
  }
}
