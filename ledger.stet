// An account of each slug's liquid through one step. Only proofs keep it, so it costs nothing.
//
// A slug may grow and thin between the start of a step and a merge, so the volumes that a merge
// reports can't be checked against the pipe before the step or after it. They're checked against
// this: what the slug began with, what it traded with pools, and what earlier merges gave it.

part proofs/ledger

import ./events { Merge, Report, SlugId, merged_ml, started_ml, times_absorbed, times_started }
import ./flow { Inflow }
import ./merging { volume_after_ml, is_true_merge }
import ./slug { Slug, are_distinct, listed_ml, times_listed, total_ml }

// The slugs as the step's liquid has entered, with those that start as they do so, and each trade
// with the pools since.
internal spec data Ledger { opening: List<Slug> = [], trades: List<Trade> = [] }

// One chance for the slugs to trade liquid with the pools, as they move in a round or scoop in no
// time. It has the slugs just before and after, and how many merges had been reported by then.
internal spec data Trade { before: List<Slug>, after: List<Slug>, merges_before: Int }

// It opens with just these slugs, and those that the report says entered or started.
internal spec fn Ledger.opens_with(self, slugs: [Slug], inflows: [Inflow], report: Report) -> Bool {
  every id: SlugId {
    times_listed(@opening, id)
        == times_listed(slugs, id)
          + report.entered.count(each => each == id)
          + times_started(report.starts, id)
      and listed_ml(@opening, id)
        == listed_ml(slugs, id)
          + entered_ml(inflows, report.entered, id)
          + started_ml(report.starts, id)
  }
}

// What a slug held at the merge that followed these ones, or at the end if they're all there were.
internal spec fn Ledger.volume_ml(self, id: SlugId, merges: [Merge]) -> Int {
  listed_ml(@opening, id) + gained_ml(@trades, id, merges.size) + merged_ml(merges, id)
}

// Each merge names a slug ahead that was in the pipe and hadn't merged into another, and gives the
// volumes that its two slugs had at the time.
internal spec fn Ledger.bears_out(self, merges: [Merge]) -> Bool {
  every at, merge in merges {
    merge.ahead != merge.behind
      and times_listed(@opening, merge.ahead) == 1
      and times_absorbed(merges[..at], merge.ahead) == 0
      and merge.ahead_ml == @volume_ml(merge.ahead, merges[..at])
      and merge.behind_ml == @volume_ml(merge.behind, merges[..at])
  }
}

// Each slug has what the ledger says, or delivered it. One that merged or drained has nothing.
internal spec fn Ledger.balances(self, slugs: [Slug], report: Report) -> Bool {
  @trades.all(trade => trade.merges_before <= report.merges.size) and every id: SlugId {
    @volume_ml(id, report.merges) == listed_ml(slugs, id) + report.arrived_ml(id)
  }
}

// In each trade some slug gained liquid, and none lost any.
internal spec fn Ledger.only_gains(self) -> Bool {
  every trade in @trades {
    total_ml(trade.after) > total_ml(trade.before) and none_thinned(trade.before, trade.after)
  }
}

internal spec fn none_thinned(before: [Slug], after: [Slug]) -> Bool {
  every id: SlugId { listed_ml(after, id) >= listed_ml(before, id) }
}

// What all the slugs together took from the pools, less what they left there.
internal spec fn Ledger.scooped_ml(self) -> Int {
  @trades.sum(trade => total_ml(trade.after) - total_ml(trade.before))
}

// The volume of the new slug that was given this id, or 0 if none was.
internal spec fn entered_ml(inflows: [Inflow], ids: [SlugId], id: SlugId) -> Int {
  range_list(0, min(ids.size, inflows.size))
    .sum(at => if ids.get(at) == id { inflows.get(at)?.volume_ml else 0 } else { 0 })
}

spec fn gained_ml(trades: [Trade], id: SlugId, merge_count: Int) -> Int {
  trades.sum(trade => if trade.merges_before <= merge_count {
    listed_ml(trade.after, id) - listed_ml(trade.before, id)
  } else {
    0
  })
}
