// What can happen to a slug.

import idmap { Id }
import ./pools { Pool }

// Names a slug in the pipe that gave it out. No two of a pipe's slugs ever have the same id.
pub type SlugId = Id<Fate>

// What has become of a slug so far. In a merge, only the slug behind becomes `merged`.
pub type Fate = in_pipe | merged(Merge) | arrived(Arrival) | drained

// A full pool became a slug, with all of its liquid and with its tail where the pool lay.
pub data Start { id: SlugId, at_mm: Int, volume_ml: Int, time_ms: Int }

// The slug behind met the tail of the one ahead. The merged slug keeps the id of the one ahead.
pub data Merge { ahead: SlugId, behind: SlugId, ahead_ml: Int, behind_ml: Int, merged_ml: Int }

// A slug's front reached the outlet, and all of the slug was delivered. The time is on the pipe's
// clock, which starts at 0.
pub data Arrival { id: SlugId, volume_ml: Int where it > 0, time_ms: Int }

// What happened during one step or one correction. A correction only has merges and arrivals.
//
// Each list is in the order that its events were found. Merges or drainings that were found
// together are listed from the inlet on.
pub data Report {
  // The ids that the flow's new slugs were given.
  entered: List<SlugId> = [],
  // The slugs that full pools became as the step began, from the inlet on.
  starts: List<Start> = [],
  merges: List<Merge> = [],
  arrivals: List<Arrival> = [],
  // The slugs that lost all their liquid on a climb. It's now in the pool at the foot.
  drained: List<SlugId> = [],
}

pub fn Report.delivered_ml(self) -> Int {
  claim result == @total_ml()

  @arrivals.sum(arrival => arrival.volume_ml)
}

internal spec fn Report.total_ml(self) -> Int {
  claim every arrival in @arrivals { arrival.volume_ml <= result }

  @arrivals.sum(arrival => arrival.volume_ml)
}

internal spec fn Report.arrived_ml(self, id: SlugId) -> Int {
  @arrivals.sum(arrival => if arrival.id == id { arrival.volume_ml } else { 0 })
}

internal spec fn times_started(starts: [Start], id: SlugId) -> Int {
  starts.count(start => start.id == id)
}

// The volume that the slug with this id started with, or 0 if it didn't start.
internal spec fn started_ml(starts: [Start], id: SlugId) -> Int {
  starts.sum(start => if start.id == id { start.volume_ml } else { 0 })
}

internal spec fn all_started_ml(starts: [Start]) -> Int { starts.sum(start => start.volume_ml) }

// These are the starts of just these pools, in the same order, and each has all of its pool's
// liquid.
internal spec fn are_starts_of(starts: [Start], pools: [Pool]) -> Bool {
  starts.size == pools.size and every at, start in starts {
    start.at_mm == pools[at].at_mm and start.volume_ml == pools[at].volume_ml
  }
}

// How many times the report says that this slug merged into another, arrived or drained.
internal spec fn Report.times_ended(self, id: SlugId) -> Int {
  times_absorbed(@merges, id)
    + @arrivals.count(arrival => arrival.id == id)
    + @drained.count(each => each == id)
}

internal spec fn times_absorbed(merges: [Merge], id: SlugId) -> Int {
  merges.count(merge => merge.behind == id)
}

// What these merges gave a slug, less what they took from it.
internal spec fn merged_ml(merges: [Merge], id: SlugId) -> Int {
  merges.sum(merge => merge.behind_ml * (Int(merge.ahead == id) - Int(merge.behind == id)))
}

internal spec fn all_add_up(merges: [Merge]) -> Bool {
  every merge in merges { merge.merged_ml == merge.ahead_ml + merge.behind_ml }
}

// The arrivals are in order of time, and all within this period.
internal spec fn are_timely(arrivals: [Arrival], from_ms: Int, to_ms: Int) -> Bool {
  every later in 0..arrivals.size {
    from_ms <= arrivals[later].time_ms <= to_ms
      and every earlier in 0..later { arrivals[earlier].time_ms <= arrivals[later].time_ms }
  }
}
