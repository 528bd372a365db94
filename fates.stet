// Gives out slugs' ids, and remembers what became of each.

import idmap { IdMap }
import ./events { Fate, Report, SlugId }

internal type Fates { by_id: IdMap<Fate> }

internal fn Fates.new() -> Fates { Fates { by_id: IdMap.new() } }

internal fn Fates.new_id(edit self) -> SlugId { @by_id.add(:in_pipe) }

internal fn Fates.get(self, id: SlugId) -> Fate? { @by_id.get(id) }

internal fn Fates.record(edit self, report: Report) {
  for merge in report.merges { @finish(merge.behind, :merged(merge)) }
  for arrival in report.arrivals { @finish(arrival.id, :arrived(arrival)) }
  for id in report.drained { @finish(id, :drained) }
}

fn Fates.finish(edit self, id: SlugId, fate: Fate) {
  edit known = @by_id.get(id) else panic("a slug is remembered while it's in the pipe")
  known = fate
}

internal fn Fates.survivor_of(self, id: SlugId) -> SlugId? {
  var survivor = id
  for _ in 0..=@by_id.size() {
    :merged(merge) = try @get(survivor) else return survivor
    survivor = merge.ahead
  }

  panic("merges can't go in a circle, since a slug only merges into one that's still in the pipe")
}

internal fn Fates.forget_finished(edit self) {
  // Each chain of merges is walked once, back from its end, so that a long one isn't slow.
  var absorbed = Map<SlugId, List<SlugId>>(), finished = List<SlugId>()
  for at, fate in @by_id.values {
    match fate {
      :in_pipe => {}
      :merged(merge) => absorbed.get_or_insert(merge.ahead, []).push(merge.behind)
      :arrived(_) | :drained => finished.push(@by_id.id_at(at))
    }
  }

  while finished.pop() is some(id) {
    _ = @by_id.remove(id)
    if absorbed.swap_remove(id) is some(ids) { finished.extend(ids) }
  }
}
