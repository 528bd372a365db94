// Gives out slugs' ids, and remembers what became of each.

import idmap { IdMap }
import ./events { Fate, Report, SlugId }

internal type Fates { by_id: IdMap<Fate> }
  claim every id: SlugId {
    if @by_id.get(id) is some(:merged(merge)) { merge.behind == id }
  }

internal fn Fates.new() -> Fates { Fates { by_id: IdMap.new() } }

internal fn Fates.new_ids(edit self, count: Size) -> List<SlugId> {
  claim result.size == count
  claim every id: SlugId {
    if result.has(id) {
      result.count(each => each == id) == 1 and (old self).get(id) is none and @get(id) == :in_pipe
    } else {
      @get(id) == (old self).get(id)
    }
  }

  List.filled_by(count, _ => @by_id.add(:in_pipe))
}

internal fn Fates.get(self, id: SlugId) -> Fate? { @by_id.get(id) }

internal fn Fates.record(edit self, report: Report) {
  proved require every id: SlugId { report.times_ended(id) <= Int(@get(id) == :in_pipe) }
  claim @agree_with(report)
  claim every id: SlugId {
    if report.times_ended(id) == 0 { @get(id) == (old self).get(id) } else { @get(id) != :in_pipe }
  }

  for merge in report.merges { @finish(merge.behind, :merged(merge)) }
  for arrival in report.arrivals { @finish(arrival.id, :arrived(arrival)) }
  for id in report.drained { @finish(id, :drained) }
}

fn Fates.finish(edit self, id: SlugId, fate: Fate) {
  proved require if fate is :merged(merge) { merge.behind == id }
  claim @get(id) == fate
  claim every other: SlugId { other == id or @get(other) == (old self).get(other) }

  edit known = @by_id.get(id) else panic("a slug is remembered while it's in the pipe")
  known = fate
}

internal fn Fates.survivor_of(self, id: SlugId) -> SlugId? {
  var survivor = id
  for _ in 0..=@by_id.size() {
    :merged(merge) = try @get(survivor) else return survivor
    survivor = merge.ahead
  }

  panic("merges can't go in a circle, since a slug only merges into one that's still in the pipe")
}

internal fn Fates.forget_finished(edit self) {
  claim every id: SlugId {
    @get(id) == (old self).get(id) or (@get(id) is none and @may_forget((old self).get(id)))
  }

  // Each chain of merges is walked once, back from its end, so that a long one isn't slow.
  var absorbed = Map<SlugId, List<SlugId>>(), finished = List<SlugId>()
  for at, fate in @by_id.values {
    match fate {
      :in_pipe => {}
      :merged(merge) => absorbed.get_or_insert(merge.ahead, []).push(merge.behind)
      :arrived(_) | :drained => finished.push(@by_id.id_at(at))
    }
  }

  while finished.pop() is some(id) {
    invariant every other: SlugId {
      @get(other) == (old self).get(other)
        or (@get(other) is none and @may_forget((old self).get(other)))
    }

    invariant finished.all(id => @may_forget((old self).get(id)))
    invariant every ahead: SlugId {
      if absorbed.get(ahead) is some(ids) {
        every id in ids {
          (old self).get(id) is some(:merged(merge)) and merge.ahead == ahead
        }
      }
    }

    _ = @by_id.remove(id)
    if absorbed.swap_remove(id) is some(ids) { finished.extend(ids) }
  }
}

// Each slug that the report says has gone has the fate that it gives.
internal spec fn Fates.agree_with(self, report: Report) -> Bool {
  report.merges.all(merge => @get(merge.behind) == :merged(merge))
    and report.arrivals.all(arrival => @get(arrival.id) == :arrived(arrival))
    and report.drained.all(id => @get(id) == :drained)
}

// A slug that's in the pipe is never forgotten, and one that merged only goes with the one ahead.
spec fn Fates.may_forget(self, fate: Fate?) -> Bool {
  if fate is some(:merged(merge)) { @get(merge.ahead) is none } else { fate != :in_pipe }
}
