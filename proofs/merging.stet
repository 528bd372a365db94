// Why the next merge of `merge_touching` is true: with distinct ids, each of its two slugs is the
// only one that has its id, so all the liquid that's listed under that id is its own.

part of merging

proof fn next_merge_is_true(
  slugs: [Slug],
  done: Int,
  apart: [Slug],
  first: [Merge],
  merges: [Merge],
) {
  require 0 <= done < slugs.size and apart.size > 0 and first.is_prefix_of(merges)
  require every id: SlugId {
    times_listed(apart, id) + times_absorbed(merges, id)
      == times_listed(slugs[..done], id) + times_absorbed(first, id)
  }

  require every id: SlugId {
    listed_ml(apart, id) + listed_ml(slugs[done..], id) == volume_after_ml(slugs, first, merges, id)
  }

  spec behind = apart[apart.size - 1]
  spec ahead = slugs[done]
  claim if are_distinct(slugs) {
    ahead.id != behind.id
      and times_listed(slugs, ahead.id) == 1
      and times_listed(slugs, behind.id) == 1
      and times_absorbed(merges, ahead.id) == times_absorbed(first, ahead.id)
      and ahead.volume_ml == volume_after_ml(slugs, first, merges, ahead.id)
      and behind.volume_ml == volume_after_ml(slugs, first, merges, behind.id)
  }

  if are_distinct(slugs) {
    prove times_listed(slugs, behind.id)
      == times_listed(slugs[..done], behind.id) + times_listed(slugs[done..], behind.id)
    prove times_listed(slugs, ahead.id)
      == times_listed(slugs[..done], ahead.id) + 1 + times_listed(slugs[done + 1..], ahead.id)
    prove times_listed(apart, behind.id) == times_listed(apart[..apart.size - 1], behind.id) + 1
    prove times_absorbed(merges, behind.id) >= times_absorbed(first, behind.id)
    prove times_absorbed(merges, ahead.id) >= times_absorbed(first, ahead.id)
    prove listed_ml(apart[..apart.size - 1], behind.id) == 0
      and listed_ml(slugs[done..], behind.id) == 0
    prove listed_ml(apart, ahead.id) == 0 and listed_ml(slugs[done + 1..], ahead.id) == 0
  }
}
