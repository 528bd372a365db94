// Merges the slugs that have met.

part proofs/merging

import ./events { Merge, SlugId, all_add_up, merged_ml, times_absorbed }
import ./layout { Layout }
import ./slug { Slug, all_fill_bore, are_apart, are_distinct, listed_ml, times_listed, total_ml }

// Takes slugs that are listed from the inlet on, and returns them with a gap after each. One pass
// is enough, since a merged slug only ever reaches further forward.
internal fn merge_touching(slugs: [Slug], layout: Layout, edit merges: List<Merge>) -> List<Slug> {
  proved require total_ml(slugs) <= layout.capacity_ml()
  claim total_ml(result) == total_ml(slugs)
  claim are_apart(result)
  claim result.size < slugs.size or result == slugs
  claim if all_fill_bore(slugs, layout) { all_fill_bore(result, layout) }
  claim if slugs.all(slug => slug.volume_ml > 0) { result.all(slug => slug.volume_ml > 0) }
  claim every slug in result { slug.learned_from(slugs) }
  claim if all_add_up(old merges) { all_add_up(merges) }
  claim if are_apart(slugs) { result == slugs and merges == old merges }
  claim every id: SlugId {
    times_listed(result, id) + times_absorbed(merges, id)
      == times_listed(slugs, id) + times_absorbed(old merges, id)
  }

  // Each new merge names two of these slugs, and what they held once the earlier ones were made.
  claim (old merges).is_prefix_of(merges)
  claim every id: SlugId {
    listed_ml(result, id) == volume_after_ml(slugs, old merges, merges, id)
  }

  claim if are_distinct(slugs) {
    every at in old merges.size..merges.size {
      is_true_merge(merges[at], slugs, old merges, merges[..at])
    }
  }

  var apart = List<Slug>()
  apart.reserve(slugs.size)
  for done, ahead in slugs {
    invariant are_apart(apart)
    invariant every id: SlugId {
      times_listed(apart, id) + times_absorbed(merges, id)
        == times_listed(slugs[..done], id) + times_absorbed(old merges, id)
    }

    invariant (old merges).is_prefix_of(merges)
    invariant every id: SlugId {
      listed_ml(apart, id) + listed_ml(slugs[done..], id)
        == volume_after_ml(slugs, old merges, merges, id)
    }

    invariant if are_distinct(slugs) {
      every at in old merges.size..merges.size {
        is_true_merge(merges[at], slugs, old merges, merges[..at])
      }
    }

    if apart.last() is some(behind) and behind.front_mm >= ahead.tail_mm {
      proof next_merge_is_true(slugs, done, apart, old merges, merges)
      spec earlier = merges
      merged = behind.merged_into(ahead, layout)
      merges.push(Merge {
        ahead: ahead.id,
        behind: behind.id,
        ahead_ml: ahead.volume_ml,
        behind_ml: behind.volume_ml,
        merged_ml: merged.volume_ml,
      })

      prove merges[..earlier.size] == earlier
      prove if are_distinct(slugs) {
        is_true_merge(merges[earlier.size], slugs, old merges, earlier)
      }

      prove every at in 0..earlier.size { merges[..at] == earlier[..at] }
      apart[apart.size - 1] = merged
    } else {
      apart.push(ahead)
    }
  }

  apart
}

// What one slug holds after `merges`, if `slugs` is how things stood after the `first` ones.
internal spec fn volume_after_ml(
  slugs: [Slug],
  first: [Merge],
  merges: [Merge],
  id: SlugId,
) -> Int {
  listed_ml(slugs, id) + merged_ml(merges, id) - merged_ml(first, id)
}

// The merge names two of these slugs, with what they held after the `earlier` merges, and the one
// ahead hadn't been absorbed in those.
internal spec fn is_true_merge(
  merge: Merge,
  slugs: [Slug],
  first: [Merge],
  earlier: [Merge],
) -> Bool {
  merge.ahead != merge.behind
    and times_listed(slugs, merge.ahead) == 1
    and times_listed(slugs, merge.behind) == 1
    and times_absorbed(earlier, merge.ahead) == times_absorbed(first, merge.ahead)
    and merge.ahead_ml == volume_after_ml(slugs, first, earlier, merge.ahead)
    and merge.behind_ml == volume_after_ml(slugs, first, earlier, merge.behind)
}
