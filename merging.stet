// Merges the slugs that have met.

import ./events { Merge, SlugId, all_add_up, times_absorbed }
import ./layout { Layout }
import ./slug { Slug, all_fill_bore, are_apart, times_listed, total_ml }

// Takes slugs that are listed from the inlet on, and returns them with a gap after each. One pass
// is enough, since a merged slug only ever reaches further forward.
internal fn merge_touching(slugs: [Slug], layout: Layout, edit merges: List<Merge>) -> List<Slug> {
  claim total_ml(result) == total_ml(slugs)
  claim are_apart(result)
  claim result.size < slugs.size or result == slugs
  claim if all_fill_bore(slugs, layout) { all_fill_bore(result, layout) }
  claim if slugs.all(slug => slug.volume_ml > 0) { result.all(slug => slug.volume_ml > 0) }
  claim every slug in result { slug.learned_from(slugs) }
  claim if all_add_up(old merges) { all_add_up(merges) }
  claim if are_apart(slugs) { result == slugs and merges == old merges }
  claim every id: SlugId {
    times_listed(result, id) + times_absorbed(merges, id)
      == times_listed(slugs, id) + times_absorbed(old merges, id)
  }

  var apart = List<Slug>()
  apart.reserve(slugs.size)
  for done, ahead in slugs {
    invariant are_apart(apart)
    invariant every id: SlugId {
      times_listed(apart, id) + times_absorbed(merges, id)
        == times_listed(slugs[..done], id) + times_absorbed(old merges, id)
    }

    if apart.last() is some(behind) and behind.front_mm >= ahead.tail_mm {
      merged = behind.merged_into(ahead, layout)
      merges.push(Merge {
        ahead: ahead.id,
        behind: behind.id,
        ahead_ml: ahead.volume_ml,
        behind_ml: behind.volume_ml,
        merged_ml: merged.volume_ml,
      })

      apart[apart.size - 1] = merged
    } else {
      apart.push(ahead)
    }
  }

  apart
}
