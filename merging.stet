// Merges the slugs that have met.

import ./events { Merge }
import ./layout { Layout }
import ./slug { Slug, are_apart, total_ml }

// Takes slugs that are listed from the inlet on, and returns them with a gap after each. One pass
// is enough, since a merged slug only ever reaches further forward.
internal fn merge_touching(slugs: [Slug], layout: Layout, edit merges: List<Merge>) -> List<Slug> {
  claim total_ml(result) == total_ml(slugs)
  claim are_apart(result)
  claim if slugs.all(slug => slug.volume_ml > 0) { result.all(slug => slug.volume_ml > 0) }

  var apart = List<Slug>()
  apart.reserve(slugs.size)
  for ahead in slugs {
    invariant are_apart(apart)

    if apart.last() is some(behind) and behind.front_mm >= ahead.tail_mm {
      merged = behind.merged_into(ahead, layout)
      merges.push(Merge {
        ahead: ahead.id,
        behind: behind.id,
        ahead_ml: ahead.volume_ml,
        behind_ml: behind.volume_ml,
        merged_ml: merged.volume_ml,
      })

      apart[apart.size - 1] = merged
    } else {
      apart.push(ahead)
    }
  }

  apart
}
