// One slug: a plug of liquid that fills the bore from its tail to its front.

import ./events { SlugId }
import ./layout { Layout }

// Positions are measured from the inlet, so the tail has the smaller one.
pub type Slug {
  pub readonly id: SlugId,
  pub readonly tail_mm: Int,
  pub readonly front_mm: Int,
  pub readonly volume_ml: Int,
}

internal fn Slug.new(id: SlugId, tail_mm: Int, volume_ml: Int, layout: Layout) -> Slug {
  Slug { id, tail_mm, front_mm: tail_mm + layout.length_of(volume_ml), volume_ml }
}

// Returns the slug that this one and the one ahead make together. It starts at this one's tail, so
// liquid that would have overlapped pushes the front on.
internal fn Slug.merged_into(self, ahead: Slug, layout: Layout) -> Slug {
  var merged = Slug { ..self, id: ahead.id }
  merged.resize(@volume_ml + ahead.volume_ml, layout)
  merged
}

fn Slug.resize(edit self, volume_ml: Int, layout: Layout) {
  @volume_ml = volume_ml
  @front_mm = @tail_mm + layout.length_of(volume_ml)
}
