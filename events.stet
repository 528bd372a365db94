// What can happen to a slug.

import idmap { Id }

// Names a slug in the pipe that gave it out. No two of a pipe's slugs ever have the same id.
pub type SlugId = Id<Fate>

// What has become of a slug so far.
pub type Fate = in_pipe | merged(Merge)

// The slug behind met the tail of the one ahead. The merged slug keeps the id of the one ahead.
pub data Merge { ahead: SlugId, behind: SlugId, ahead_ml: Int, behind_ml: Int, merged_ml: Int }
