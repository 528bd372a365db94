// Tracks liquid slugs along a pipeline that runs over hills.

pub module
