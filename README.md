# slugfront

A Stet package that tracks liquid slugs along a pipeline that runs over hills.
