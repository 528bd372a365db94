// Why there's always room to remember another slope: each has a foot of its own in the pipe.

part of known_slopes

spec fn has_feet_in_pipe(slopes: SortedMap<Int, Slope>) -> Bool {
  slopes.is_valid() and every entry in slopes.entries() { 0 <= entry.key < furthest_mm }
}

proof fn slopes_are_few(slopes: SortedMap<Int, Slope>) {
  require has_feet_in_pipe(slopes)
  claim slopes.size <= furthest_mm

  pigeonhole_in_range(slopes.entries(), entry => entry.key, 0, furthest_mm)
}
