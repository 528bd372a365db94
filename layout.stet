// A pipe's dimensions, and the conversions between a length of it and the liquid that fills it.

import ./units { Diameter, Holdup, PipeLength, SegmentLength, billion }

// A millimetre of the widest bore holds just under 78,540 ml, so its share at any holdup is at most
// this many billionths of a millilitre. That shows that no loss or reserve overflows.
internal const most_share_per_mm = 78_540 * billion

pub data Layout {
  length_mm: PipeLength,
  diameter_mm: Diameter,
  // The terrain is sampled this far apart, so a shorter hill or dip may be missed.
  segment_mm: SegmentLength = 10_000,
}

// Returns the bore's cross-section, to the nearest square millimetre.
pub fn Layout.area_mm2(self) -> Int {
  spec squared = @diameter_mm * @diameter_mm
  claim 1 <= result <= 78_539_816
  claim 3_141_592 * squared - 2_000_000 <= 4_000_000 * result <= 3_141_593 * squared + 2_000_000

  // 3,141,592,654 / 4,000,000,000 stands for pi / 4.
  (@diameter_mm * @diameter_mm * 3_141_592_654 + 2_000_000_000) / 4_000_000_000
}

// Returns how much liquid fills the whole pipe.
pub fn Layout.capacity_ml(self) -> Int {
  claim result * 1000 <= @area_mm2() * @length_mm < (result + 1) * 1000

  @area_mm2() * @length_mm / 1000
}

// Returns the holdup's share of a length of the pipe, in billionths of a millilitre. It isn't
// rounded, since a climb may be cut into very many lengths that each hold up next to nothing.
internal fn Layout.share_of(self, length_mm: Int, held_up: Holdup) -> i128 {
  claim result == @area_mm2() * length_mm * held_up

  i128(@area_mm2() * held_up) * length_mm
}

// Returns the shortest length of the pipe that has room for a volume.
internal fn Layout.length_of(self, volume_ml: Int) -> Int {
  claim (result - 1) * @area_mm2() < volume_ml * 1000 <= result * @area_mm2()

  (volume_ml * 1000).ceil_div(@area_mm2())
}
