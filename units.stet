// The quantities that the package counts in. All are whole numbers, so that totals are exact.
//
// The upper limits are far beyond any real pipeline. They keep every position and volume within 64
// bits, and the exact products that those are worked out from within 128.

// Holdups and inclinations are in millionths.
internal const million = 1_000_000

// Travel and what a climb holds up are worked out in billionths of a millimetre or a millilitre, in
// which they're exact.
internal const billion = 1_000_000_000

// What's left over when whole millimetres or millilitres have been counted.
internal type Billionths = Int where 0 <= it < billion

// The length of the longest pipe.
internal const furthest_mm = 10_000_000_000

// Millimetres of pipe, up to 10,000 km.
pub type PipeLength = Int where 1 <= it <= furthest_mm

// The bore in millimetres, up to 10 m.
pub type Diameter = Int where 1 <= it <= 10_000

// Millimetres of pipe between two samples of the terrain, up to 10 km.
pub type SegmentLength = Int where 1 <= it <= 10_000_000

// Millimetres above any fixed level.
pub type Elevation = Int where -1_000_000_000_000 <= it <= 1_000_000_000_000

// Millimetres of rise per kilometre of pipe, which is the sine of the angle in millionths. It's
// positive on a climb.
pub type Inclination = Int

// The share of the bore that liquid takes up, in millionths.
pub type Holdup = Int where 0 <= it <= million

// Millimetres per second toward the outlet, up to 1 km/s.
pub type GasVelocity = Int where 0 <= it <= 1_000_000

pub type Milliseconds = Int where it >= 0
