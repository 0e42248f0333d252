// The cross section that both ways of fitting give a wide dent.

// A strip or a ring is fitted with up to this many.
pub const most_dents = 4

// It's 1 mm high. Both fields are in turns, and the reach is from its middle to its rim.
pub data Bump { middle: F64, reach: F64 }

// The width is in degrees, from rim to rim. A bump of 50 is almost exactly a raised cosine of 45.
pub fn reach_of(width: F64) -> F64 { width / 2.0 / 360.0 }

pub inline fn Bump.at(self, direction: F64) -> F64 {
  away = (direction - @middle).abs()
  bump_curve((if away < 1.0 - away { away } else { 1.0 - away }) / @reach).0
}

// Returns a bump's height at this many reaches from its middle, and how steeply it falls there.
pub inline fn bump_curve<T: Float + Ordered>(to_rim: T) -> (T, T) {
  inside = if to_rim * to_rim < 1.0 { 1.0 - to_rim * to_rim } else { 0.0 }
  (inside * inside * inside, 6.0 * inside * inside * to_rim)
}
