// How numbers and positions are written in the report.
import ./grid { Grid }

// Unlike to_fixed, this never writes a minus sign before a zero.
pub fn fixed(number: F64, places: Int) -> Text { (number.round_to(places) + 0.0).to_fixed(places) }

pub fn signed(number: F64, places: Int = 2) -> Text {
  if number.round_to(places) > 0.0 { "+{fixed(number, places)}" } else { fixed(number, places) }
}

// A direction to the nearest degree, where `period` is the same as 0.
pub fn bearing(degrees: F64, period: F64 = 360.0) -> Text {
  "{fixed(degrees.round().floor_mod(period), 0)} deg"
}

pub fn heights(grid: Grid, first_ring: Int, rings: Int) -> Text {
  (low, high) = (grid.height_at(F64(first_ring)), grid.height_at(F64(first_ring + rings)))
  "{fixed(low, 0)}..{fixed(high, 0)} mm"
}

test signed {
  1.234  => "+1.23"
  -1.236 => "-1.24"
  0.001  => "0.00"
  -0.001 => "0.00"
}

expect bearing(359.7) == "0 deg" and bearing(179.7, 180.0) == "0 deg" and bearing(45.4) == "45 deg"
