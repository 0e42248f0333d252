// Turns points into heights, directions and deviations from the ideal cone, with SIMD.
//
// Points are stored in double precision, since a site's coordinates can be millions of meters. Once
// the bottom of the center line is subtracted, single precision is enough, at twice the lanes.
import math { tau }
import vectors { Vec3 }
import ./cone { CenterLine, Cone }
import ./points { Block, Point }

// A deviation or a height is right to within this share of the cone's bottom radius plus the
// point's distance from the middle of the bottom end.
pub const relative_error = 1e-6

pub data Reading {
  height: F32,     // along the center line, from the bottom end
  direction: F32,  // around the center line, in turns from 0 to 1
  deviation: F32,  // at right angles to the cone's wall, and positive outside it
}

// The readings of a run of points, in one list for each field.
pub type Readings {
  heights: List<F32> = [],
  directions: List<F32> = [],
  deviations: List<F32> = [],
} where directions.size == heights.size, deviations.size == heights.size

pub fn Readings.size(self) -> Size { @heights.size }

pub fn Readings.at(self, index: Size) -> Reading {
  require index < @size()

  Reading { height: @heights[index], direction: @directions[index], deviation: @deviations[index] }
}

// A cone on a center line, in the form that the vector loop needs.
pub type Gauge {
  bottom: Point,
  toward_0: Vec3<F32>,
  toward_90: Vec3<F32>,
  up: Vec3<F32>,
  bottom_radius: F32,
  // These are of the angle between the wall and the center line.
  wall_cos: F32,
  wall_sin: F32,
}

pub fn Gauge.new(cone: Cone, line: CenterLine) -> Gauge {
  axes = line.axes()
  widening = (cone.top_diameter - cone.bottom_diameter) / 2.0
  slant = widening.hypot(cone.length)
  Gauge {
    bottom: line.bottom,
    toward_0: axes.toward_0.to_f32(),
    toward_90: axes.toward_90.to_f32(),
    up: axes.up.to_f32(),
    bottom_radius: F32(cone.bottom_diameter / 2.0),
    wall_cos: F32(cone.length / slant),
    wall_sin: F32(widening / slant),
  }
}

// The most that a deviation on this cone's wall can be wrong by.
pub fn error_on_wall(cone: Cone) -> F64 {
  widest = max(cone.bottom_diameter, cone.top_diameter)
  relative_error * (cone.length + widest)
}

pub fn Gauge.measure(self, block: Block) -> Readings {
  claim result.size() == block.size()

  var heights = List.filled(block.size(), F32(0))
  var directions = List.filled(block.size(), F32(0))
  var deviations = List.filled(block.size(), F32(0))
  measure_all(self, block.xs, block.ys, block.zs, edit heights, edit directions, edit deviations)
  Readings { heights, directions, deviations }
}

simd fn measure_all(
  gauge: Gauge,
  xs: [F64],
  ys: [F64],
  zs: [F64],
  edit heights: [F32],
  edit directions: [F32],
  edit deviations: [F32],
) {
  require ys.size == xs.size, zs.size == xs.size
  require heights.size == xs.size, directions.size == xs.size, deviations.size == xs.size

  for i in 0..xs.size {
    offset = Vec3 {
      x: F32(xs[i] - gauge.bottom.x),
      y: F32(ys[i] - gauge.bottom.y),
      z: F32(zs[i] - gauge.bottom.z),
    }

    along_0 = offset.dot(gauge.toward_0)
    along_90 = offset.dot(gauge.toward_90)
    height = offset.dot(gauge.up)
    radius = (along_0 * along_0 + along_90 * along_90).sqrt()
    heights[i] = height
    directions[i] = turns(along_0, along_90)
    deviations[i] = (radius - gauge.bottom_radius) * gauge.wall_cos - height * gauge.wall_sin
  }
}

// The direction of (x, y) in turns, to within a thousandth of a degree. Unlike atan2, it only has
// arithmetic and choices between values, so the loop around it is vectorized.
inline fn turns(x: F32, y: F32) -> F32 {
  is_steep = y.abs() > x.abs()
  smaller = if is_steep { x.abs() } else { y.abs() }
  larger = if is_steep { y.abs() } else { x.abs() }
  ratio = smaller / (larger + F32.smallest_normal())  // The center line itself is at 0 degrees.

  // This polynomial for the arctangent is 4.4.47 in Abramowitz and Stegun's handbook.
  square = ratio * ratio
  series = 0.999866
    + square * (-0.3302995 + square * (0.180141 + square * (-0.085133 + square * 0.0208351)))
  in_octant = ratio * series * F32(1.0 / tau)

  in_quadrant = if is_steep { 0.25 - in_octant } else { in_octant }
  in_half = if x < 0.0 { 0.5 - in_quadrant } else { in_quadrant }
  if y < 0.0 { 1.0 - in_half } else { in_half }
}
