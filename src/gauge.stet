// Turns points into heights, directions and deviations from the ideal cone, with SIMD.
//
// Points come in double precision, since a site's coordinates can be millions of meters. Once
// the bottom of the center line is subtracted, single precision is enough, at twice the lanes.
import math { tau }
import vectors { Vec3 }
import ./cone { CenterLine, Cone }
import ./points { Block, Point }
import ./rows { group_size, lanes, load_row, store_row }

// A deviation or a height is right to within this share of the cone's bottom radius plus the
// point's distance from the middle of the bottom end.
pub const relative_error = 1e-6

pub data Reading {
  height: F32,     // along the center line, from the bottom end
  direction: F32,  // around the center line, in turns from 0 to 1
  deviation: F32,  // at right angles to the cone's wall, and positive outside it
}

// The readings of a run of points, in one list for each field.
pub type Readings {
  pub readonly count: Size = 0,
  pub readonly heights: List<F32> = [],
  pub readonly directions: List<F32> = [],
  pub readonly deviations: List<F32> = [],
}
  claim @directions.size == @heights.size, @deviations.size == @heights.size

  // After `count` of them, the last group is filled up with deviations of NaN, which no patch
  // takes.
  claim @count.round_up(group_size) <= @deviations.size
    and every i in @count..@count.round_up(group_size) { @deviations[i].is_nan() }

pub fn Readings.new() -> Readings { Readings {} }

pub fn Readings.size(self) -> Size { @count }

pub fn Readings.at(self, index: Size) -> Reading {
  require index < @size()

  Reading { height: @heights[index], direction: @directions[index], deviation: @deviations[index] }
}

pub inline fn Readings.replace_directions(edit self, row: Size, values: [F32; lanes]) {
  store_row(edit @directions, row, values)
}

// A cone on a center line, in the form that the vector loop needs.
pub type Gauge {
  bottom: Point,
  toward_0: Vec3<F32>,
  toward_90: Vec3<F32>,
  up: Vec3<F32>,
  bottom_radius: F32,
  // These are of the angle between the wall and the center line.
  wall_cos: F32,
  wall_sin: F32,
}

pub fn Gauge.new(cone: Cone, line: CenterLine) -> Gauge {
  axes = line.axes()
  widening = (cone.top_diameter - cone.bottom_diameter) / 2.0
  slant = widening.hypot(cone.length)
  Gauge {
    bottom: line.bottom,
    toward_0: axes.toward_0.to_f32(),
    toward_90: axes.toward_90.to_f32(),
    up: axes.up.to_f32(),
    bottom_radius: F32(cone.bottom_diameter / 2.0),
    wall_cos: F32(cone.length / slant),
    wall_sin: F32(widening / slant),
  }
}

// The most that a deviation on this cone's wall can be wrong by.
pub fn error_on_wall(cone: Cone) -> F64 {
  widest = max(cone.bottom_diameter, cone.top_diameter)
  relative_error * (cone.length + widest)
}

pub fn Gauge.measure(self, block: Block) -> Readings {
  claim result.size() == block.size()

  var readings = Readings {}
  @measure_run(block, 0, block.size(), edit readings)
  readings
}

// Measures `count` points from the start of a row on, and reuses the memory of `readings`.
pub fn Gauge.measure_run(
  self,
  block: Block,
  first_row: Size,
  count: Size,
  edit readings: Readings,
) {
  require first_row * lanes + count <= block.size()
  claim readings.count == count

  (end, padded) = (count.round_up(lanes), count.round_up(group_size))
  readings.count = count
  readings.heights.grow_to(padded, 0.0)
  readings.directions.grow_to(padded, 0.0)
  readings.deviations.grow_to(padded, 0.0)

  edit xs = readings.heights[..end]
  edit ys = readings.directions[..end]
  edit zs = readings.deviations[..end]
  block.xs.subtract(@bottom.x, first_row, edit xs)
  block.ys.subtract(@bottom.y, first_row, edit ys)
  block.zs.subtract(@bottom.z, first_row, edit zs)
  measure_in_place(self, edit xs, edit ys, edit zs)
  readings.deviations[count..padded].fill(F32.nan())
}

// Replaces each point's offsets from the bottom by its height, direction and deviation.
simd fn measure_in_place(gauge: Gauge, edit xs: [F32], edit ys: [F32], edit zs: [F32]) {
  require ys.size == xs.size, zs.size == xs.size

  for row in 0..xs.size / lanes {
    (x, y, z) = (load_row(xs, row), load_row(ys, row), load_row(zs, row))
    var heights = [F32(0); lanes], directions = [F32(0); lanes], deviations = [F32(0); lanes]
    for k in 0..lanes {
      offset = Vec3 { x: x[k], y: y[k], z: z[k] }
      along_0 = offset.dot(gauge.toward_0)
      along_90 = offset.dot(gauge.toward_90)
      radius = (along_0 * along_0 + along_90 * along_90).sqrt()
      heights[k] = offset.dot(gauge.up)
      directions[k] = turns(along_0, along_90)
      deviations[k] = (radius - gauge.bottom_radius) * gauge.wall_cos - heights[k] * gauge.wall_sin
    }

    store_row(edit xs, row, heights)
    store_row(edit ys, row, directions)
    store_row(edit zs, row, deviations)
  }
}

// The direction of (x, y) in turns, to within a thousandth of a degree. Unlike atan2, it only has
// arithmetic and choices between values, so the loop around it is vectorized.
inline fn turns(x: F32, y: F32) -> F32 {
  is_steep = y.abs() > x.abs()
  smaller = if is_steep { x.abs() } else { y.abs() }
  larger = if is_steep { y.abs() } else { x.abs() }
  ratio = smaller / (larger + F32.smallest_normal())  // The center line itself is at 0 degrees.

  // This polynomial for the arctangent is 4.4.47 in Abramowitz and Stegun's handbook.
  square = ratio * ratio
  series = 0.999866
    + square * (-0.3302995 + square * (0.180141 + square * (-0.085133 + square * 0.0208351)))
  in_octant = ratio * series * F32(1.0 / tau)

  in_quadrant = if is_steep { 0.25 - in_octant } else { in_octant }
  in_half = if x < 0.0 { 0.5 - in_quadrant } else { in_quadrant }
  if y < 0.0 { 1.0 - in_half } else { in_half }
}
