// Turns points into heights, directions and deviations from the ideal cone, with SIMD.
//
// Points come in double precision, since a site's coordinates can be millions of meters. Once
// the bottom of the center line is subtracted, single precision is enough, at twice the lanes.
import math { tau }
import vectors { Vec3 }
import ./cone { CenterLine, Cone }
import ./points { Block, Point }
import ./rows { group_size, lanes, load_row, rows_for, rows_in_group, store_row }

// A deviation or a height is right to within this share of the cone's bottom radius plus the
// point's distance from the middle of the bottom end.
pub const relative_error = 1e-6

pub data Reading {
  height: F32,     // along the center line, from the bottom end
  direction: F32,  // around the center line, in turns from 0 to 1
  deviation: F32,  // at right angles to the cone's wall, and positive outside it
}

// The readings of a run of points, in one list for each field.
pub type Readings {
  pub readonly count: Size = 0,
  pub readonly heights: List<F32> = [],
  pub readonly directions: List<F32> = [],
  pub readonly deviations: List<F32> = [],
}
  claim @directions.size == @heights.size, @deviations.size == @heights.size

  // After `count` of them, the last group is filled up with deviations of NaN, which no patch
  // takes.
  claim @count.round_up(group_size) <= @deviations.size
    and every i in @count..@count.round_up(group_size) { @deviations[i].is_nan() }

pub fn Readings.new() -> Readings { Readings {} }

pub fn Readings.size(self) -> Size { @count }

pub fn Readings.at(self, index: Size) -> Reading {
  require index < @size()

  Reading { height: @heights[index], direction: @directions[index], deviation: @deviations[index] }
}

pub inline fn Readings.replace_positions(
  edit self,
  row: Size,
  heights: [F32; lanes],
  directions: [F32; lanes],
) {
  store_row(edit @heights, row, heights)
  store_row(edit @directions, row, directions)
}

// A cone on a center line, in the form that the vector loop needs.
pub type Gauge {
  bottom: Point,
  toward_0: Vec3<F32>,
  toward_90: Vec3<F32>,
  up: Vec3<F32>,
  bottom_radius: F32,
  // These are of the angle between the wall and the center line.
  wall_cos: F32,
  wall_sin: F32,
}

pub fn Gauge.new(cone: Cone, line: CenterLine) -> Gauge {
  axes = line.axes()
  widening = (cone.top_diameter - cone.bottom_diameter) / 2.0
  slant = widening.hypot(cone.length)
  Gauge {
    bottom: line.bottom,
    toward_0: axes.toward_0.to_f32(),
    toward_90: axes.toward_90.to_f32(),
    up: axes.up.to_f32(),
    bottom_radius: F32(cone.bottom_diameter / 2.0),
    wall_cos: F32(cone.length / slant),
    wall_sin: F32(widening / slant),
  }
}

// The most that a deviation can be wrong by, between the cone's ends and up to `outward` outside
// it.
pub fn error_on_wall(cone: Cone, outward: F64) -> F64 {
  widest = max(cone.bottom_diameter, cone.top_diameter)
  slant = ((cone.top_diameter - cone.bottom_diameter) / 2.0).hypot(cone.length)
  furthest = cone.length.hypot(widest / 2.0 + outward * slant / cone.length)

  // The first leaves room for all but the points that a very wide --stray lets in.
  relative_error * max(cone.length + widest, cone.bottom_diameter / 2.0 + furthest)
}

// The reading of one point, whatever is measured along with it.
pub spec fn Gauge.reading(self, block: Block, index: Int) -> Reading {
  opaque

  @reading_at(
    block.xs.offset(@bottom.x, index),
    block.ys.offset(@bottom.y, index),
    block.zs.offset(@bottom.z, index),
  )
}

pub fn Gauge.measure(self, block: Block) -> Readings {
  claim result.size() == block.size()
  claim every i in 0..block.size() { identical(result.at(i), @reading(block, i)) }

  var readings = Readings {}
  @measure_run(block, 0, block.size(), edit readings)
  readings
}

// Measures `count` points from the start of a row on, and reuses the memory of `readings`.
pub fn Gauge.measure_run(
  self,
  block: Block,
  first_row: Size,
  count: Size,
  edit readings: Readings,
) {
  require first_row * lanes + count <= block.size()
  claim readings.count == count
  claim every i in 0..count {
    identical(readings.at(i), @reading(block, first_row * lanes + i))
  }

  (end, padded) = (count.round_up(lanes), count.round_up(group_size))
  readings.count = count
  readings.heights.grow_to(padded, 0.0)
  readings.directions.grow_to(padded, 0.0)
  readings.deviations.grow_to(padded, 0.0)

  edit xs = readings.heights[..end]
  edit ys = readings.directions[..end]
  edit zs = readings.deviations[..end]
  block.xs.subtract(@bottom.x, first_row, edit xs)
  block.ys.subtract(@bottom.y, first_row, edit ys)
  block.zs.subtract(@bottom.z, first_row, edit zs)
  measure_in_place(self, edit xs, edit ys, edit zs)
  readings.deviations[count..padded].fill(F32.nan())
}

// Measures some blocks, and visits each row of their readings. The next block is loaded into the
// cache meanwhile. Call it from a `simd` function, which the visit then becomes part of.
pub inline fn Gauge.each_row(self, blocks: [Block], visit: fn(Readings, Size)) {
  var readings = Readings.new()
  for index, block in blocks {
    @measure_run(block, 0, block.size(), edit readings)
    next = blocks.get(index + 1) else block
    for row in 0..rows_for(readings.count) {
      if row % rows_in_group == 0 { next.prefetch(row / rows_in_group) }
      visit(readings, row)
    }
  }
}

// Replaces each point's offsets from the bottom by its height, direction and deviation.
simd fn measure_in_place(gauge: Gauge, edit xs: [F32], edit ys: [F32], edit zs: [F32]) {
  require ys.size == xs.size, zs.size == xs.size
  proved require xs.size % lanes == 0
  claim every i in 0..xs.size {
    identical(
      Reading { height: xs[i], direction: ys[i], deviation: zs[i] },
      gauge.reading_at(old xs[i], old ys[i], old zs[i]),
    )
  }

  for row in 0..xs.size / lanes {
    invariant every i in 0..row * lanes {
      identical(
        Reading { height: xs[i], direction: ys[i], deviation: zs[i] },
        gauge.reading_at(old xs[i], old ys[i], old zs[i]),
      )
    }

    invariant every i in row * lanes..xs.size {
      identical((xs[i], ys[i], zs[i]), (old xs[i], old ys[i], old zs[i]))
    }

    (x, y, z) = (load_row(xs, row), load_row(ys, row), load_row(zs, row))
    var heights = [F32(0); lanes], directions = [F32(0); lanes], deviations = [F32(0); lanes]
    for k in 0..lanes {
      Reading { height, direction, deviation } = gauge.reading_at(x[k], y[k], z[k])
      (heights[k], directions[k], deviations[k]) = (height, direction, deviation)
    }

    store_row(edit xs, row, heights)
    store_row(edit ys, row, directions)
    store_row(edit zs, row, deviations)
  }
}

// The reading of a point that's this far from the middle of the bottom end.
inline fn Gauge.reading_at(self, x: F32, y: F32, z: F32) -> Reading {
  offset = Vec3 { x, y, z }
  (along_0, along_90) = (offset.dot(@toward_0), offset.dot(@toward_90))
  radius = (along_0 * along_0 + along_90 * along_90).sqrt()
  height = offset.dot(@up)
  Reading {
    height,
    direction: turns(along_0, along_90),
    deviation: (radius - @bottom_radius) * @wall_cos - height * @wall_sin,
  }
}

// The direction of (x, y) in turns, to within a thousandth of a degree. Unlike atan2, it only has
// arithmetic and choices between values, so the loop around it is vectorized.
inline fn turns(x: F32, y: F32) -> F32 {
  is_steep = y.abs() > x.abs()
  smaller = if is_steep { x.abs() } else { y.abs() }
  larger = if is_steep { y.abs() } else { x.abs() }
  ratio = smaller / (larger + F32.smallest_normal())  // The center line itself is at 0 degrees.

  // This polynomial for the arctangent is 4.4.47 in Abramowitz and Stegun's handbook.
  square = ratio * ratio
  series = 0.999866
    + square * (-0.3302995 + square * (0.180141 + square * (-0.085133 + square * 0.0208351)))
  in_octant = ratio * series * F32(1.0 / tau)

  in_quadrant = if is_steep { 0.25 - in_octant } else { in_octant }
  in_half = if x < 0.0 { 0.5 - in_quadrant } else { in_quadrant }
  if y < 0.0 { 1.0 - in_half } else { in_half }
}
