// Splits a ring's deviations into the smooth parts of its shape, and what's left.
//
// Around a ring, a wrong size is the same everywhere, a shifted center rises and falls once, and
// ovalness does so twice. A dent is none of those, so it remains when they're subtracted.
import math { tau }
import parallel
import ./grid { Grid }
import ./medians { select }
import ./survey { Mean, Survey }

// All of these are in millimeters of radius.
pub data Shape {
  size: F64 = 0.0,
  shift_0: F64 = 0.0,   // toward 0 degrees
  shift_90: F64 = 0.0,  // toward 90 degrees
  oval_0: F64 = 0.0,    // outward at 0 and 180 degrees
  oval_45: F64 = 0.0,   // outward at 45 and 225 degrees
}

// The oval's longest diameter minus its shortest.
pub fn Shape.ovalness(self) -> F64 { 4.0 * @oval_0.hypot(@oval_45) }

// The direction of the longest diameter, from 0 to 180.
pub fn Shape.long_axis_degrees(self) -> F64 {
  (@oval_45.atan2(@oval_0).to_degrees() / 2.0).floor_mod(180.0)
}

// The deviation in one direction, which is in turns.
pub fn Shape.at(self, direction: F64) -> F64 {
  @toward((direction * tau).cos(), (direction * tau).sin())
}

// The same, given the direction's cosine and sine.
pub inline fn Shape.toward(self, x: F64, y: F64) -> F64 {
  @size + @shift_0 * x + @shift_90 * y + @oval_0 * (x * x - y * y) + @oval_45 * 2.0 * x * y
}

pub fn Shape.plus(self, other: Shape, times: F64 = 1.0) -> Shape {
  Shape {
    size: @size + times * other.size,
    shift_0: @shift_0 + times * other.shift_0,
    shift_90: @shift_90 + times * other.shift_90,
    oval_0: @oval_0 + times * other.oval_0,
    oval_45: @oval_45 + times * other.oval_45,
  }
}

// How much each part of a shape adds to the deviation in one patch.
pub data Parts { size: F64, shift: F64, oval: F64 }

pub fn Parts.total(self) -> F64 { @size + @shift + @oval }

pub fn Shape.parts_around(self, direction: F64, sectors: Int) -> Parts {
  wave = waves_around(direction, Damping.new(sectors))
  Parts {
    size: @size,
    shift: @shift_0 * wave[1] + @shift_90 * wave[2],
    oval: @oval_0 * wave[3] + @oval_45 * wave[4],
  }
}

// Returns a shape for each ring, or none where less than two thirds of its patches have points.
pub fn ring_shapes(survey: Survey, grid: Grid) -> List<Shape?> {
  claim result.size == grid.rings

  parallel.filled_by(grid.rings, ring => {
    tallies = survey.patches[ring * grid.sectors..(ring + 1) * grid.sectors]
    fit_ring(tallies.map(tally => tally.mean()))
  })
}

// One number for each field of a Shape, in the same order.
type Terms = [F64; 5]

// A wave's mean over a sector's width is this share of its value in the middle.
data Damping { once: F64, twice: F64 }

fn Damping.new(sectors: Int) -> Damping {
  width = tau / F64(sectors)
  Damping { once: (width / 2.0).sin() / (width / 2.0), twice: width.sin() / width }
}

// The mean of each wave over a sector's width. Its middle is the mean direction of a patch's
// points, in turns, and not the patch's own. Otherwise a patch that's half hidden on the flank of
// an oval would look dented.
fn waves_around(direction: F64, damping: Damping) -> Terms {
  (middle, Damping { once, twice }) = (direction * tau, damping)
  [
    1.0,
    once * middle.cos(),
    once * middle.sin(),
    twice * (2.0 * middle).cos(),
    twice * (2.0 * middle).sin(),
  ]
}

// A patch's five waves and then its deviation, padded to fill a vector.
type Sample = [F64; 8]

const reweightings = 10

// A patch that misses the shape by less than this is never treated as a likely dent.
pub const smooth_enough = 0.25

// Every patch starts with the same weight, however many points it has, so the side near the scanner
// doesn't outvote the rest. Those that miss the shape then lose weight, or a dent would be spread
// into it and look like ovalness.
pub simd fn fit_ring(means: [Mean?]) -> Shape? {
  damping = Damping.new(means.size)
  samples: List<Sample> = means.filter_map(found => found.map(mean => {
    wave = waves_around(mean.direction, damping)
    [wave[0], wave[1], wave[2], wave[3], wave[4], mean.deviation, 0.0, 0.0]
  }))

  // On a shorter arc, the waves look too much alike.
  if 3 * samples.size < 2 * means.size { return none }

  var weights = List.filled(samples.size, 1.0), misses = List.filled(samples.size, 0.0)
  var terms = least_squares(samples, weights)
  for _ in 0..reweightings {
    for i, sample in samples { misses[i] = (sample[5] - dot(terms, sample)).abs() }

    // These are Cauchy's weights, at their usual scale of 2.4 standard deviations.
    weights.copy_from(misses)
    scale = max(3.5 * select(edit weights, misses.size / 2), smooth_enough)
    for i, miss in misses { weights[i] = 1.0 / (1.0 + (miss / scale).powi(2)) }
    terms = least_squares(samples, weights)
  }

  Shape {
    size: terms[0],
    shift_0: terms[1],
    shift_90: terms[2],
    oval_0: terms[3],
    oval_45: terms[4],
  }
}

fn dot(a: Terms, b: Sample) -> F64 {
  var sum = 0.0
  for k in 0..5 { sum += a[k] * b[k] }
  sum
}

// Solves the normal equations by Gauss-Jordan elimination. With five sectors or more and positive
// weights they're positive definite, so no pivot is zero.
//
// Equations would solve them too, but it divides in another order. That changes a shape's last
// digits, and so the center line and each figure that's measured from it.
simd fn least_squares(samples: [Sample], weights: [F64]) -> Terms {
  require weights.size == samples.size

  var rows = [[0.0; 8]; 5]
  for i, sample in samples {
    for row in 0..5 {
      weighted = weights[i] * sample[row]
      for column in 0..8 { rows[row][column] += weighted * sample[column] }
    }
  }

  for pivot in 0..5 {
    var scaled = rows[pivot]
    for edit entry in scaled { entry /= rows[pivot][pivot] }
    for edit row in rows {
      factor = row[pivot]
      for column in 0..8 { row[column] -= factor * scaled[column] }
    }

    rows[pivot] = scaled
  }

  [rows[0][5], rows[1][5], rows[2][5], rows[3][5], rows[4][5]]
}
