import random
import ./made_up { cos }

// Fits a ring whose deviation at each angle in degrees is given, or is none where it wasn't
// scanned.
fn fit(sectors: Size, deviation_at: fn(F64) -> F64?) -> Shape? {
  var means = List<Mean?>()
  for sector in 0..sectors {
    angles = List.filled_by(40, i => (F64(sector) + (F64(i) + 0.5) / 40.0) * 360.0 / F64(sectors))
    seen = angles.filter_map(degrees => deviation_at(degrees))
    direction = (F64(sector) + 0.5) / F64(sectors)
    means.push(
      if seen.is_empty() {
        none
      } else {
        Mean { deviation: seen.sum() / F64(seen.size), direction }
      }
    )
  }

  fit_ring(means)
}

type Millimeters = Int where -20 <= it <= 20
type Stretch = Int where 1 <= it <= 20
type Bearing = Int where 1 <= it < 180

test "size, shift and ovalness are told apart, even with a third of the ring unseen" (
  size: Millimeters,
  shift: Millimeters,
  oval: Stretch,
  long_axis: Bearing,
) {
  (sectors, seen_up_to) = (each(12, 72), each(240.0, 360.0))
  shape = fit(sectors, degrees => {
    if degrees > seen_up_to { return none }
    F64(size) + F64(shift) * cos(degrees - 60.0) + F64(oval) * cos(2.0 * (degrees - F64(long_axis)))
  }) else panic("enough of the ring was seen")

  expect shape.size.is_near(F64(size), 0.01)
  expect shape.shift_0.is_near(F64(shift) / 2.0, 0.01)
  expect shape.shift_90.is_near(F64(shift) * cos(30.0), 0.01)
  expect shape.ovalness().is_near(4.0 * F64(oval), 0.01)
  expect shape.long_axis_degrees().is_near(F64(long_axis), 0.01)
}

test "a dent doesn't leak into the shape" (start: u16, depth: Millimeters) {
  shape = fit(72, degrees => {
    is_dented = (degrees - F64(start)).floor_mod(360.0) < 40.0
    2.0 * cos(2.0 * degrees) - if is_dented { F64(depth) } else { 0.0 }
  }) else panic("the whole ring was seen")

  for sector in 0..72 {
    parts = shape.parts_around((F64(sector) + 0.5) / 72.0, 72)
    expect parts.size.abs() < 0.05 and parts.shift.abs() < 0.05
    expect parts.oval.is_near(2.0 * cos(10.0 * F64(sector) + 5.0), 0.05)
  }
}

test "a ring has no shape if more than a third of it is unseen" {
  seen_up_to = each(0.0, 235.0)
  expect fit(72, degrees => if degrees < seen_up_to { 1.0 } else { none }) is none
}

// The plain version sorts for its median, and has no vectors.
fn plain_fit(samples: [Sample]) -> Terms {
  var terms = plain_least_squares(samples, samples.map(_ => 1.0))
  for _ in 0..10 {
    misses = samples.map(sample => (sample[5] - dot(terms, sample)).abs())
    scale = max(3.5 * misses.sorted_by(miss => miss)[misses.size / 2], 0.25)
    terms = plain_least_squares(samples, misses.map(miss => 1.0 / (1.0 + (miss / scale).powi(2))))
  }

  terms
}

fn plain_least_squares(samples: [Sample], weights: [F64]) -> Terms {
  var rows = [[0.0; 6]; 5]
  for i, sample in samples {
    for row in 0..5 {
      weighted = weights[i] * sample[row]
      for column in 0..5 { rows[row][column] += weighted * sample[column] }
      rows[row][5] += weighted * sample[5]
    }
  }

  for pivot in 0..5 {
    var scaled = rows[pivot]
    for edit entry in scaled { entry /= rows[pivot][pivot] }
    for edit row in rows {
      factor = row[pivot]
      for column in 0..6 { row[column] -= factor * scaled[column] }
    }

    rows[pivot] = scaled
  }

  [rows[0][5], rows[1][5], rows[2][5], rows[3][5], rows[4][5]]
}

test "a fit is exactly the plain version's" {
  var rng = random.new(each(0..30))
  sectors = rng.between(12, 100)
  means = List.filled_by(sectors, sector => {
    Mean { deviation: rng.normal().powi(3), direction: (F64(sector) + rng.float()) / F64(sectors) }
  })

  shape = fit_ring(means.map(mean => some(mean))) else panic("the whole ring was seen")
  samples: List<Sample> = means.map(mean => {
    wave = waves_around(mean.direction, Damping.new(sectors))
    [wave[0], wave[1], wave[2], wave[3], wave[4], mean.deviation, 0.0, 0.0]
  })

  expect [shape.size, shape.shift_0, shape.shift_90, shape.oval_0, shape.oval_45]
    == plain_fit(samples)
}
