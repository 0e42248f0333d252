import random
import ./cells { map_rings }
import ./cone { CenterLine }
import ./gauge { Gauge }
import ./grid { Grid }
import ./made_up { Dent, Setup, blocks, can, cos }
import ./medians { median }
import ./shape { ring_shapes }
import ./survey { Bands, survey_scan }
import ./wide_dents/patterns { Pattern }
import ./wide_dents/strip_fits { without_wide_dents }

// Returns the shape that's fitted to the patches of the can's lower half, and that ring's relief.
fn lower_ring(wall: fn(F64, F64) -> F64?) -> (Shape, Relief) {
  setup = Setup { rows: 20, columns: 240 }
  (scan, gauge) = (blocks(setup.points(wall)), Gauge.new(can, CenterLine { bottom: setup.bottom }))
  (grid, bands) = (Grid.new(can.length, 1500.0, 24), Bands { tolerance: 8.0, stray: 50.0 })
  survey = survey_scan(scan, gauge, grid, bands)
  shape = ring_shapes(survey, grid)[0] else panic("the ring was seen")
  rings = map_rings(scan, survey, gauge, grid, bands, [true, false], (_, strips) => {
    some(Relief.new(strips, shape))
  })

  (shape, rings[0] else panic("the ring was wanted"))
}

test "a ring whose size, bend and ovalness change with height is flat, and keeps its shape" {
  (shape, relief) = lower_ring((height, degrees) => {
    height / 300.0 * (1.0 + cos(degrees - 20.0) + cos(2.0 * degrees - 70.0))
  })

  depths = relief.strips.flat_map(strip => strip.filter(depth => not depth.is_nan()))
  expect depths.size > 1300 and depths.all(depth => depth.abs() < 0.1)
  expect relief.shape == shape
}

test "a step in a ring's size isn't spread over its strips as a slope" {
  (_, relief) = lower_ring((height, _) => if height < 750.0 { 0.0 } else { 6.0 })
  expect relief.strips.all(strip => strip.all(depth => depth.is_nan() or depth.abs() < 0.01))
}

test "noise and a spike beside a door leave a ring's shape as it was" {
  var rng = random.new(each(0..40))
  (shape, relief) = lower_ring((height, degrees) => {
    is_spike = 600.0 <= height < 750.0 and 96.0 <= degrees < 97.5
    if degrees < 90.0 { none } else if is_spike { 49.0 } else { rng.normal() }
  })

  expect relief.shape == shape
}

test "a shape that bent into a dent beside a door is put right" {
  dent = Dent { depth: 10.0, height: 750.0, degrees: 100.0, length: 3000.0, span_degrees: 45.0 }
  (shape, relief) = lower_ring((height, degrees) => {
    if degrees < 90.0 { none } else { dent.deviation(height, degrees) }
  })

  expect shape.ovalness() > 4.0 and relief.shape.ovalness() < 0.5
}

// The plain version works on every cell of a strip, with none for those that have no points.
fn minus(cells: [Mean?], shape: Shape) -> List<Mean?> {
  cells.map(cell => cell.map(mean => {
    Mean { ..mean, deviation: mean.deviation - shape.at(mean.direction) }
  }))
}

fn plain_samples(cells: [Mean?]) -> Samples? {
  patches_seen =
    cells.chunks(cells_across).map(run => Int(run.count(cell => cell is not none) >= 2))
  if 2 * patches_seen.sum() <= patches_seen.size { return none }

  seen = cells.filter_map(cell => cell)
  stride = seen.size.ceil_div(most_samples)
  reach = max(stride / 2, 1)
  samples = List.filled_by(seen.size.ceil_div(stride), index => {
    middle = index * stride
    run = List.filled_by(
      2 * reach + 1,
      i => seen[(middle - reach + i).floor_mod(seen.size)].deviation,
    )
    Mean { deviation: median(run), direction: seen[middle].direction }
  })

  noise = noise_of(seen.map(mean => mean.deviation))
  Samples { means: samples, noise, variance: noise * noise / F64(stride) }
}

fn plain_depths(cells: [Mean?]) -> List<Mean?> {
  Samples { means, variance, .. } = plain_samples(cells) else return cells
  pattern = Pattern.of([means], [variance])
  undented = pattern?.taken_out_of(means) else without_wide_dents(means, variance) else means
  depths = minus(cells, fit_ring(undented.map(sample => some(sample))) else Shape {})
  allowance = pattern?.crest_allowance else return depths
  depths.map(cell => cell.map(mean => {
    Mean {
      ..mean,
      deviation: mean.deviation + allowance.height * allowance.bump.at(mean.direction),
    }
  }))
}

test "a strip's depths are exactly the plain version's" {
  var rng = random.new(each(0..40))
  (width, share_seen) = (cells_across * rng.between(12, 90), rng.float())
  dent = Dent {
    depth: 9.0 * rng.float(),
    height: 0.0,
    degrees: 10.0,
    length: 1.0,
    span_degrees: 40.0,
  }

  cells = List.filled_by(width, column => {
    direction = (F64(column) + rng.float()) / F64(width)
    deviation = dent.deviation(0.0, 360.0 * direction) + 0.3 * rng.normal()
    if rng.chance(share_seen) { some(Mean { deviation, direction }) } else { none }
  })

  shape = Shape { size: 1.0, shift_0: rng.normal(), oval_0: -0.5, oval_45: rng.normal() }
  expected = plain_depths(minus(cells, shape))

  strip = Strip {
    width,
    columns: List
      .filled_by(width, column => u16(column))
      .filter(column => cells[column] is not none),
    deviations: cells.filter_map(cell => cell?.deviation),
    directions: cells.filter_map(cell => cell?.direction),
    rises: cells.filter_map(cell => cell.map(_ => 0.5)),
  }

  for column, depth in Relief.new([strip], shape).strips[0] {
    expect if expected[column] is some(mean) {
      depth == F32(mean.deviation)
    } else {
      depth.is_nan()
    }
  }
}
