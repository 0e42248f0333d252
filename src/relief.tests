import random
import ./cells { map_rings }
import ./cone { CenterLine }
import ./gauge { Gauge }
import ./grid { Grid }
import ./made_up { Dent, Setup, blocks, can, cos }
import ./shape { ring_shapes }
import ./survey { Bands, survey_scan }

// Returns the shape that's fitted to the patches of the can's lower half, and that ring's relief.
fn lower_ring(wall: fn(F64, F64) -> F64?) -> (Shape, Relief) {
  setup = Setup { rows: 20, columns: 240 }
  (scan, gauge) = (blocks(setup.points(wall)), Gauge.new(can, CenterLine { bottom: setup.bottom }))
  (grid, bands) = (Grid.new(can.length, 1500.0, 24), Bands { tolerance: 8.0, stray: 50.0 })
  survey = survey_scan(scan, gauge, grid, bands)
  shape = ring_shapes(survey, grid)[0] else panic("the ring was seen")
  rings = map_rings(scan, survey, gauge, grid, bands, [true, false], (_, strips) => {
    some(Relief.new(strips, shape))
  })

  (shape, rings[0] else panic("the ring was wanted"))
}

test "a ring whose size, bend and ovalness change with height is flat, and keeps its shape" {
  (shape, relief) = lower_ring((height, degrees) => {
    height / 300.0 * (1.0 + cos(degrees - 20.0) + cos(2.0 * degrees - 70.0))
  })

  depths = relief.strips.flat_map(strip => strip.filter_map(depth => depth))
  expect depths.size > 1300 and depths.all(depth => depth.abs() < 1.5)
  expect relief.shape == shape
}

test "noise and a spike beside a door leave a ring's shape as it was" {
  var rng = random.new(each(0..40))
  (shape, relief) = lower_ring((height, degrees) => {
    is_spike = 600.0 <= height < 750.0 and 96.0 <= degrees < 97.5
    if degrees < 90.0 { none } else if is_spike { 49.0 } else { rng.normal() }
  })

  expect relief.shape == shape
}

test "a shape that bent into a dent beside a door is put right" {
  dent = Dent { depth: 10.0, height: 750.0, degrees: 100.0, length: 3000.0, span_degrees: 45.0 }
  (shape, relief) = lower_ring((height, degrees) => {
    if degrees < 90.0 { none } else { dent.deviation(height, degrees) }
  })

  expect shape.ovalness() > 4.0 and relief.shape.ovalness() < 0.5
}
