import random
import vectors { vec3 }

data PlainReading { height: F64, degrees: F64, deviation: F64, from_line: F64 }

// The plain version: one point, in double precision, with none of the gauge's or the cone's code.
fn plain_reading(cone: Cone, line: CenterLine, point: Point) -> PlainReading {
  up = vec3(line.lean_x, line.lean_y, 1.0).normalize_or_zero()
  height = (point - line.bottom).dot(up)
  outward = point - line.bottom - up.scale(height)

  // The distance from the straight line that the wall makes in a cut through the center line.
  (bottom, top) = (cone.bottom_diameter / 2.0, cone.top_diameter / 2.0)
  twice_area = (outward.length() - bottom) * cone.length - height * (top - bottom)
  deviation = twice_area / cone.length.hypot(top - bottom)

  toward_90 = up.cross(vec3(1.0, 0.0, 0.0))
  degrees = outward.dot(toward_90).atan2(outward.dot(toward_90.cross(up))).to_degrees()
  PlainReading { height, degrees, deviation, from_line: outward.length() }
}

fn reading_of(cone: Cone, point: Point) -> Reading {
  Gauge.new(cone, CenterLine { bottom: vec3(100.0, 200.0, 300.0) }).measure(Block.of([point])).at(0)
}

test "readings worked by hand" {
  tube = Cone { bottom_diameter: 4000.0, top_diameter: 4000.0, length: 9000.0 }
  expect reading_of(tube, vec3(2105.0, 200.0, 1300.0))
    == Reading { height: 1000.0, direction: 0.0, deviation: 5.0 }
  expect reading_of(tube, vec3(100.0, -1797.0, 290.0))
    == Reading { height: -10.0, direction: 0.75, deviation: -3.0 }
  expect reading_of(tube, vec3(100.0, 200.0, 300.0))
    == Reading { height: 0.0, direction: 0.0, deviation: -2000.0 }

  // This wall slopes by 3 in 4, so 10 mm sideways is 8 mm from it.
  funnel = Cone { bottom_diameter: 1000.0, top_diameter: 400.0, length: 400.0 }
  expect reading_of(funnel, vec3(100.0, 560.0, 500.0)).deviation.is_near(8.0, 0.001)
}

test "a point that's lost or absurdly far away has no finite deviation" {
  tube = Cone { bottom_diameter: 4000.0, top_diameter: 4000.0, length: 9000.0 }
  wild = each(F64.nan(), F64.infinity(), -1e300)
  point = each(vec3(wild, 0.0, 0.0), vec3(2100.0, wild, 300.0), vec3(2100.0, 200.0, wild))
  expect not reading_of(tube, point).deviation.is_finite()
}

fn spread(edit rng: random.Rng, reach: F64) -> F64 { (2.0 * rng.float() - 1.0) * reach }

// The counts of points leave every possible remainder after the last whole vector.
test "SIMD agrees with the plain version, for any cone" (cone: Cone, seed: u32, count: u8) {
  var rng = random.new(seed)
  site = each(0.0, 5e9)
  steepest = each(0.02, 3.0)
  bottom = vec3(spread(edit rng, site), spread(edit rng, site), spread(edit rng, 1e4))
  line = CenterLine {
    bottom,
    lean_x: spread(edit rng, steepest),
    lean_y: spread(edit rng, steepest),
  }

  var points = List<Point>()
  for _ in 0..count {
    rise = spread(edit rng, cone.length)
    across = vec3(spread(edit rng, cone.top_diameter), spread(edit rng, cone.top_diameter), 0.0)
    points.push(bottom + vec3(line.lean_x, line.lean_y, 1.0).scale(rise) + across)
  }

  readings = Gauge.new(cone, line).measure(Block.of(points))
  expect readings.size() == points.size
  for index, point in points {
    (fast, plain) = (readings.at(index), plain_reading(cone, line, point))
    allowed = 1e-6 * (cone.bottom_diameter / 2.0 + (point - bottom).length())
    expect (F64(fast.deviation) - plain.deviation).abs() <= allowed
    expect (F64(fast.height) - plain.height).abs() <= allowed

    // Close to the center line, an error in the position makes a large one in the direction.
    turned = (F64(fast.direction) * 360.0 - plain.degrees + 180.0).floor_mod(360.0) - 180.0
    expect turned.abs() <= 0.001 + (allowed / plain.from_line).to_degrees()
  }
}

test "directions all the way around are right to a thousandth of a degree" {
  for step in 0..7200 {
    degrees = F64(step) / 20.0
    found = turns(F32(degrees.to_radians().cos()), F32(degrees.to_radians().sin()))
    expect (F64(found) * 360.0 - degrees).abs() <= 0.001
  }
}
