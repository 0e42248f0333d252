import random
import vectors { vec3 }
import ./even_lines { EvenReader }
import ./grid { Grid }
import ./helpers { plan_of }
import ./inspection { inspect }
import ./made_up { Setup }
import ./parsing { Unit }
import ./pools { pool_columns }
import ./scan_text { Part, slack }
import ./summary { summary }
import ./verdict { Limits }

data PlainReading { height: F64, degrees: F64, deviation: F64, from_line: F64 }

// The plain version: one point, in double precision, with none of the gauge's or the cone's code.
fn plain_reading(cone: Cone, line: CenterLine, point: Point) -> PlainReading {
  up = vec3(line.lean_x, line.lean_y, 1.0).normalize_or_zero()
  height = (point - line.bottom).dot(up)
  outward = point - line.bottom - up.scale(height)

  // The distance from the straight line that the wall makes in a cut through the center line.
  (bottom, top) = (cone.bottom_diameter / 2.0, cone.top_diameter / 2.0)
  twice_area = (outward.length() - bottom) * cone.length - height * (top - bottom)
  deviation = twice_area / cone.length.hypot(top - bottom)

  toward_90 = up.cross(vec3(1.0, 0.0, 0.0))
  degrees = outward.dot(toward_90).atan2(outward.dot(toward_90.cross(up))).to_degrees()
  PlainReading { height, degrees, deviation, from_line: outward.length() }
}

fn reading_of(cone: Cone, point: Point) -> Reading {
  Gauge.new(cone, CenterLine { bottom: vec3(100.0, 200.0, 300.0) }).measure(Block.of([point])).at(0)
}

test "readings worked by hand" {
  tube = Cone { bottom_diameter: 4000.0, top_diameter: 4000.0, length: 9000.0 }
  expect reading_of(tube, vec3(2105.0, 200.0, 1300.0))
    == Reading { height: 1000.0, direction: 0.0, deviation: 5.0 }
  expect reading_of(tube, vec3(100.0, -1797.0, 290.0))
    == Reading { height: -10.0, direction: 0.75, deviation: -3.0 }
  expect reading_of(tube, vec3(100.0, 200.0, 300.0))
    == Reading { height: 0.0, direction: 0.0, deviation: -2000.0 }

  // This wall slopes by 3 in 4, so 10 mm sideways is 8 mm from it.
  funnel = Cone { bottom_diameter: 1000.0, top_diameter: 400.0, length: 400.0 }
  expect reading_of(funnel, vec3(100.0, 560.0, 500.0)).deviation.is_near(8.0, 0.001)
}

test "a point that's lost or absurdly far away has no finite deviation" {
  tube = Cone { bottom_diameter: 4000.0, top_diameter: 4000.0, length: 9000.0 }
  wild = each(F64.nan(), F64.infinity(), -1e300)
  point = each(vec3(wild, 0.0, 0.0), vec3(2100.0, wild, 300.0), vec3(2100.0, 200.0, wild))
  expect not reading_of(tube, point).deviation.is_finite()
}

fn spread(edit rng: random.Rng, reach: F64) -> F64 { (2.0 * rng.float() - 1.0) * reach }

fn expect_agreement(fast: Reading, cone: Cone, line: CenterLine, point: Point) {
  plain = plain_reading(cone, line, point)
  allowed = 1e-6 * (cone.bottom_diameter / 2.0 + (point - line.bottom).length())
  expect (F64(fast.deviation) - plain.deviation).abs() <= allowed
  expect (F64(fast.height) - plain.height).abs() <= allowed

  // Close to the center line, an error in the position makes a large one in the direction.
  turned = (F64(fast.direction) * 360.0 - plain.degrees + 180.0).floor_mod(360.0) - 180.0
  expect turned.abs() <= 0.001 + (allowed / plain.from_line).to_degrees()
}

// The counts of points leave every possible remainder after the last whole vector.
test "SIMD agrees with the plain version, for any cone" (cone: Cone, seed: u32, count: u8) {
  var rng = random.new(seed)
  site = each(0.0, 5e9)
  steepest = each(0.02, 3.0)
  bottom = vec3(spread(edit rng, site), spread(edit rng, site), spread(edit rng, 1e4))
  line = CenterLine {
    bottom,
    lean_x: spread(edit rng, steepest),
    lean_y: spread(edit rng, steepest),
  }

  var points = List<Point>()
  for _ in 0..count {
    rise = spread(edit rng, cone.length)
    across = vec3(spread(edit rng, cone.top_diameter), spread(edit rng, cone.top_diameter), 0.0)
    points.push(bottom + vec3(line.lean_x, line.lean_y, 1.0).scale(rise) + across)
  }

  readings = Gauge.new(cone, line).measure(Block.of(points))
  expect readings.size() == points.size
  for index, point in points { expect_agreement(readings.at(index), cone, line, point) }
}

test "directions all the way around are right to a thousandth of a degree" {
  for step in 0..7200 {
    degrees = F64(step) / 20.0
    found = turns(F32(degrees.to_radians().cos()), F32(degrees.to_radians().sin()))
    expect (F64(found) * 360.0 - degrees).abs() <= 0.001
  }
}

// Writes points as a scanner does. Returns the packed blocks that are read from that text, and the
// points that it stands for, which don't go through the reader.
fn written(points: [Point], places: Int, unit: Unit) -> (List<Block>, List<Point>) {
  var text = "", exact = List<Point>()
  for point in points {
    words = [point.x, point.y, point.z].map(n => (n / unit.millimeters).to_fixed(places))
    text.add("{words.join(" ")}\n")
    numbers = words.map(word => word.to_float() else panic("it was written as a number"))
    exact.push(vec3(numbers[0], numbers[1], numbers[2]).scale(unit.millimeters))
  }

  var part = Part {}, reader = EvenReader.new()
  part.read(concat([text, " ".repeat(slack)]), text.size, unit, edit reader)
  pool_columns(edit part.blocks)
  expect part.blocks.all(block => block.xs is :packed(_))
  (part.blocks, exact)
}

fn readings_of(scan: [Block], gauge: Gauge) -> List<Reading> {
  scan.flat_map(block => {
    readings = gauge.measure(block)
    List.filled_by(readings.size(), index => readings.at(index))
  })
}

// From a pipe to a wide funnel, standing at the origin or on a national grid. A decimal is only
// packed if it has at most eight characters before its point.
fn draw_setup(edit rng: random.Rng, unit: Unit) -> Setup {
  diameter = 200.0 * 40.0.pow(rng.float())
  site = if rng.chance(0.5) { 1e4 } else { 9e6 * unit.millimeters }
  Setup {
    cone: Cone {
      bottom_diameter: diameter,
      top_diameter: diameter * (0.7 + 0.6 * rng.float()),
      length: diameter * (0.5 + 4.0 * rng.float()),
    },
    bottom: vec3(spread(edit rng, site), spread(edit rng, site), spread(edit rng, 1e5)),
    tilt_degrees: 5.0 * rng.float(),
    toward_degrees: 360.0 * rng.float(),
    rows: 12,
    columns: rng.between(30, 50),
    noise_bound: 1.0,
    seed: rng.below(1_000_000),
  }
}

test "SIMD agrees with the plain version on packed decimals too" (seed: u32, unit: Unit) {
  var rng = random.new(seed)
  setup = draw_setup(edit rng, unit)
  (scan, points) = written(setup.points((_, _) => 0.0) + setup.clutter(20), rng.between(1, 4), unit)
  line = CenterLine {
    bottom: setup.bottom,
    lean_x: spread(edit rng, 0.2),
    lean_y: spread(edit rng, 0.2),
  }

  readings = readings_of(scan, Gauge.new(setup.cone, line))
  expect readings.size == points.size
  for index, point in points { expect_agreement(readings[index], setup.cone, line, point) }
}

test "no deviation that's counted is off by more than the report says" (seed: u32, unit: Unit) {
  var rng = random.new(seed)
  setup = draw_setup(edit rng, unit)

  // With a wide --stray, a point that's counted can be much further off than the cone is large.
  stray = each(100.0, 40_000.0)
  far = Setup { ..setup, rows: 2, columns: 12 }.points((_, _) => 0.99 * stray)
  (scan, points) = written(setup.points((_, _) => 0.0) + far, 4, unit)
  grid = Grid.new(setup.cone.length, setup.cone.length, 12)
  limits = Limits { max_dent: 4.0, max_ovalness: 20.0, min_points: 1 }
  plan = plan_of(setup.cone, grid, limits, :standing(setup.bottom.z), stray: stray)

  inspection = inspect(scan, plan) else panic("there's a cone")
  (_, rest) = summary(inspection).cut_text("rounding error of at most ")
  stated = rest?.words().first()?.to_float()

  // The furthest points can pull the line off the whole scan. Then none is counted, and no bound is
  // stated.
  expect stated is not none
    or (stray > 100.0 and inspection.centered.survey.excluded() == points.size)

  line = inspection.centered.line
  for index, reading in readings_of(scan, Gauge.new(plan.cone, line)) {
    if F64(reading.deviation.abs()) <= stray and plan.grid.has_height(reading.height) {
      plain = plain_reading(plan.cone, line, points[index])
      expect stated is some(bound) and (F64(reading.deviation) - plain.deviation).abs() <= bound
    }
  }
}

test "the bound on the wall covers the bound of each point there" (cone: Cone, seed: u32) {
  var rng = random.new(seed)
  line = CenterLine { bottom: vec3(0.0, 0.0, 0.0) }
  height = each(0.0, rng.float(), 1.0) * cone.length
  point = vec3(cone.radius_at(height) * each(0.0, 1.0, 1000.0.pow(rng.float())), 0.0, height)
  outward = max(plain_reading(cone, line, point).deviation, 0.0)
  own = 1e-6 * (cone.bottom_diameter / 2.0 + point.length())
  expect own <= error_on_wall(cone, outward) * (1.0 + 1e-9)  // Both sides are rounded.
}
