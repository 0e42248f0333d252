import random { Rng }
import vectors { vec3 }
import ../grid { Area }
import ../helpers { plan_of }
import ../inspection { inspect }
import ../made_up { Piece, Setup, blocks, can, cos, sin }
import ../points { Point }
import ../position { Position }
import ../survey { Tally }
import ../verdict { Limits, Verdict }
import ../work_list { work_list }

test "each of the three signs catches wall that the other two miss" {
  (is_found, offset, seen_degrees, expected) = each(
    (false, 0.0, 180.0, Signs { has_overhang: true }),
    (false, 10.0, 360.0, Signs { has_wall_past: true }),
    (true, 10.0, 360.0, Signs { is_measured_long: true }),
  )

  piece = Piece { setup: Setup { rows: 120, columns: 72 }, too_long: 1000.0 }
  points = piece.points((height, degrees) => {
    if height < can.length { 0.0 } else if degrees < seen_degrees { offset } else { none }
  })

  grid = Grid.new(can.length, 500.0, 12)
  limits = Limits { max_dent: 3.0, max_ovalness: 20.0, min_points: 50 }
  position: Position = if is_found { :unknown(none) } else { :standing(0.0) }
  plan = plan_of(can, grid, limits, position)

  judgment = inspect(blocks(points), plan)?.judgment else panic("there's a cone")
  expect judgment.too_long == expected and judgment.verdict == :incomplete
}

// The drawing has 8 rings of 12 patches. Points thin out with the square of their distance from the
// scanner, and there may be a floor and a ceiling, each with a ring's worth of points on the cone.
test "a section is too long by what's past an end, wherever the scanner stood" {
  set_time_limit(120s)
  var rng = random.new(each(0..20))
  (is_low, is_high) = each((false, false), (true, false), (false, true))
  below = 500.0 * if is_low { 1.75 + rng.float() } else { 0.7 * rng.float() }
  above = 500.0 * if is_high { 1.75 + rng.float() } else { 0.7 * rng.float() }
  drawn = Cone { bottom_diameter: 2000.0, top_diameter: 2000.0, length: 4000.0 }
  setup = Setup {
    cone: Cone { ..drawn, length: below + 4000.0 + above },
    bottom: vec3(0.0, 0.0, -below),
    rows: 100,
    columns: 360,
  }

  scanner = 4000.0 * rng.float()
  var points = setup.points((height, _) => {
    away = (height - below - scanner) / 1000.0
    if rng.chance(1.0 / (1.0 + away * away)) { 0.0 } else { none }
  })

  if rng.chance(0.5) {
    for z in [-below - 1.0, 6000.0] {
      points.append(List.filled_by(1000, i => vec3(1000.0 * cos(F64(i)), 1000.0 * sin(F64(i)), z)))
    }
  }

  skipped = [
    Area { low: 0.0, high: 500.0, from: 0.0, to: 360.0 },
    Area { low: 3000.0, high: 4000.0, from: 0.0, to: 90.0 },
  ].filter(_ => rng.chance(0.3))
  grid = Grid.new(drawn.length, 500.0, 12, skipped: skipped)
  limits = Limits { max_dent: 3.0, max_ovalness: 20.0, min_points: 3 }
  plan = plan_of(drawn, grid, limits, stray: 50.0)

  expected: Verdict = if is_low or is_high { :incomplete } else { :passed }
  expect inspect(blocks(points), plan)?.judgment.verdict == expected
}

test "past an end that's hardly scanned, wall takes over a quarter of the minimum of points" {
  (end, min_points, scanned) = (each(End.all), each(12, 50, 200), each(0, 1, 11))
  grid = Grid.new(can.length, 500.0, 12)
  patches = List.filled(grid.size(), Tally { acceptable: scanned })
  for past in 0..=min_points {
    survey = match end {
      :bottom => Survey { patches, bottom_overhang: 12 * past }
      :top => Survey { patches, top_overhang: 12 * past }
    }

    expect has_overhang(survey, none, grid, min_points) == (4 * past > min_points)
  }
}

// A tube that's drawn with 3 rings of 12 patches, and may go on past one end.
data Tube { ring: F64, end: End, piece: Piece, stray: F64 }

// Each patch gets 60 points or more, at random or in as few as 3 lines.
fn draw_tube(edit rng: Rng) -> Tube {
  (ring, lines) = ([100.0, 250.0, 500.0][rng.below(3)], [3, 10, 20][rng.below(3)])
  setup = Setup {
    cone: Cone { bottom_diameter: 2000.0, top_diameter: 2000.0, length: 19.0 * ring },
    bottom: vec3(0.0, 0.0, -8.0 * ring),
    rows: 19 * lines,
    columns: 24 * 30.ceil_div(lines),
    noise_bound: 1.0,
    seed: rng.below(1_000_000),
  }

  Tube {
    ring,
    end: End.all[rng.below(2)],
    piece: Piece { setup, line_phase: if rng.chance(0.5) { rng.float() } else { none } },
    stray: [16.0, 60.0, 100.0][rng.below(3)],
  }
}

// `wall` gives the deviation at a distance past the end.
fn Tube.points(self, wall: fn(F64, F64) -> F64?) -> List<Point> {
  @piece.points((height, degrees) => {
    past = if @end is :bottom { 8.0 * @ring - height } else { height - 11.0 * @ring }
    if past > 0.0 { wall(past, degrees) } else if past > -3.0 * @ring { 0.0 } else { none }
  })
}

fn Tube.floor(self, past: F64, count: Size) -> List<Point> {
  @piece.setup.floor(if @end is :bottom { 8.0 * @ring - past } else { 11.0 * @ring + past }, count)
}

fn Tube.is_too_long(self, points: [Point]) -> Bool {
  cone = Cone { ..@piece.setup.cone, length: 3.0 * @ring }
  grid = Grid.new(cone.length, @ring, 12)
  limits = Limits { max_dent: 3.0, max_ovalness: 20.0, min_points: 40 }
  plan = plan_of(cone, grid, limits, stray: @stray)

  inspection = inspect(blocks(points), plan) else panic("there's a cone")
  has_row = work_list(inspection).contains("too long")
  expect inspection.judgment.verdict == if has_row { Verdict.incomplete } else { Verdict.passed }
  has_row
}

test "a ring's height of wall past an end is too long, even off the cone or behind a shadow" {
  set_time_limit(120s)
  var rng = random.new(each(0..200))
  tube = draw_tube(edit rng)
  furthest = min(50.0, tube.stray - 1.0)
  offset = (furthest * rng.normal()).clamp(-furthest, furthest)
  (before, shadow) = (tube.ring * rng.normal().clamp(0.0, 0.9), min(700.0 * rng.float(), 500.0))
  (is_flared, is_shifted, last) = (rng.chance(0.3), rng.chance(0.3), before + shadow + tube.ring)
  wall = tube.points((past, degrees) => {
    if past < before { return 0.0 }
    if not (before + shadow <= past <= last) { return none }
    offset * (if is_flared { past / last } else { 1.0 })
      * if is_shifted { cos(degrees) } else { 1.0 }
  })

  expect tube.is_too_long(wall + tube.floor(last, 10_000 * rng.below(2)))
}

test "a floor, blocks, dust and a little more wall don't make a section too long" {
  set_time_limit(120s)
  var rng = random.new(each(0..200))
  tube = draw_tube(edit rng)
  extra = tube.ring * (0.5 * rng.normal()).clamp(0.0, 0.6)
  (floor, block_count) = (extra + 2.0 + 600.0 * rng.float().powi(2), F64(rng.between(3, 6)))
  wall = tube.points((past, degrees) => {
    if past < extra { return 0.0 }
    if past < 3.0 { return none }  // Noise would carry clutter onto the wall.
    if past < floor and (degrees + 4.0).floor_mod(360.0 / block_count) < 12.0 { return 30.0 }
    if rng.chance(0.05) { 200.0 * rng.float() - 100.0 } else { none }
  })

  expect not tube.is_too_long(wall + tube.floor(floor, rng.below(10_000)))
}
