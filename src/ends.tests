// Draws sections whose ends are known, and compares what's measured with the truth.
import random { Rng }
import vectors { vec3 }
import ./grid { Area }
import ./helpers { plan_of }
import ./inspection { Inspection, Plan, inspect }
import ./made_up { Cut, Piece, Setup, blocks, cos, draw_waves, sin, with_noise }
import ./position { Mark, Position }
import ./too_long/signs { has_overhang }
import ./verdict { Limits, Verdict }
import ./work_list { work_list }

const cones = [
  Cone { bottom_diameter: 1500.0, top_diameter: 1440.0, length: 1000.0 },
  Cone { bottom_diameter: 4300.0, top_diameter: 4300.0, length: 1000.0 },
  Cone { bottom_diameter: 2000.0, top_diameter: 2100.0, length: 1500.0 },
]

fn draw_cut(edit rng: Rng) -> Cut {
  Cut { tilt: 20.0 * rng.float() * F64(rng.below(2)), degrees: 360.0 * rng.float() }
}

// A third of them are scanned in lines.
fn draw_piece(edit rng: Rng) -> Piece {
  Piece {
    setup: Setup {
      cone: cones[rng.below(3)],
      bottom: vec3(rng.normal(), rng.normal(), rng.normal()).scale(1e6),
      tilt_degrees: 180.0 * rng.float(),
      toward_degrees: 360.0 * rng.float(),
      rows: rng.between(25, 50),
      noise_bound: 0.5,
      seed: rng.below(1_000_000),
    },
    too_long: 400.0 * rng.float() - 200.0,
    bottom: draw_cut(edit rng),
    top: draw_cut(edit rng),
    line_phase: if rng.chance(0.33) { rng.float() } else { none },
  }
}

// The mark is at the piece's own 0 degrees.
fn plan_for(piece: Piece, end_margin: F64 = 0.0, skipped: [Area] = []) -> Plan {
  cone = piece.setup.cone
  grid = Grid.new(cone.length, 250.0, 12, end_margin, skipped)
  limits = Limits { max_dent: 4.0, max_ovalness: 20.0, min_points: 20 }
  position: Position =
    :unknown(Mark { place: piece.setup.place(vec3(cone.radius_at(0.0), 0.0, 0.0)) })
  plan_of(cone, grid, limits, position)
}

fn check(points: [Point], plan: Plan) -> Inspection {
  inspect(blocks(points), plan) else panic("there's a cone")
}

fn ends_of(points: [Point], plan: Plan) -> Ends {
  check(points, plan).ends else panic("it was found")
}

fn expect_cut(end: EndFigures, cut: Cut) {
  tilt = end.tilt else panic("it's measured")
  turn = end.longest_degrees - cut.degrees
  expect (tilt.error * cos(turn) - cut.tilt).hypot(tilt.error * sin(turn)) <= tilt.margin
}

test "the truth is within each margin, despite floors, shadows on the rims and a band of shadow" {
  set_time_limit(120s)

  // Among these are some that once missed their margins.
  var rng = random.new(each(0..100) + each(0, 700))
  piece = draw_piece(edit rng)
  (setup, length) = (piece.setup, piece.length())
  (from, depth) = (360.0 * rng.float(), 400.0 * rng.float().powi(3))
  (band, band_height) = (length - 100.0 - 200.0 * rng.float(), 300.0 * (2.0 * rng.float() - 1.0))
  wall = piece.points((height, degrees) => {
    is_shadowed = min(height, length - height) < depth and (degrees - from).floor_mod(360.0) < 90.0
    if is_shadowed or band - band_height < height < band { none } else { 3.0 * cos(2.0 * degrees) }
  })

  radius = max(setup.cone.radius_at(0.0), setup.cone.radius_at(length))
  floors = setup.floor(-150.0 - piece.bottom.tilt * radius / 1000.0, wall.size / 2)
    + setup.floor(length + 150.0 + piece.top.tilt * radius / 1000.0, wall.size / 2)
  ends = ends_of(wall + floors, plan_for(piece))
  expect ends.length is some(figure)
    and figure.error.is_near(piece.too_long, figure.margin)
    and (ends.top_middle - setup.place(vec3(0.0, 0.0, length))).length() <= figure.margin
  expect_cut(ends.bottom, piece.bottom)
  expect_cut(ends.top, piece.top)
}

// The wall's own points show each end to well within the noise.
test "a flat face, seen all around or in part, moves its end by half the noise at most" {
  set_time_limit(120s)
  var rng = random.new(each(0..30))
  var piece = Piece { ..draw_piece(edit rng), too_long: 4.0 * rng.normal() }
  piece.setup.cone.length = 300.0
  piece.setup = Setup { ..piece.setup, rows: 600, columns: 72, noise_bound: 0.0 }
  (noise, plate) = (0.5 + min(2.0 * rng.float(), 1.5), 20.0 + 40.0 * rng.float())
  (side, span) = (if rng.chance(0.5) { 1.0 } else { -1.0 }, min(540.0 * rng.float(), 360.0))
  count = (span * 100.0.pow(rng.float()) / 3.0).to_int_clamped(0, 100_000)
  wall_noise = if rng.chance(0.3) { 0.0 } else { noise }
  wall = with_noise(piece.points((_, _) => 0.0), wall_noise, piece.setup.seed)
  faces = End.all.flat_map(end => piece.face(end, side * plate, count, span))

  var plan = plan_for(piece)
  plan.grid = Grid.new(plan.cone.length, 250.0, [12, 72][rng.below(2)], end_margin: 60.0)
  (unseen, seen) = (check(wall, plan), check(wall + with_noise(faces, noise, count), plan))
  for end in End.all {
    expect past_the_end(seen, piece, end).abs() <= noise / 2.0
    expect past_the_end(seen, piece, end).is_near(past_the_end(unseen, piece, end), noise / 2.0)
  }
}

test "a flare, a collar and a flange that's set back are no faces" {
  set_time_limit(120s)
  piece = Piece { setup: Setup { cone: cones[0], rows: 500, columns: 48, noise_bound: 0.5 } }
  kind = each(0..3)
  var points = piece.points((height, _) => match kind {
    0 => max(height - 980.0, 0.0)
    1 => if height > 984.0 { 20.0 } else { 0.0 }
    else => 0.0
  })

  if kind == 2 {
    points.append(Piece { ..piece, too_long: -6.0 }.face(:top, 80.0, 2000))
  }

  expect past_the_end(check(points, plan_for(piece, 50.0)), piece, :top).abs() < 1.0
}

// How far an end was found past the true one.
fn past_the_end(inspection: Inspection, piece: Piece, end: End) -> F64 {
  (bottom, ends) = (piece.setup.bottom, inspection.ends else panic("it was found"))
  expect ends.length is not none
  up = piece.setup.place(vec3(0.0, 0.0, 1.0)) - bottom
  match end {
    :bottom => (bottom - inspection.centered.line.bottom).dot(up)
    :top => (ends.top_middle - bottom).dot(up) - piece.length()
  }
}

// No line lies on the edge between two rings.
const in_lines = Piece {
  setup: Setup { cone: cones[0], rows: 40, tilt_degrees: 90.0 },
  line_phase: 0.5,
}

test "the margins come from each end's own step and diameter" {
  points = in_lines.points((height, _) => if 860.0 < height < 900.0 { none } else { 0.0 })
  ends = ends_of(points, plan_for(in_lines))
  expect ends.length is some(length) and length.margin.is_near(25.0 + 75.0, 0.01)
  expect ends.bottom.tilt is some(bottom) and bottom.margin.is_near(50.0 / 1.5, 0.01)
  expect ends.top.tilt is some(top) and top.margin.is_near(150.0 / 1.44, 0.01)
}

test "a tilt is within its margin though just half of the last line is on the wall" {
  setup = Setup { ..in_lines.setup, noise_bound: 1.0, seed: each(0..12) }
  piece = Piece {
    setup,
    line_phase: 0.0,
    bottom: Cut { tilt: 1.0, degrees: 31.0 * F64(setup.seed) },
  }

  expect_cut(ends_of(piece.points((_, _) => 0.0), plan_for(piece)).bottom, piece.bottom)
}

test "a size is the nearest checked ring's, and what's left unchecked moves no end" {
  points = in_lines.points((height, _) => (height / 250.0).floor() * 3.0 - 2.0)
  whole = ends_of(points, plan_for(in_lines))
  top_ring = Area { low: 750.0, high: 1000.0, from: 0.0, to: 360.0 }
  (plan, bottom, top) = each(
    (plan_for(in_lines), -4.0, 14.0),
    (plan_for(in_lines, 250.0), 2.0, 8.0),
    (plan_for(in_lines, skipped: [top_ring]), -4.0, 8.0),
  )

  ends = ends_of(points, plan)
  expect ends.bottom.size?.error.round_to(1) == bottom and ends.top.size?.error.round_to(1) == top
  expect (ends.top_middle - whole.top_middle).length() < 0.1
  expect ends.top_height.is_near(whole.top_height, 0.01)
  expect ends_of(points, plan_for(in_lines, skipped: [Area { ..top_ring, to: 180.0 }])).top.size
    is none
}

// Its steps are about 5 mm.
const dense = Piece {
  setup: Setup { cone: cones[0], rows: 80, tilt_degrees: 90.0, noise_bound: 0.5 },
}

fn verdict_on(piece: Piece, wall: fn(F64, F64) -> F64?, clutter: [Point] = []) -> Verdict {
  var plan = plan_for(piece)
  plan.limits = Limits {
    ..plan.limits,
    max_length_error: 20.0,
    max_diameter_error: 6.0,
    max_tilt: 12.0,
  }

  check(piece.points(wall) + clutter, plan).judgment.verdict
}

test "a length or a tilt passes, is too close or fails, at either end" {
  set_time_limit(120s)
  (share, expected) =
    each((0.2, Verdict.passed), (0.8, :incomplete), (1.2, :incomplete), (2.0, :failed))
  cut = Cut { tilt: 12.0 * share, degrees: 200.0 }
  piece = each(
    Piece { ..dense, too_long: 20.0 * share },
    Piece { ..dense, too_long: -20.0 * share },
    Piece { ..dense, bottom: cut },
    Piece { ..dense, top: cut },
  )

  expect verdict_on(piece, (_, _) => 0.0) == expected
}

test "a size has no margin, at either end and either way" {
  set_time_limit(120s)
  (end, side, error) = (each(0.0, 1000.0), each(-1.0, 1.0), each(5.8, 6.2))
  verdict = verdict_on(dense, (height, _) => if height.is_near(end, 250.0) {
    side * error / 2.0
  } else {
    0.0
  })

  expect verdict == if error < 6.0 { Verdict.passed } else { Verdict.failed }
}

test "an end that isn't measured makes a scan incomplete, though it has no limit" {
  points =
    dense.points((height, degrees) => if height < 90.0 and degrees < 180.0 { none } else { 0.0 })
  inspection = check(points, plan_for(dense, 100.0))
  expect inspection.ends is some(ends)
    and ends.length is none
    and ends.bottom.tilt is none
    and ends.top.tilt is not none
  expect inspection.judgment.findings.all(finding => finding is :sound)
  expect inspection.judgment.verdict == :incomplete
}

test "a densely scanned floor doesn't make a section too long, but more wall does" {
  set_time_limit(120s)
  floor = dense.setup.floor(each(-300.0, 1300.0), 100_000).filter(point => {
    (point - dense.setup.bottom).cross(vec3(1.0, 0.0, 0.0)).length().is_near(735.0, 80.0)
  })

  // Most of the wall's points are in its middle.
  middle = Piece { ..dense, setup: Setup { ..dense.setup, seed: 2, columns: 300 } }.points(
    (height, _) => if height.is_near(500.0, 200.0) { 0.0 } else { none }
  )
  sparse = Piece { ..dense, setup: Setup { ..dense.setup, rows: 40 } }
  points = sparse.points((_, _) => 0.0) + middle + floor
  inspection = check(points, plan_for(dense))
  expect inspection.judgment.verdict == :passed

  // If its ends hadn't been found, the floor would have been taken for wall.
  Plan { grid, limits, .. } = inspection.plan
  expect has_overhang(inspection.centered.survey, none, grid, limits.min_points)

  long = Piece { ..dense, too_long: 300.0 }
  expect check(long.points((_, _) => 0.0), plan_for(long)).judgment.verdict == :incomplete
}

test "a length that's over a ring too long never passes, whatever lies past the drawing's end" {
  set_time_limit(120s)
  var rng = random.new(each(0..12))
  long = Piece { ..dense, too_long: 260.0 + 600.0 * rng.float().powi(2) }
  (from, offset) = (1000.0 + 200.0 * rng.float(), 22.0 * rng.float() - 11.0)
  points = long.points((height, _) => {
    if height < from { 0.0 } else if height > long.length() - 50.0 { offset } else { none }
  })

  inspection = check(points, plan_for(long))
  expect inspection.ends?.length is some(length) and length.error > 250.0
  expect inspection.judgment.verdict == :incomplete and work_list(inspection).contains("too long")
}

test "moving and turning a scan and its mark changes no verdict, and hardly a figure" {
  set_time_limit(120s)
  var rng = random.new(each(0..40))
  piece = Piece { ..draw_piece(edit rng), too_long: 30.0 * rng.normal() }
  oval = 6.0 * rng.float()
  points = piece.points((_, degrees) => oval * cos(2.0 * degrees)) + piece.setup.floor(-200.0, 3000)
  var plan = plan_for(piece, skipped: [Area { low: 250.0, high: 500.0, from: 60.0, to: 120.0 }])
  plan.limits = Limits {
    ..plan.limits,
    max_length_error: 70.0,
    max_diameter_error: 2.0,
    max_tilt: 30.0,
  }

  expect_same_when_moved(check(points, plan), points, draw_piece(edit rng).setup)
}

// Its steps are from 0.7 to 8 mm, and it has 72 sectors' worth of points.
fn draw_wavy_piece(edit rng: Rng) -> Piece {
  var piece = draw_piece(edit rng)
  piece.setup.cone.length = 500.0
  piece.setup = Setup { ..piece.setup, rows: rng.between(120, 700), columns: 72, noise_bound: 0.1 }
  piece.too_long = 4.0 * rng.normal()
  piece.bottom = Cut { waves: draw_waves(edit rng, 3.0) }
  piece.top.tilt /= 5.0
  piece.top.waves = draw_waves(edit rng, 0.5 + 2.5 * rng.float())
  if rng.chance(0.5) { swap(edit piece.bottom, edit piece.top) }
  piece
}

test "with wavy rims, a leaning end never passes and a square one is never OVER, however it lies" {
  set_time_limit(120s)
  var rng = random.new(each(0..20))
  piece = draw_wavy_piece(edit rng)
  points = piece.points((_, degrees) => cos(2.0 * degrees)) + piece.setup.floor(-170.0, 3000)
  tilt = max(piece.bottom.tilt, piece.top.tilt)
  limit = if tilt > 0.0 { 0.99 * tilt } else { 0.01 }
  var plan = plan_for(piece)
  plan.grid = Grid.new(plan.cone.length, 250.0, 72)
  plan.limits.max_tilt = limit

  before = check(points, plan)
  ends = before.ends else panic("it was found")
  expect before.judgment.verdict != if tilt > 0.0 { Verdict.passed } else { Verdict.failed }
  expect ends.length is some(length) and length.error.is_near(piece.too_long, length.margin)
  expect_cut(ends.bottom, piece.bottom)
  expect_cut(ends.top, piece.top)
  expect_same_when_moved(before, points, draw_piece(edit rng).setup)
}

fn expect_same_when_moved(before: Inspection, points: [Point], motion: Setup) {
  :unknown(some(mark)) = before.plan.position else panic("it has a mark")
  plan = Plan { ..before.plan, position: :unknown(Mark { place: motion.place(mark.place) }) }
  after = check(points.map(point => motion.place(point)), plan)
  expect after.judgment.verdict == before.judgment.verdict
  for index, first in figures(before) {
    second = figures(after)[index]
    expect first.error.is_near(second.error, 0.01) and first.margin.is_near(second.margin, 0.01)
  }
}

fn figures(inspection: Inspection) -> List<Figure> {
  Ends { length, bottom, top, .. } = inspection.ends else panic("it was found")
  [length, bottom.size, top.size, bottom.tilt, top.tilt].map(
    figure => figure else panic("it's measured")
  )
}

test "a section of another size never passes" {
  set_time_limit(120s)
  share = each(0.5, 0.85, 0.95, 0.985, 1.015, 1.05, 1.15, 2.0)
  var plan = plan_for(dense)
  plan.cone = Cone { bottom_diameter: 1500.0 * share, top_diameter: 1440.0 * share, length: 1000.0 }
  plan.position = :unknown(none)
  expect inspect(blocks(dense.points((_, _) => 0.0)), plan)?.judgment.verdict != :passed
}
