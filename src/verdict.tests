import random { Rng }
import vectors { vec3 }
import ./cone { Cone }
import ./grid { Area }
import ./inspection { Plan, inspect }
import ./made_up { Piece, Setup, blocks, can, cos, sin }
import ./points { Point }
import ./survey { Bands }
import ./work_list { work_list }

// The can has 6 rings of 36 patches, each with 12 points.
const usual = Setup { rows: 18, columns: 144 }
const strict = Limits { max_dent: 3.0, max_ovalness: 20.0, min_points: 12 }
const lenient = Limits { ..strict, min_points: 6 }

fn judge_wall(
  wall: fn(F64, F64) -> F64?,
  limits: Limits = lenient,
  setup: Setup = usual,
  skipped: [Area] = [],
) -> Judgment {
  grid = Grid.new(can.length, 500.0, 36, skipped: skipped)
  plan = Plan {
    cone: can,
    position: :standing(0.0),
    grid,
    bands: Bands { tolerance: 8.0, stray: 50.0 },
    limits,
  }

  inspect(blocks(setup.points(wall)), plan)?.judgment else panic("there's a cone")
}

fn is_in(patch: Int, height: F64, degrees: F64) -> Bool {
  (height / 500.0).floor() * 36.0 + (degrees / 10.0).floor() == F64(patch)
}

fn faults(judgment: Judgment) -> Set<(Cause, Side)> {
  Set.of(judgment.findings.filter_map(finding => {
    if finding is :faulty(fault) { (fault.cause, fault.side) } else { none }
  }))
}

type Patch = Int where 0 <= it < 216

test "a good section passes, until any one patch is hidden" (hidden: Patch) {
  expect judge_wall((_, _) => 0.0).verdict == :passed

  judgment =
    judge_wall((height, degrees) => if is_in(hidden, height, degrees) { none } else { 0.0 })
  expect judgment.verdict == :incomplete
  expect judgment.findings.count(finding => finding is :thin) == 1
  expect judgment.findings[hidden] == :thin
}

test "a patch needs exactly the minimum of points, and strays don't count" {
  expect judge_wall((_, _) => 0.0, strict).verdict == :passed
  expect judge_wall((_, _) => 0.0, Limits { ..strict, min_points: 13 }).verdict == :incomplete
  expect judge_wall((height, degrees) => if is_in(40, height, degrees) {
    -70.0
  } else {
    0.0
  }).verdict == :incomplete
}

test "a skipped patch may be empty or far out, but a ring needs two thirds of its patches" {
  inside = each(none, some(30.0))
  door = Area { low: 500.0, high: 1000.0, from: 40.0, to: 50.0 }
  judgment = judge_wall(
    (height, degrees) => if is_in(40, height, degrees) { inside } else { 0.0 },
    skipped: [door],
  )
  expect judgment.verdict == :passed and judgment.findings[40] == :skipped

  expect judge_wall((_, _) => 0.0, skipped: [Area { ..door, to: 170.0 }]).verdict == :incomplete
  expect judge_wall((_, _) => 0.0, skipped: [Area { ..door, from: 0.0, to: 360.0 }]).verdict
    == :passed
}

test "a dent is found in any patch of a leaning, oval section, within the tolerance" (
  dented: Patch,
) {
  setup = Setup { ..usual, tilt_degrees: 3.0, toward_degrees: 70.0, noise: 0.2 }
  judgment = judge_wall(
    (height, degrees) => 3.0 * cos(2.0 * degrees)
      - if is_in(dented, height, degrees) { 4.5 } else { 0.0 },
    lenient,
    setup,
  )

  expect judgment.verdict == :failed
  expect judgment.findings.count(finding => finding is not :sound) == 1
  expect judgment.findings[dented]
      is :faulty(Fault { cause: :local, side: :inward, depth: some(depth), .. })
    and depth.is_near(4.5, 0.5)
}

test "ovalness fails just above its limit, and isn't taken for dents" {
  expect judge_wall((_, degrees) => 4.9 * cos(2.0 * degrees)).verdict == :passed
  judgment = judge_wall((_, degrees) => 5.1 * cos(2.0 * degrees))
  expect judgment.verdict == :failed and faults(judgment).is_empty()
}

test "a patch that's out of tolerance is put down to its largest cause" {
  expect faults(judge_wall((_, degrees) => 12.0 * cos(2.0 * degrees)))
    == Set.of([(Cause.oval, Side.inward), (:oval, :outward)])
  expect faults(judge_wall((_, _) => 9.0)) == Set.of([(Cause.size, Side.outward)])
  expect faults(judge_wall((height, degrees) => 12.0 * cos(height * 0.12) * cos(degrees)))
    == Set.of([(Cause.bend, Side.inward), (:bend, :outward)])
}

test "tilt is no fault of the wall, and only fails a section that has a limit for it" {
  setup = Setup { ..usual, tilt_degrees: 1.0 }  // That's 17.46 mm in a meter.
  expect judge_wall((_, _) => 0.0, lenient, setup).verdict == :passed
  expect judge_wall((_, _) => 0.0, Limits { ..lenient, max_tilt: 17.5 }, setup).verdict == :passed
  judgment = judge_wall((_, _) => 0.0, Limits { ..lenient, max_tilt: 17.4 }, setup)
  expect judgment.verdict == :failed and faults(judgment).is_empty()
}

test "one point out of tolerance fails a patch, unless spikes are allowed" {
  tally = Tally {
    acceptable: 99,
    out_of_tolerance: 1,
    deviation_sum: 9.0,
    lowest: 0.0,
    highest: 9.0,
  }

  flat = Parts { size: 0.0, shift: 0.0, oval: 0.0 }
  expect judge_patch(tally, flat, strict)
    == :faulty(Fault { cause: :local, side: :outward, deviation: 9.0, depth: none })
  expect judge_patch(tally, flat, Limits { ..strict, spikes: 1 }) == :sound
}

test "spikes may be half of a patch's points, and no more" {
  limits = Limits { ..lenient, spikes: 100 }
  expect judge_patch(Tally { acceptable: 5, out_of_tolerance: 5 }, none, limits) == :sound
  expect judge_patch(Tally { acceptable: 5, out_of_tolerance: 6 }, none, limits) is :faulty(_)
}

// Noise can put three points on a circle of any size, and NOTES.md asks the owner about that.
test "a section of another size is refused, or at worst incomplete if its scan is noisy" {
  set_time_limit(120s)
  (seed, noise) = (each(0..8), each(0.0, 0.5))
  cone = each(Cone { bottom_diameter: 1500.0, top_diameter: 1490.0, length: 500.0 }, can)
  setup = Setup { cone, rows: 20, columns: 120, noise, seed }
  scan = blocks(setup.points((_, degrees) => F64(seed) * cos(2.0 * degrees)))
  for share in [0.5, 0.8, 1.25, 1.5, 2.0, 3.0] {
    plan = Plan {
      cone: Cone {
        ..cone,
        bottom_diameter: cone.bottom_diameter * share,
        top_diameter: cone.top_diameter * share,
      },
      position: :standing(0.0),
      grid: Grid.new(cone.length, 250.0, 24),
      bands: Bands { tolerance: 8.0, stray: 100.0 },
      limits: lenient,
    }

    if inspect(scan, plan) is some(found) {
      expect noise > 0.0 and found.judgment.verdict == :incomplete
    }
  }
}

test "a gap comes before a fault" {
  judgment = judge_wall((height, degrees) => if is_in(7, height, degrees) { none } else { 9.0 })
  expect judgment.verdict == :incomplete and not faults(judgment).is_empty()
}

test "a patch that's half hidden on the flank of an oval isn't taken for a dent" {
  limits = Limits { max_dent: 0.3, max_ovalness: 30.0, min_points: 3 }
  judgment = judge_wall(
    (_, degrees) => if 40.0 < degrees < 47.5 { none } else { 7.0 * cos(2.0 * degrees) },
    limits,
  )
  expect judgment.verdict == :passed
}

// The drawing has 8 rings of 12 patches. Points thin out with the square of their distance from the
// scanner, and there may be a floor and a ceiling, each with a ring's worth of points on the cone.
test "a section is too long by what's past an end, wherever the scanner stood" {
  set_time_limit(120s)
  var rng = random.new(each(0..20))
  (is_low, is_high) = each((false, false), (true, false), (false, true))
  below = 500.0 * if is_low { 1.75 + rng.float() } else { 0.7 * rng.float() }
  above = 500.0 * if is_high { 1.75 + rng.float() } else { 0.7 * rng.float() }
  drawn = Cone { bottom_diameter: 2000.0, top_diameter: 2000.0, length: 4000.0 }
  setup = Setup {
    cone: Cone { ..drawn, length: below + 4000.0 + above },
    bottom: vec3(0.0, 0.0, -below),
    rows: 100,
    columns: 360,
  }

  scanner = 4000.0 * rng.float()
  var points = setup.points((height, _) => {
    away = (height - below - scanner) / 1000.0
    if rng.chance(1.0 / (1.0 + away * away)) { 0.0 } else { none }
  })

  if rng.chance(0.5) {
    for z in [-below - 1.0, 6000.0] {
      points.append(List.filled_by(1000, i => vec3(1000.0 * cos(F64(i)), 1000.0 * sin(F64(i)), z)))
    }
  }

  skipped = [
    Area { low: 0.0, high: 500.0, from: 0.0, to: 360.0 },
    Area { low: 3000.0, high: 4000.0, from: 0.0, to: 90.0 },
  ].filter(_ => rng.chance(0.3))
  plan = Plan {
    cone: drawn,
    position: :standing(0.0),
    grid: Grid.new(drawn.length, 500.0, 12, skipped: skipped),
    bands: Bands { tolerance: 8.0, stray: 50.0 },
    limits: Limits { ..lenient, min_points: 3 },
  }

  expected: Verdict = if is_low or is_high { :incomplete } else { :passed }
  expect inspect(blocks(points), plan)?.judgment.verdict == expected
}

test "past an end that's hardly scanned, wall takes over a quarter of the minimum of points" {
  (end, min_points, scanned) = (each(End.all), each(12, 50, 200), each(0, 1, 11))
  grid = Grid.new(can.length, 500.0, 12)
  patches = List.filled(grid.size(), Tally { acceptable: scanned })
  for past in 0..=min_points {
    survey = match end {
      :bottom => Survey { patches, bottom_overhang: 12 * past }
      :top => Survey { patches, top_overhang: 12 * past }
    }

    expect has_overhang(survey, grid, Limits { ..strict, min_points }) == (4 * past > min_points)
  }
}

// A tube that's drawn with 3 rings of 12 patches, and may go on past one end.
data Tube { ring: F64, end: End, piece: Piece, stray: F64 }

// Each patch gets 60 points or more, at random or in as few as 3 lines.
fn draw_tube(edit rng: Rng) -> Tube {
  (ring, lines) = ([100.0, 250.0, 500.0][rng.below(3)], [3, 10, 20][rng.below(3)])
  setup = Setup {
    cone: Cone { bottom_diameter: 2000.0, top_diameter: 2000.0, length: 19.0 * ring },
    bottom: vec3(0.0, 0.0, -8.0 * ring),
    rows: 19 * lines,
    columns: 24 * 30.ceil_div(lines),
    noise: 1.0,
    seed: rng.below(1_000_000),
  }

  Tube {
    ring,
    end: End.all[rng.below(2)],
    piece: Piece { setup, line_phase: if rng.chance(0.5) { rng.float() } else { none } },
    stray: [16.0, 60.0, 100.0][rng.below(3)],
  }
}

// `wall` gives the deviation at a distance past the end.
fn Tube.points(self, wall: fn(F64, F64) -> F64?) -> List<Point> {
  @piece.points((height, degrees) => {
    past = if @end is :bottom { 8.0 * @ring - height } else { height - 11.0 * @ring }
    if past > 0.0 { wall(past, degrees) } else if past > -3.0 * @ring { 0.0 } else { none }
  })
}

fn Tube.floor(self, past: F64, count: Size) -> List<Point> {
  @piece.setup.floor(if @end is :bottom { 8.0 * @ring - past } else { 11.0 * @ring + past }, count)
}

fn Tube.is_too_long(self, points: [Point]) -> Bool {
  cone = Cone { ..@piece.setup.cone, length: 3.0 * @ring }
  plan = Plan {
    cone,
    position: :standing(0.0),
    grid: Grid.new(cone.length, @ring, 12),
    bands: Bands { tolerance: 8.0, stray: @stray },
    limits: Limits { ..lenient, min_points: 40 },
  }

  inspection = inspect(blocks(points), plan) else panic("there's a cone")
  has_row = work_list(inspection).contains("too long")
  expect inspection.judgment.verdict == if has_row { Verdict.incomplete } else { Verdict.passed }
  has_row
}

test "a ring's height of wall past an end is too long, even off the cone or behind a shadow" {
  set_time_limit(120s)
  var rng = random.new(each(0..200))
  tube = draw_tube(edit rng)
  furthest = min(50.0, tube.stray - 1.0)
  offset = (furthest * rng.normal()).clamp(-furthest, furthest)
  (before, shadow) = (tube.ring * rng.normal().clamp(0.0, 0.9), min(700.0 * rng.float(), 500.0))
  (is_flared, is_shifted, last) = (rng.chance(0.3), rng.chance(0.3), before + shadow + tube.ring)
  wall = tube.points((past, degrees) => {
    if past < before { return 0.0 }
    if not (before + shadow <= past <= last) { return none }
    offset * (if is_flared { past / last } else { 1.0 })
      * if is_shifted { cos(degrees) } else { 1.0 }
  })

  expect tube.is_too_long(wall + tube.floor(last, 10_000 * rng.below(2)))
}

test "a floor, blocks, dust and a little more wall don't add up to that" {
  set_time_limit(120s)
  var rng = random.new(each(0..200))
  tube = draw_tube(edit rng)
  extra = tube.ring * (0.5 * rng.normal()).clamp(0.0, 0.6)
  (floor, block_count) = (extra + 2.0 + 600.0 * rng.float().powi(2), F64(rng.between(3, 6)))
  wall = tube.points((past, degrees) => {
    if past < extra { return 0.0 }
    if past < 3.0 { return none }  // Noise would carry clutter onto the wall.
    if past < floor and (degrees + 4.0).floor_mod(360.0 / block_count) < 12.0 { return 30.0 }
    if rng.chance(0.05) { 200.0 * rng.float() - 100.0 } else { none }
  })

  expect not tube.is_too_long(wall + tube.floor(floor, rng.below(10_000)))
}
