import random
import vectors { vec3 }
import ./cone { Axes }
import ./first_guess { guess_center_line }
import ./helpers { Tilt }
import ./made_up { Setup, blocks, can, cos }
import ./points { Point }

fn center_points(setup: Setup, points: [Point]) -> Centered {
  grid = Grid.new(setup.cone.length, setup.cone.length / 6.0, 24)
  scan = blocks(points)
  guess = guess_center_line(scan, setup.cone, setup.bottom.z) else panic("there's a cone")
  center(scan, setup.cone, guess, grid, Bands { tolerance: 8.0, stray: 50.0 })
}

// How far the line is from the true one, at the worse of its ends.
fn miss(line: CenterLine, setup: Setup) -> F64 {
  top = setup.place(vec3(0.0, 0.0, setup.cone.length))
  found_top = line.bottom + vec3(line.lean_x, line.lean_y, 1.0).scale(top.z - line.bottom.z)
  max((line.bottom - setup.bottom).length(), (found_top - top).length())
}

table Kind | cone: Cone {
  short    | Cone { bottom_diameter: 6000.0, top_diameter: 6000.0, length: 1000.0 }
  tall     | Cone { bottom_diameter: 4300.0, top_diameter: 3600.0, length: 30_000.0 }
  flared   | Cone { bottom_diameter: 3000.0, top_diameter: 4000.0, length: 5000.0 }
}

test "a perfect cone's center line is found, wherever it stands" (
  kind: Kind,
  tilt: Tilt,
  toward: u16,
  east: i32,
  seed: u16,
) {
  set_time_limit(120s)
  setup = Setup {
    cone: kind.cone,
    bottom: vec3(F64(east), 5_800_000_000.0, -1500.0),
    tilt_degrees: F64(tilt),
    toward_degrees: F64(toward),
    rows: 18,
    columns: 72,
    seed,
  }

  centered = center_points(setup, setup.points((_, _) => 0.0))
  expect centered.is_settled and miss(centered.line, setup) < 0.1
  expect centered.survey.out_of_tolerance() == 0 and centered.survey.strays == 0
}

test "size, ovalness, a dent, clutter and a crowded side don't pull the line" {
  setup = Setup { tilt_degrees: 2.0, toward_degrees: 200.0, noise_bound: 0.5, seed: each(1..4) }
  crowded = Setup { ..setup, columns: 600 }
  points = setup.points(rough_wall)
    + crowded.points((height, degrees) => if degrees < 60.0 {
      rough_wall(height, degrees)
    } else {
      none
    })
    + setup.clutter(1000)

  centered = center_points(setup, points)
  expect centered.is_settled and miss(centered.line, setup) < 0.2
}

// From half to 98% of the points are on the hall's walls, on its floor or in the air.
test "the center line is found however little of the scan is the section" {
  set_time_limit(120s)
  seed = each(0..24)
  var rng = random.new(seed)
  setup = Setup {
    cone: Kind.all[seed % 3].cone,
    tilt_degrees: 10.0 * rng.float().powi(2),
    toward_degrees: 360.0 * rng.float(),
    rows: 18,
    columns: 72,
    seed,
  }

  others = 1296 * [1, 9, 19, 49][seed % 4]
  on_walls = others * rng.below(3) / 2
  room = setup.hall(on_walls) + setup.clutter(others - on_walls)

  // Clutter that's within `stray` of the cone would rightly count as wall.
  up = setup.place(vec3(0.0, 0.0, 1.0)) - setup.bottom
  clear = room.filter(point => {
    offset = point - setup.bottom
    (offset.cross(up).length() - setup.cone.radius_at(offset.dot(up))).abs() > 200.0
  })

  centered = center_points(setup, setup.points((_, _) => 0.0) + clear)
  expect centered.is_settled and miss(centered.line, setup) < 0.1
}

fn rough_wall(height: F64, degrees: F64) -> F64? {
  is_dented = 2000.0 < height and 100.0 < degrees < 130.0
  4.0 + 5.0 * cos(2.0 * degrees - 70.0) - if is_dented { 20.0 } else { 0.0 }
}

test "half a cone doesn't settle a line, but its points are still counted" {
  points = Setup {}.points((_, degrees) => if degrees < 180.0 { 0.0 } else { none })
  centered = center_points(Setup {}, points)
  survey = centered.survey
  expect not centered.is_settled
  expect survey.acceptable() + survey.out_of_tolerance() + survey.excluded() == points.size
}

test "a line settles though a regular pattern of points lies on the patches' edges" {
  oval = each(5.0, 10.0, 20.0)
  setup = Setup { tilt_degrees: each(0.0, 0.3) }
  var points = List<Point>()
  for row in 0..=12 {
    for column in 0..144 {
      (height, degrees) = (250.0 * F64(row), 2.5 * F64(column))
      radius = can.radius_at(height) + oval * cos(2.0 * degrees - 57.0)
      points.push(setup.place(vec3(radius * cos(degrees), radius * cos(degrees - 90.0), height)))
    }
  }

  centered = center_points(setup, points)
  expect centered.is_settled and miss(centered.line, setup) < 0.8
}

test "a line settles on any ground, with its bottom on that and 0 degrees toward a place" {
  setup = Setup {
    tilt_degrees: each(50.0, 90.0, 180.0),
    toward_degrees: 20.0,
    rows: 18,
    columns: 72,
  }

  (up, mark) =
    (setup.place(vec3(0.0, 0.0, 1.0)) - setup.bottom, setup.place(vec3(0.0, 2000.0, 90.0)))
  ground = Axes.around(up, mark - setup.bottom)
  guess = CenterLine {
    bottom: setup.place(vec3(20.0, -10.0, 0.0)),
    lean_x: 0.004,
    ground,
    zero: :place(mark),
  }

  (grid, bands) = (Grid.new(can.length, 500.0, 24), Bands { tolerance: 8.0, stray: 50.0 })
  line = center(blocks(setup.points((_, _) => 0.0)), can, guess, grid, bands).line
  expect (line.bottom - setup.bottom).length() < 0.1 and line.tilt() < 0.03
  expect (line.axes().from_scan(mark - line.bottom) - vec3(2000.0, 0.0, 90.0)).length() < 0.1
}

test has_settled {
  0.04, 50.0, 8.0     => true
  0.5, 50.0, 8.0      => false
  0.5, 0.5, 8.0       => true
  0.9, 0.9, 8.0       => false
  F64.nan(), 0.5, 8.0 => false
}
