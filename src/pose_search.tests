import ./made_up { Setup, blocks, can, cos }

const cones = [
  can,
  Cone { bottom_diameter: 6000.0, top_diameter: 6000.0, length: 500.0 },
  Cone { bottom_diameter: 4300.0, top_diameter: 3600.0, length: 30_000.0 },
  Cone { bottom_diameter: 3000.0, top_diameter: 4000.0, length: 2000.0 },
  Cone { bottom_diameter: 1500.0, top_diameter: 1440.0, length: 1000.0 },
]

// How far the pose's line and wall are from the true ones, at the worse end.
fn miss(pose: Pose, setup: Setup) -> F64 {
  var worst = 0.0
  for height in [0.0, F64(setup.cone.length)] {
    middle = pose.axes.from_scan(setup.place(vec3(0.0, 0.0, height)) - pose.origin)
    size = pose.radius_at(middle.z) - setup.cone.radius_at(height)
    worst = max(worst, middle.xy().length() + size.abs())
  }

  worst
}

test "an oval section is found however it lies, though half of the points are clutter" {
  set_time_limit(120s)
  seed = each(0..40)
  var rng = random.new(seed)
  setup = Setup {
    cone: cones[seed % 5],
    bottom: vec3(-3e8, 5.8e9, 900.0),
    tilt_degrees: [90.0, 180.0 * rng.float(), 180.0][seed % 3],
    toward_degrees: 360.0 * rng.float(),
    rows: 18,
    columns: 72,
    noise_bound: 1.0,
    seed,
  }

  clutter = match seed % 4 {
    0 => setup.clutter(1296)
    1 => setup.hall(1296)
    2 => List.filled(1296, setup.bottom)  // as where a scanner writes its own place for a lost beam
    else => List.filled(1296, vec3(F64.nan(), 0.0, F64.infinity()))
  }

  wall = setup.points((_, degrees) => 10.0 * cos(2.0 * degrees))
  pose = find_pose(blocks(wall + clutter), setup.cone) else panic("there's a cone")
  expect miss(pose, setup) < 1.0
}

test "a neighbor that lies in line, well off the cone, doesn't pull on the pose" {
  set_time_limit(120s)
  setup = Setup {
    cone: each(can, cones[2]),
    tilt_degrees: 90.0,
    rows: 20,
    columns: 72,
    noise_bound: 1.0,
  }

  (start, wider) = (setup.cone.length + 1000.0, each(-300.0, 200.0, 300.0))
  bottom_diameter = 2.0 * setup.cone.radius_at(start) + wider
  top_diameter = 2.0 * setup.cone.radius_at(start + setup.cone.length) + wider
  neighbor = Setup {
    ..setup,
    cone: Cone { ..setup.cone, bottom_diameter, top_diameter },
    bottom: setup.place(vec3(0.0, 0.0, start)),
    rows: 19,
  }

  scan = blocks(setup.points((_, _) => 0.0) + neighbor.points((_, _) => 0.0))
  expect find_pose(scan, setup.cone) is some(pose) and miss(pose, setup) < 1.0
}

test "there's no pose without a cone" {
  expect find_pose([], can) is none
  expect find_pose([Block.of([vec3(1.0, 2.0, 3.0); 9])], can) is none
  expect find_pose(blocks(List.filled_by(99, i => vec3(F64(i), 0.0, 0.0))), can) is none
}
