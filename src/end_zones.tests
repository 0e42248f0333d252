import vectors { vec3 }
import ./cone { scan_axes }
import ./made_up { Piece, Setup, blocks, can }

// The sample has one point in twelve, so it's the pass over the scan that finds the last strip.
test "both rims are found between two floors, with a thin strip of wall beyond a shadow" {
  set_time_limit(120s)
  setup = Setup { tilt_degrees: 70.0, rows: 300, columns: 360, noise_bound: 0.5, seed: each(0..3) }
  wall = Piece { setup, line_phase: 0.5 }.points((height, degrees) => {
    if height > 2500.0 and (height < 2970.0 or degrees.floor_mod(8.0) > 1.0) { none } else { 0.0 }
  })

  up = setup.place(vec3(0.0, 0.0, 1.0)) - setup.bottom
  pose = Pose {
    origin: setup.bottom,
    axes: Axes.around(up, vec3(0.0, 1.0, 0.0)),
    radius: 2000.0,
    slope: -50.0 / 3000.0,
  }

  scan = blocks(wall + setup.floor(-150.0, 50_000) + setup.floor(3150.0, 50_000))
  (grid, bands) = (Grid.new(can.length, 250.0, 12), Bands { tolerance: 8.0, stray: 100.0 })
  (lower, upper) = find_rims(scan, pose, grid, bands) else panic("there's a wall")
  for (rim, height, outward) in [(lower, 0.0, -up), (upper, 3000.0, up)] {
    expect (rim.middle - setup.place(vec3(0.0, 0.0, height))).length() < 1.0
    expect (rim.outward - outward).length() < 0.001
      and rim.radius.is_near(can.radius_at(height), 1.0)
    expect rim.step is some(step) and step.is_near(10.0, 1.0)
  }
}

test "one scanned ring is no wall" {
  ring = Piece { setup: Setup { rows: 1, bottom: vec3(0.0, 0.0, 0.0) }, line_phase: 0.5 }.points(
    (_, _) => 0.0
  )
  pose = Pose { origin: vec3(0.0, 0.0, 0.0), axes: scan_axes, radius: 1975.0, slope: 0.0 }
  (grid, bands) = (Grid.new(can.length, 250.0, 12), Bands { tolerance: 8.0, stray: 100.0 })
  expect find_rims(blocks(ring), pose, grid, bands) is none
}
