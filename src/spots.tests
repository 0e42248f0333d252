import random
import ./cells { Strip }
import ./centering { center }
import ./grid { Area }
import ./first_guess { guess_center_line }
import ./made_up { Dent, Setup, blocks }

// The plain version looks up each cell by itself, and takes every spot's median.
fn Wall.plain_deepest_spot(self, ring: Int, sector: Int, least_depth: F64) -> F64? {
  (first_strip, first_column) = (ring * cells_across, sector * cells_across)
  has_deep_cell = any strip in first_strip..first_strip + cells_across {
    any column in first_column..first_column + cells_across {
      @depth_at(strip, column) is some(depth) and depth.abs() > least_depth
    }
  }

  if not has_deep_cell { return none }

  var spots = List<Spot>()
  for strip in first_strip..first_strip + cells_across {
    for column in first_column..first_column + cells_across {
      depths = @plain_depths_around(strip, column, spot_radius)
      if depths.size >= fewest_in_a_spot {
        depth = median(@plain_nearest_in_corner(strip, column) else depths)
        spots.push(Spot { strip, column, depth })
      }
    }
  }

  extremes = [try spots.min_by(spot => spot.depth), try spots.max_by(spot => spot.depth)]
  real = extremes.filter(spot => spot.depth.abs() > least_depth and @plain_stands_out(spot))
  real.max_by(spot => spot.depth.abs())?.depth
}

// The wall below has its second sector skipped, so it has four corners. Returns none elsewhere.
fn Wall.plain_nearest_in_corner(self, strip: Int, column: Int) -> List<F64>? {
  if not (strip is 0 | 31 and column is 7 | 16) { return none }
  var cells = List<(Int, Int, F64)>()
  for up in -2..=2 {
    for aside in -2..=2 {
      depth = @depth_at(strip + up, column + aside) else continue
      if up * up + aside * aside <= 4 { cells.push((up, aside, depth)) }
    }
  }

  cells.sorted_by(((up, aside, _)) => up * up + aside * aside)[..3].map(cell => cell.2)
}

fn Wall.plain_stands_out(self, spot: Spot) -> Bool {
  depths = @plain_depths_around(spot.strip, spot.column, surroundings_radius)
  noise = noise_of(@plain_depths_around(spot.strip, spot.column, noise_radius))
  standard_error = 1.3 * noise / F64(depths.size).sqrt()  // A median's is larger than a mean's.
  spot.depth.abs() > 1.5 * noise and median(depths) * spot.depth.sign() > 6.0 * standard_error
}

fn Wall.plain_depths_around(self, strip: Int, column: Int, radius: Int) -> List<F64> {
  var depths = List<F64>()
  for up in -radius..=radius {
    reach = (radius * radius - up * up).isqrt()
    for aside in -reach..=reach {
      if @depth_at(strip + up, column + aside) is some(depth) { depths.push(depth) }
    }
  }

  depths
}

fn Wall.depth_at(self, strip: Int, column: Int) -> F64? {
  relief = try (try @rings.get(strip.floor_div(cells_across)))
  depths = relief.strips[strip.floor_mod(cells_across)]
  depth = depths[column.floor_mod(depths.size)]
  if depth.is_nan() { none } else { F64(depth) }
}

test "the deepest spots are exactly the plain version's, at the wall's edges too" {
  var rng = random.new(each(0..30))
  (share_seen, noise, waves) = (rng.float().sqrt(), rng.float(), F64(rng.between(5, 9)))
  wall = Wall {
    grid: Grid.new(4.0, 1.0, 12, skipped: [Area { low: 0.0, high: 4.0, from: 30.0, to: 60.0 }]),
    rings: List.filled_by(4, ring => {
      if ring == 2 { return none }
      strips = List.filled_by(cells_across, _ => {
        columns = List
          .filled_by(96, column => u16(column))
          .filter(column => rng.chance(share_seen) and column / 8 != 1)
        directions = columns.map(column => F64(column) / 96.0)
        deviations =
          directions.map(turns => 3.0 * (6.0 * waves * turns).cos() + noise * rng.normal())
        Strip { width: 96, columns, deviations, directions, rises: columns.map(_ => 0.5) }
      })

      some(Relief.new(strips, Shape {}))
    }),
  }

  least_depth = 3.5 * rng.float().sqrt()
  for patch in 0..48 {
    expect wall.deepest_spot(patch / 12, patch % 12, least_depth)
      == wall.plain_deepest_spot(patch / 12, patch % 12, least_depth)
  }
}

// The dent's middle goes up the third of six rings, and from a sector's edge to its middle.
test "passing over rings loses no spot of a dent that's two patches across" {
  set_time_limit(120s)
  cone = Cone { bottom_diameter: 2000.0, top_diameter: 2000.0, length: 1500.0 }
  (grid, bands) = (Grid.new(cone.length, 250.0, 16), Bands { tolerance: 50.0, stray: 100.0 })
  (step, aside) = (each(0..8), each(0.0, 0.25, 0.5))
  dent = Dent {
    depth: if step % 2 == 0 { 10.0 } else { -10.0 },
    height: 500.0 + 250.0 * F64(step) / 8.0,
    degrees: 22.5 * aside,
    length: 500.0,
    span_degrees: 45.0,
  }

  setup = Setup { cone, rows: 60, columns: 160, noise_bound: 0.2 }
  scan = blocks(setup.points((height, degrees) => dent.deviation(height, degrees)))
  guess = guess_center_line(scan, cone, 0.0) else panic("there's a cone")
  centered = center(scan, cone, guess, grid, bands)
  whole = Wall.map(scan, cone, centered, grid, bands, List.filled(grid.rings, true))
  for least_depth in [2.0, 4.0, 6.0, 8.0] {
    expected =
      List.filled_by(grid.size(), patch => whole.deepest_spot(patch / 16, patch % 16, least_depth))
    expect expected.any(spot => spot is not none)
    expect look_closely(scan, cone, centered, grid, bands, least_depth).spots == expected
    expect wanted_rings(centered, grid, least_depth).has(false)
  }
}
