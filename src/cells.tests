import random
import vectors { vec3 }
import ./cone { CenterLine, Cone }
import ./grid { Area }
import ./made_up { Setup, can, cos, sin }
import ./survey { Mean, survey_scan }

// The strip, the column, the mean and the rise of each cell that has points.
type Filled = List<(Int, Int, Mean, F32)>

fn filled_cells(
  scan: [Block],
  gauge: Gauge,
  grid: Grid,
  bands: Bands,
  is_wanted: [Bool],
) -> Filled {
  survey = survey_scan(scan, gauge, grid, bands)
  rings = map_rings(scan, survey, gauge, grid, bands, is_wanted, (ring, strips) => {
    var filled = Filled()
    for index, strip in strips {
      for i, column in strip.columns {
        mean = Mean { deviation: strip.deviations[i], direction: strip.directions[i] }
        filled.push((ring * cells_across + index, column, mean, strip.rises[i]))
      }
    }

    some(filled)
  })

  rings.flat_map(ring => ring else [])
}

test "a cell has the mean of its points, without strays, skipped patches or unwanted rings" {
  // The cells are 100 mm by 1 degree. These are a height, degrees and a deviation.
  points = [
    (150.0, 90.25, 1.0),
    (160.0, 90.75, 8.0),
    (170.0, 90.5, 60.0),
    (-5.0, 90.5, 1.0),
    (150.0, 4.5, 1.0),
    (900.0, 90.5, 1.0),
    (2400.0, 359.9, -2.0),
  ]

  scan = points.map(((height, degrees, deviation)) => {
    radius = 1000.0 + deviation
    Block.of([vec3(radius * cos(degrees), radius * sin(degrees), height)])
  })

  tube = Cone { bottom_diameter: 2000.0, top_diameter: 2000.0, length: 2400.0 }
  cells = filled_cells(
    scan,
    Gauge.new(tube, CenterLine { bottom: vec3(0.0, 0.0, 0.0) }),
    Grid.new(2400.0, 800.0, 45, skipped: [Area { low: 0.0, high: 800.0, from: 0.0, to: 8.0 }]),
    Bands { tolerance: 5.0, stray: 50.0 },
    [true, false, true],
  )

  filled = cells.map(((strip, column, mean, rise)) => {
    degrees = (360.0 * mean.direction).round_to(2)
    (strip, column, degrees, mean.deviation.round_to(2), F64(rise).round_to(2))
  })

  expect filled == [(1, 90, 90.5, 4.5, 0.55), (23, 359, 359.9, -2.0, 1.0)]
}

// The plain version adds one point at a time, on one core.
fn plain_cells(scan: [Block], gauge: Gauge, grid: Grid, bands: Bands, is_wanted: [Bool]) -> Filled {
  (strips, columns) = (grid.rings * 8, grid.sectors * 8)
  var cells = Map<(Int, Int), Cell>()
  for block in scan {
    readings = gauge.measure(block)
    for index in 0..readings.size() {
      reading = readings.at(index)
      patch = grid.patch_at(reading.height, reading.direction) else continue
      if not (F64(reading.deviation.abs()) <= bands.stray and grid.is_required[patch]) { continue }
      up = grid.rings_below(reading.height) * 8.0
      strip = up.to_int_clamped(0, strips - 1)
      if not is_wanted[strip / 8] { continue }

      around = reading.direction * F32(columns)
      column = around.to_int_clamped(0, columns - 1)
      edit cell = cells.get_or_insert((strip, column), Cell {})
      cell.points += 1.0
      cell.rise_sum += F32(up - F64(strip))
      cell.offset_sum += around - F32(column)
      cell.deviation_sum += reading.deviation
    }
  }

  cells.keys().sorted().map(((strip, column)) => {
    cell = cells.get((strip, column)) else panic("it's a key")
    direction = (F64(column) + F64(cell.offset_sum) / F64(cell.points)) / F64(columns)
    mean = Mean { deviation: F64(cell.deviation_sum) / F64(cell.points), direction }
    (strip, column, mean, cell.rise_sum / cell.points)
  })
}

test "the cells are just the plain version's, whichever way the scanner sweeps" {
  seed = each(0..6)
  var rng = random.new(seed)
  setup = Setup { rows: 130, columns: 130, noise_bound: 3.0, seed }
  var points = setup.points((_, degrees) => 6.0 * cos(2.0 * degrees))
  match each("around", "up", "shuffled") {
    "up" => points.sort_by(point => (point.y - setup.bottom.y).atan2(point.x - setup.bottom.x))
    "shuffled" => rng.shuffle(edit points)
    else => {}
  }

  for point in setup.clutter(200) { points.insert(rng.below(points.size), point) }
  scan = points.chunks(rng.between(20, 2000)).map(run => Block.of(run)) + [Block.of([])]
  gauge = Gauge.new(can, CenterLine { bottom: setup.bottom })
  door = Area { low: 0.0, high: 2000.0, from: 300.0, to: 30.0 }
  grid = Grid.new(can.length, 400.0, rng.between(12, 40), 100.0 * rng.float(), [door])
  bands = Bands { tolerance: 4.0, stray: 8.1 }
  is_wanted = List.filled_by(grid.rings, _ => rng.chance(0.7))
  expect filled_cells(scan, gauge, grid, bands, is_wanted)
    == plain_cells(scan, gauge, grid, bands, is_wanted)
}
