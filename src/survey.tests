import random
import vectors { vec3 }
import ./cone { CenterLine, Cone }
import ./grid { Area }
import ./made_up { Setup, can, cos }
import ./points { Point }

// A tube of radius 1,000 that's 2,000 long. It has 2 rings of 12 patches, and the first is skipped.
fn survey_of_tube(scan: [Block]) -> Survey {
  tube = Cone { bottom_diameter: 2000.0, top_diameter: 2000.0, length: 2000.0 }
  door = Area { low: 0.0, high: 1000.0, from: 0.0, to: 30.0 }
  survey_scan(
    scan,
    Gauge.new(tube, CenterLine { bottom: vec3(0.0, 0.0, 0.0) }),
    Grid.new(2000.0, 1000.0, 12, skipped: [door]),
    Bands { tolerance: 5.0, stray: 50.0 },
  )
}

test "a point at the very edge of a band is inside it" {
  ys = [1005.0, 995.0, 1005.01, 950.0, 1050.0, 1050.01, F64.nan()]
  survey = survey_of_tube([Block.of(ys.map(y => vec3(0.0, y, 1500.0)))])
  expect (survey.acceptable(), survey.out_of_tolerance(), survey.strays) == (2, 3, 2)
}

test "a quarter is seen by a point that's out of tolerance, but not by one that's excluded" {
  (y, z, is_seen) = each(
    (1000.0, 1700.0, true),
    (1049.0, 1700.0, true),
    (1051.0, 1700.0, false),
    (1000.0, 2001.0, false),
  )
  survey = survey_of_tube([Block.of([vec3(-1.0, y, z)])])
  expect survey.is_seen == List.filled_by(24 * 4, i => is_seen and i == 15 * 4 + 2)
}

test "an empty scan has empty patches" {
  survey = survey_of_tube([])
  expect survey.patches.size == 24 and survey.excluded() == 0
  expect survey.patches.all(tally => tally.points() == 0 and tally.mean() is none)
}

// Each spot is clear of the edges of its patch and its band. Only rings 0 and 1 are on the tube.
data Spot {
  ring: Int where -3 <= it <= 4,
  sector: Int where 0 <= it < 12,
  offset: Int where -60 <= it <= 60,
}

fn Spot.deviation(self) -> F64 { F64(@offset) + 0.5 }

fn Spot.point(self) -> Point {
  (angle, radius) = (F64(30 * @sector + 11).to_radians(), 1000.0 + @deviation())
  vec3(radius * angle.cos(), radius * angle.sin(), F64(1000 * @ring + 300))
}

test "each point is counted where it belongs, however the scan is split" (runs: List<List<Spot>>) {
  survey = survey_of_tube(runs.map(run => Block.of(run.map(spot => spot.point()))))

  spots = runs.flat_map(run => run)
  near = spots.filter(spot => spot.deviation().abs() < 50.0)
  expect survey.strays == spots.size - near.size
  expect survey.beyond_ends == near.count(spot => spot.ring < 0 or spot.ring > 1)
  on_cone = near.filter(spot => spot.deviation().abs() < 5.0)
  expect survey.bottom_overhang == on_cone.count(spot => spot.ring == -2)
  expect survey.top_overhang == on_cone.count(spot => spot.ring == 3)
  expect survey.skipped == near.count(spot => spot.ring == 0 and spot.sector == 0)
  expect survey.patches[0].points() == 0

  for patch in 1..24 {
    tally = survey.patches[patch]
    own = near.filter(spot => spot.ring * 12 + spot.sector == patch).map(spot => spot.deviation())
    expect tally.acceptable == own.count(deviation => deviation.abs() < 5.0)
    expect tally.out_of_tolerance == own.count(deviation => deviation.abs() > 5.0)
    expect tally.deviation_sum.is_near(own.sum(), 0.001 * F64(own.size))
    if tally.mean() is some(mean) {
      expect (360.0 * mean.direction).is_near(F64(30 * (patch % 12) + 11), 0.001)
    }

    if own.min() is some(lowest) { expect F64(tally.lowest).is_near(lowest, 0.001) }
    if own.max() is some(highest) { expect F64(tally.highest).is_near(highest, 0.001) }
  }
}

test "a patch's sums don't depend on the cuts between blocks, however small its readings are" {
  var rng = random.new(each(0..10))
  points = List.filled_by(500, _ => {
    smallness = rng.float().powi(20)
    vec3(2000.0 + 9.0 * smallness, 90.0 * smallness, 90.0 * smallness)
  })

  gauge = Gauge.new(can, CenterLine { bottom: vec3(0.0, 0.0, 0.0) })
  (grid, bands) = (Grid.new(can.length, 1000.0, 12), Bands { tolerance: 5.0, stray: 50.0 })
  recut = points.chunks(rng.between(20, 400)).map(run => Block.of(run))
  expect survey_scan(recut, gauge, grid, bands).patches
    == survey_scan([Block.of(points)], gauge, grid, bands).patches
}

// The plain version counts one point at a time, and compares in double precision.
fn plain_survey(scan: [Block], gauge: Gauge, grid: Grid, margin: F64, bands: Bands) -> Survey {
  var survey = Survey {
    patches: List.filled(grid.size(), Tally {}),
    is_seen: List.filled(4 * grid.size(), false),
  }

  for block in scan {
    readings = gauge.measure(block)
    for index in 0..readings.size() { survey.count(readings.at(index), grid, margin, bands) }
  }

  survey
}

fn to_22_bits(value: F32) -> F64 { (F64(value) * 4_194_304.0).round_half_even() / 4_194_304.0 }

fn Survey.count(edit self, reading: Reading, grid: Grid, margin: F64, bands: Bands) {
  (height, distance) = (F64(reading.height), F64(reading.deviation.abs()))
  ring = grid.rings_below(reading.height).to_int_clamped(0, grid.rings - 1)
  sector = (reading.direction * F32(grid.sectors)).to_int_clamped(0, grid.sectors - 1)
  if not (distance <= bands.stray) {
    @strays += 1
  } else if not (margin <= height <= can.length - margin) {
    @beyond_ends += 1
    ring_height = (can.length - 2.0 * margin) / F64(grid.rings)
    if distance <= bands.tolerance {
      if 0.75 < -height / ring_height <= 1.75 { @bottom_overhang += 1 }
      if 0.75 < (height - can.length) / ring_height <= 1.75 { @top_overhang += 1 }
    }
  } else if not grid.is_required[ring * grid.sectors + sector] {
    @skipped += 1
  } else {
    edit tally = @patches[ring * grid.sectors + sector]
    if distance <= bands.tolerance { tally.acceptable += 1 } else { tally.out_of_tolerance += 1 }
    tally.deviation_sum += to_22_bits(reading.deviation)
    tally.direction_sum += to_22_bits(reading.direction)
    tally.lowest = min(tally.lowest, reading.deviation)
    tally.highest = max(tally.highest, reading.deviation)

    up = (2.0 * grid.rings_below(reading.height)).to_int_clamped(0, 2 * grid.rings - 1)
    around = (reading.direction * F32(2 * grid.sectors)).to_int_clamped(0, 2 * grid.sectors - 1)
    @is_seen[4 * (ring * grid.sectors + sector) + 2 * (up % 2) + around % 2] = true
  }
}

test "a survey agrees with the plain version, in a scanner's order or any other" (seed: u16) {
  var rng = random.new(seed)
  setup = Setup { rows: 6, columns: rng.between(1, 200), noise_bound: 3.0, seed }
  var points = setup.points((_, degrees) => 6.0 * cos(2.0 * degrees))
  for point in setup.clutter(50) + [vec3(F64.nan(), 0.0, 0.0)] {
    points.insert(rng.below(points.size), point)
  }

  if rng.chance(0.3) { rng.shuffle(edit points) }

  scan = points.chunks(rng.between(20, 700)).map(run => Block.of(run))
  gauge = Gauge.new(can, CenterLine { bottom: setup.bottom + vec3(0.0, 0.0, 800.0 * rng.normal()) })
  (margin, door) = (100.0 * rng.float(), Area { low: 0.0, high: 1000.0, from: 300.0, to: 30.0 })
  grid = Grid.new(can.length, 1000.0, 12, margin, [door])
  bands = Bands { tolerance: 5.1, stray: 10.2 }
  (fast, plain) =
    (survey_scan(scan, gauge, grid, bands), plain_survey(scan, gauge, grid, margin, bands))

  expect (fast.strays, fast.beyond_ends, fast.skipped)
    == (plain.strays, plain.beyond_ends, plain.skipped)
  expect (fast.bottom_overhang, fast.top_overhang) == (plain.bottom_overhang, plain.top_overhang)
  for patch, tally in fast.patches {
    // The sums are added up in another order, which mustn't change them.
    expect tally == plain.patches[patch]
    if grid.is_required[patch] {
      expect fast.is_seen.chunk(patch, 4) == plain.is_seen.chunk(patch, 4)
    }
  }
}
