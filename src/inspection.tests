// Draws sections with known faults, and compares what's listed for rerolling with the truth.
import random { Rng }
import vectors { vec3 }
import ./grid { Area }
import ./helpers { one_of, plan_of }
import ./made_up { Dent, Setup, Wave, blocks, cos, draw_waves, height_of, sin }
import ./points { Point }
import ./summary { summary }
import ./verdict { MinPoints }
import ./work_list { work_list }

const ring_height = 250.0

// A section that leans and is oval, but has no dent. Its size and ovalness change with height.
data Section {
  setup: Setup,
  rings: Int,
  sectors: Int,
  oval_at_ends: (F64, F64),
  long_axis: F64,
  size_at_top: F64,
  door_sectors: Int = 0,  // how many are skipped from 0 degrees on, at every height
  spikes: Size = 0,       // how many lone points lie far off the wall
}

fn within(edit rng: Rng, low: F64, high: F64) -> F64 { low + (high - low) * rng.float() }

// Each patch gets 100 points.
fn draw_section(edit rng: Rng) -> Section {
  (rings, sectors) = (rng.between(2, 4), one_of(edit rng, [16, 17, 24, 36, 72]))
  (rows, columns) = one_of(edit rng, [(10, 10), (10, 10), (5, 20), (20, 5)])
  Section {
    setup: Setup {
      cone: Cone {
        bottom_diameter: 2000.0,
        top_diameter: 1990.0,
        length: ring_height * F64(rings),
      },
      tilt_degrees: within(edit rng, 0.0, 2.0),
      toward_degrees: within(edit rng, 0.0, 360.0),
      rows: rows * rings,
      columns: columns * sectors,
      seed: rng.below(1_000_000),
    },
    rings,
    sectors,
    oval_at_ends: (within(edit rng, 0.0, 5.0), within(edit rng, 0.0, 5.0)),
    long_axis: within(edit rng, 0.0, 180.0),
    size_at_top: within(edit rng, -4.0, 4.0),
  }
}

// It's at least two patches across, and spans at most 45 degrees. The narrowest ones are drawn
// often, and so are those on the edges of patches and at the section's ends.
fn Section.draw_dent(self, edit rng: Rng, depth: F64) -> Dent {
  sector = 360.0 / F64(@sectors)
  (up, around) = (rng.float() * F64(@rings), within(edit rng, F64(@door_sectors), F64(@sectors)))
  (rings, span) = (within(edit rng, 2.0, 8.0), within(edit rng, 2.0 * sector, 45.0))
  Dent {
    depth: one_of(edit rng, [depth, -depth]),
    height: ring_height * one_of(edit rng, [up, up.round()]),
    degrees: sector * one_of(edit rng, [around, around.round(), 0.0, -1.0]),
    length: ring_height * one_of(edit rng, [2.0, rings]),
    span_degrees: one_of(edit rng, [2.0 * sector, span, 45.0]),
  }
}

// `noise` is a standard deviation.
fn Section.scan(self, edit rng: Rng, dents: [Dent], noise: F64, waves: [Wave] = []) -> List<Point> {
  var points = @setup.points((height, degrees) => {
    share = height / @setup.cone.length
    oval = (1.0 - share) * @oval_at_ends.0 + share * @oval_at_ends.1
    share * @size_at_top
      + oval * cos(2.0 * (degrees - @long_axis))
      + dents.sum(dent => dent.deviation(height, degrees))
      + height_of(waves, degrees)
      + noise * rng.normal()
  })

  for _ in 0..@spikes {
    (height, degrees) = (rng.float() * @setup.cone.length, rng.float() * 360.0)
    radius = @setup.cone.radius_at(height) + within(edit rng, -95.0, 95.0)
    points.push(@setup.place(vec3(radius * cos(degrees), radius * sin(degrees), height)))
  }

  points
}

fn Section.check(self, points: [Point], max_dent: F64, min_points: MinPoints = 10) -> Inspection {
  (cone, door_degrees) = (@setup.cone, 360.0 * F64(@door_sectors) / F64(@sectors))
  door = Area { low: 0.0, high: cone.length, from: 0.0, to: door_degrees }
  grid = Grid.new(cone.length, ring_height, @sectors, skipped: [door])
  limits = Limits { max_dent, max_ovalness: 25.0, min_points, spikes: @spikes }
  plan = plan_of(cone, grid, limits, tolerance: 50.0)

  inspect(blocks(points), plan) else panic("there's a cone")
}

// Expects a failure with one place under Reroll. Returns its depth, which is negative for a bulge.
fn only_depth(inspection: Inspection) -> F64 {
  expect inspection.judgment.verdict == :failed
  report = work_list(inspection)
  depth = match report.words().list() {
    ["Reroll", "dent", .., figure, "mm", "deep"] => figure.to_float()
    ["Reroll", "bulge", .., figure, "mm", "high"] => figure.to_float().map(height => -height)
    else => none
  }

  expect report.trim().lines() is [_, _]
  depth else panic("a dent or a bulge is listed")
}

// The share of its depth that a drawn dent or bulge reads. `limit` is --max-dent, as a share too.
fn share_read(seed: Int, limit: F64? = none) -> F64 {
  var rng = random.new(seed)
  var section = draw_section(edit rng)
  if rng.chance(0.3) { section.door_sectors = rng.between(1, section.sectors / 3) }
  depth = one_of(edit rng, [0.5, 2.0, 10.0, 30.0])
  dent = section.draw_dent(edit rng, depth)
  drawn_limit = one_of(edit rng, [0.4, 0.799])
  max_dent = depth * (limit else drawn_limit)

  inspection = section.check(section.scan(edit rng, [dent], noise: 0.0), max_dent)
  only_depth(inspection) / dent.depth
}

test "a dent or bulge is one place and reads 80% to 110% of its depth, wherever it lies" {
  set_time_limit(120s)
  expect 0.8 <= share_read(each(0..200) + each(0, 200, 1500)) <= 1.1
}

// These once read from 74% to 120%, and seven of them passed.
test "a shallow dent reads 80% to 110% of its depth where the size or the ovalness changes fast" {
  seed = each(429, 1964, 3726, 3760, 6642, 6778, 7636, 10_174, 10_650, 11_609, 11_612, 23_940)
  expect 0.8 <= share_read(seed) <= 1.1
}

// These once read 79%.
test "a dent in the corner between a skipped area and an end reads 80% to 110% of its depth" {
  expect 0.8 <= share_read(each(23_539, 26_060, 29_769, 36_315)) <= 1.1
}

// These are all that missed 80% in the first 160,000 seeds. README.md gives that as a limit.
test "a dent that touches a skipped area reads at least 70% of its depth" {
  seed = each(20_904, 31_597, 74_794, 85_573, 88_254, 111_318, 126_059, 129_448, 147_722, 151_303)
  expect 0.7 <= share_read(seed, limit: 0.5) <= 1.1
}

// They don't overlap. Often they're alike, and touch or are evenly spaced, as waves would be.
fn Section.draw_dents(self, edit rng: Rng, count: Size) -> List<Dent> {
  first = @draw_dent(edit rng, 5.5)
  (likeness, is_even) = (one_of(edit rng, [0.0, 0.7, 1.0]), rng.chance(0.5))
  var dents: List<Dent> = [first]
  while dents.size < count {
    depth = within(edit rng, 4.0, 9.0)
    other = @draw_dent(edit rng, depth)
    dents.push(Dent {
      ..other,
      depth: if rng.chance(likeness) { first.depth } else { other.depth },
      height: if rng.chance(likeness) { first.height } else { other.height },
      span_degrees: if rng.chance(likeness) { 45.0 } else { other.span_degrees },
    })
  }

  room = (360.0 - dents.sum(dent => dent.span_degrees)) / F64(count)
  var gap = 0.0
  for i in 1..count {
    share = rng.float()
    if i == 1 or not is_even {
      gap = room * one_of(edit rng, [0.0, share / 2.0, share, 1.0])
    }

    dents[i].degrees =
      dents[i - 1].degrees + (dents[i - 1].span_degrees + dents[i].span_degrees) / 2.0 + gap
  }

  dents
}

// The deepest that a dent reads to its own side, in the sectors that lie wholly within its span,
// and how deep it truly is there.
fn Section.depths(self, inspection: Inspection, dent: Dent, waves: [Wave] = []) -> (F64, F64) {
  width = 360.0 / F64(@sectors)
  var found = 0.0, truth = 0.0
  for patch, finding in inspection.judgment.findings {
    start = F64(patch % @sectors) * width
    past_rim = (start - dent.degrees + dent.span_degrees / 2.0 + 0.001).floor_mod(360.0)
    if past_rim + width > dent.span_degrees + 0.002 { continue }
    for step in 0..=20 {
      degrees = start + width * F64(step) / 20.0
      deviation = dent.deviation(dent.height, degrees) + height_of(waves, degrees)
      truth = max(truth, -deviation * dent.depth.sign())
    }

    if finding is :faulty(fault) and (fault.side is :inward) == (dent.depth > 0.0) {
      found = max(found, fault.depth else 0.0)
    }
  }

  (found, truth)
}

test "each of up to four dents or bulges reads 80% to 110% of its depth" {
  set_time_limit(120s)
  var rng = random.new(each(0..150))
  section = draw_section(edit rng)
  count = one_of(edit rng, [2, 3, 4, 4, 4])
  dents = section.draw_dents(edit rng, count)
  inspection = section.check(section.scan(edit rng, dents, noise: 0.0), 3.0)
  for dent in dents {
    (found, truth) = section.depths(inspection, dent)
    expect 0.8 <= found / truth <= 1.1
  }
}

test "a dent amid waves of up to 3 mm reads 80% to 110% of its depth, waves included" {
  set_time_limit(120s)
  var rng = random.new(each(0..150))
  section = draw_section(edit rng)
  waves = draw_waves(edit rng, min(4.0 * rng.float(), 3.0), fewest: 3)
  depth = one_of(edit rng, [5.01, 5.5, 10.0])
  var dent = section.draw_dent(edit rng, depth)
  dent.depth += height_of(waves, dent.degrees)

  inspection = section.check(section.scan(edit rng, [dent], 0.0, waves), 4.0)
  (found, truth) = section.depths(inspection, dent, waves)
  expect inspection.judgment.verdict == :failed and 0.8 <= found / truth <= 1.1
}

test "waves of 3 mm alone read no more than 110% of their height" {
  set_time_limit(120s)
  var rng = random.new(each(0..60))
  section = draw_section(edit rng)
  waves = draw_waves(edit rng, 3.0, fewest: 3)
  (noise, max_dent) = one_of(edit rng, [(0.0, 3.3), (0.5, 4.0)])
  points = section.scan(edit rng, [], noise, waves)
  expect section.check(points, max_dent).judgment.verdict == :passed
}

test "noise of 1 mm and spikes move a dent's depth by no more than that noise" {
  set_time_limit(120s)
  var rng = random.new(each(0..100) + each(0, 2500))
  var section = Section { ..draw_section(edit rng), spikes: rng.below(20) }
  depth = one_of(edit rng, [3.0, 5.0, 10.0])
  dent = section.draw_dent(edit rng, depth)

  // Two spikes in one patch can take its mean over the tightest limit here, which is a dent too.
  if depth == 3.0 { section.spikes = min(section.spikes, 1) }

  inspection = section.check(section.scan(edit rng, [dent], noise: 1.0), 0.8 * depth - 1.0)
  expect 0.8 * depth - 1.0 <= only_depth(inspection) * dent.depth.sign() <= 1.1 * depth + 1.0
}

test "tilt, ovalness, noise and a lone point are no dents, even to a tight limit" {
  set_time_limit(120s)
  var rng = random.new(each(0..100))

  // Each limit is a little over what the noise and the spike can do to a patch's mean.
  (noise, spikes, max_dent) =
    one_of(edit rng, [(0.0, 0, 0.2), (1.0, 0, 0.6), (0.0, 1, 1.2), (1.0, 1, 1.5)])
  section = Section { ..draw_section(edit rng), spikes }
  inspection = section.check(section.scan(edit rng, [], noise), max_dent)
  expect work_list(inspection) == "" and inspection.judgment.verdict == :passed
}

test "a long dent that's barely over the limit is still one place" {
  set_time_limit(120s)
  var rng = random.new(each(0..30) + each(0, 70))
  section = draw_section(edit rng)
  dent = Dent { ..section.draw_dent(edit rng, 5.0), length: 10_000.0 }
  points = section.scan(edit rng, [dent], noise: 1.0)

  depth = only_depth(section.check(points, 3.0))
  for margin in [0.1, 0.3] {
    expect only_depth(section.check(points, depth.abs() - margin)) == depth
  }
}

// Each patch gets from 9 to 100 points.
test "however sparse the scan, a 7 mm dent doesn't pass a limit of 4 mm without a warning" {
  set_time_limit(120s)
  var rng = random.new(each(0..100))
  var section = draw_section(edit rng)
  section.setup.rows = rng.between(3, 10) * section.rings
  section.setup.columns = rng.between(3, 10) * section.sectors
  points = section.scan(edit rng, [section.draw_dent(edit rng, 7.0)], noise: 0.3)

  inspection = section.check(points, 4.0, one_of(edit rng, [1, 10, 49, 50]))
  if inspection.judgment.verdict is :passed {
    expect inspection.plan.limits.min_points < 50 and summary(inspection).contains("Warning")
  }
}

// Each patch would get 200 points. The shadow often lies across 0 degrees, at an end, on the edges
// of patches or their halves, or right beside the skipped sectors.
test "a good section passes, until a shadow as large as a patch falls anywhere on it" {
  set_time_limit(120s)
  var rng = random.new(each(0..60))
  var section = Section { ..draw_section(edit rng), door_sectors: rng.below(3) }
  section.setup.rows *= 2
  (rings, sectors, door) = (F64(section.rings), F64(section.sectors), F64(section.door_sectors))
  up = within(edit rng, 0.0, rings - 1.0)
  around = within(edit rng, door, if door > 0.0 { sectors - 1.0 } else { sectors })
  low = one_of(edit rng, [up, up, (2.0 * up).round() / 2.0, 0.0, rings - 1.0])
  across_0 = if door > 0.0 { sectors - 1.0 } else { -rng.float() }
  from = one_of(edit rng, [around, around, (2.0 * around).round() / 2.0, door, across_0])

  whole = section.check(section.scan(edit rng, [], noise: 0.3), 4.0, one_of(edit rng, [49, 50]))
  expect whole.judgment.verdict == :passed and not summary(whole).contains("Warning")

  shadowed = section.setup.points((height, degrees) => {
    aside = (degrees * sectors / 360.0 - from).floor_mod(sectors)
    if low <= height / ring_height <= low + 1.0 and aside <= 1.0 { none } else { 0.0 }
  })

  expect section.check(shadowed, 4.0, 50).judgment.verdict == :incomplete
  expect summary(section.check(shadowed, 4.0, 49)).contains("Warning")
}

// The other sections have both diameters 100 mm or more from the drawing's, and often just 100.
// Half of them carry on its taper, as the next ones in a tower do.
fn draw_neighbor(edit rng: Rng, own: Setup, side: F64) -> Setup {
  Cone { bottom_diameter, top_diameter, length } = own.cone
  changes = List.filled_by(2, _ => {
    size = max(within(edit rng, -200.0, 400.0), 100.0)
    one_of(edit rng, [size, -size])
  })

  // Like the drawing, it's wider at the bottom.
  is_flipped = top_diameter + changes[1] > bottom_diameter + changes[0]
  top_change = if rng.chance(0.5) or is_flipped { changes[0] } else { changes[1] }
  other_length = length * within(edit rng, 0.5, 2.0)
  cone = Cone {
    bottom_diameter: bottom_diameter + changes[0],
    top_diameter: top_diameter + top_change,
    length: one_of(edit rng, [F64(length), other_length]),
  }

  away = side * (bottom_diameter + within(edit rng, 600.0, 3000.0))
  Setup { ..own, cone, bottom: own.place(vec3(away, 0.0, 0.0)), seed: rng.below(1_000_000) }
}

// There are one or two neighbors, which may be seen from one side only, and perhaps a hall.
fn is_checked_among_neighbors(seed: Int, is_found: Bool) -> Bool {
  var rng = random.new(seed)
  var own = Setup {
    cone: one_of(edit rng, [
      Cone { bottom_diameter: 4300.0, top_diameter: 4200.0, length: 3000.0 },
      Cone { bottom_diameter: 4300.0, top_diameter: 3900.0, length: 24_000.0 },
      Cone { bottom_diameter: 7000.0, top_diameter: 6950.0, length: 1000.0 },
      Cone { bottom_diameter: 1500.0, top_diameter: 1440.0, length: 1000.0 },
    ]),
    tilt_degrees: within(edit rng, 0.0, if is_found { 180.0 } else { 1.0 }),
    toward_degrees: within(edit rng, 0.0, 360.0),
    rows: 50,
    columns: 72,
    noise_bound: 1.0,
    seed,
  }

  // It takes more points to measure the ends of the long one.
  if is_found and own.cone.length > 3000.0 { own.columns *= 4 }

  oval = within(edit rng, 0.0, 6.0)
  var points = own.points((_, degrees) => oval * cos(2.0 * degrees))
  most_rows = if is_found { 49 } else { 150 }
  (count, hall_rows) = (rng.between(1, 2), most_rows * rng.below(2) / 3)
  for side in [1.0, -1.0][..count] {
    neighbor = Setup { ..draw_neighbor(edit rng, own, side), rows: (most_rows - hall_rows) / count }
    parts = rng.between(1, 2)
    points.append(Setup { ..neighbor, columns: own.columns * parts }.points((_, degrees) => {
      if degrees < 360.0 / F64(parts) { cos(3.0 * degrees) } else { none }
    }))
  }

  hall = own.hall(own.columns * hall_rows)
  points.append(hall.map(point => own.place(point - own.bottom)))
  if rng.chance(0.5) { rng.shuffle(edit points) }
  grid = Grid.new(own.cone.length, own.cone.length / 4.0, 12)
  limits = Limits { max_dent: 4.0, max_ovalness: 25.0, min_points: 50 }
  position: Position = if is_found { :unknown(none) } else { :standing(0.0) }
  plan = plan_of(own.cone, grid, limits, position)

  inspection = inspect(blocks(points), plan) else return false
  inspection.judgment.verdict is :passed
}

test "a section is checked in place of its neighbors, with a quarter of the points or over half" {
  set_time_limit(120s)
  expect is_checked_among_neighbors(each(0..50), is_found: each(false, true))
}

// Counts, names, comments and pipes all move the cuts between a scan's blocks. Over 100,000 points
// of floor are sampled, and a strip of 100 is about the least that such a sample can show.
test "all that's measured is the same to the last bit, however a scan is cut into blocks" {
  set_time_limit(120s)
  var rng = random.new(each(0..4))
  (position, floor_size) = each((Position.standing(0.0), 0), (:unknown(none), 110_000))
  cone = Cone { bottom_diameter: 2000.0, top_diameter: 1950.0, length: 1000.0 }
  var points = List.filled_by(50_000 + floor_size, i => {
    (height, degrees, deviation) = match i {
      0..=99 => (20.0 * rng.float(), 360.0 * rng.float(), 0.0)
      100..=49_999 => (within(edit rng, 200.0, 1000.0), 360.0 * rng.float(), rng.normal())
      else => (-170.0, 360.0 * rng.float(), within(edit rng, -90.0, 90.0))
    }

    radius = cone.radius_at(height) + deviation
    vec3(radius * cos(degrees), radius * sin(degrees), height)
  })

  rng.shuffle(edit points)
  grid = Grid.new(cone.length, ring_height, 12)
  limits = Limits { max_dent: 0.5, max_ovalness: 25.0, min_points: 10 }
  plan = plan_of(cone, grid, limits, position)

  first = inspect(blocks(points), plan) else panic("there's a cone")
  recut = points.chunks(rng.between(100, 3000)).map(run => Block.of(run))
  second = inspect([Block.of([])] + recut, plan) else panic("there's a cone")
  expect second.centered.survey.patches == first.centered.survey.patches
  expect second.centered.line == first.centered.line and second.ends == first.ends
  expect second.centered.shapes == first.centered.shapes and second.judgment == first.judgment
}

const plain = Section {
  setup: Setup {
    cone: Cone { bottom_diameter: 2000.0, top_diameter: 2000.0, length: 500.0 },
    rows: 20,
    columns: 240,
  },
  rings: 2,
  sectors: 24,
  oval_at_ends: (0.0, 0.0),
  long_axis: 0.0,
  size_at_top: 0.0,
}

// It lies where four patches meet.
const small = Dent { depth: 3.0, height: 250.0, degrees: 90.0, length: 500.0, span_degrees: 30.0 }

test "a dent that fails doesn't pass once a shadow all around hides it" {
  set_time_limit(120s)
  cone = Cone { bottom_diameter: 4300.0, top_diameter: 4300.0, length: 500.0 }
  section = Section { ..plain, setup: Setup { cone, rows: 100, columns: 2160 }, sectors: 72 }
  dent = Dent { ..small, depth: 10.0, span_degrees: 13.3 }
  points = section.setup.points((height, degrees) => dent.deviation(height, degrees))
  expect section.check(points, 4.0, 50).judgment.verdict == :failed

  // Each patch keeps 180 of its 1,500 points.
  shadowed = points.filter(point => not (30.0 < point.z < 470.0))
  expect section.check(shadowed, 4.0, 50).judgment.verdict == :incomplete
}

test "spikes that cancel a dent in its patches' means don't hide it" {
  var points = plain.setup.points((height, degrees) => small.deviation(height, degrees))
  for x in [-9.0, 9.0] {
    for z in [240.0, 260.0] { points.push(plain.setup.place(vec3(x, 1070.0, z))) }
  }

  expect 2.4 <= only_depth(Section { ..plain, spikes: 1 }.check(points, 2.39)) <= 3.3
}

test "several wide dents in a ring are each found" {
  count = each(2..=4)
  dents =
    List.filled_by(count, i => Dent { ..small, degrees: F64(360 * i / count), span_degrees: 45.0 })
  points =
    plain.setup.points((height, degrees) => dents.sum(dent => dent.deviation(height, degrees)))
  report = work_list(plain.check(points, 2.39))
  expect report.count("  dent") == count and report.trim().lines().size == count + 1
}

test "a sharp edge doesn't make a dent read deeper" {
  points = plain.setup.points((height, degrees) => {
    if 70.0 < height < 420.0 and 83.0 < degrees < 112.0 { -5.0 } else { 0.0 }
  })

  expect only_depth(plain.check(points, 1.0)).is_near(5.0, 0.1)
}

test "a narrow dent, or one in a sparse scan, reads at least as deep as its patch's mean" {
  (rows, size) = each((10, 0.5), (10, 1.0), (4, 1.0), (4, 2.0))
  dent = Dent {
    depth: 30.0,
    height: 125.0,
    degrees: 7.5,
    length: 250.0 * size,
    span_degrees: 15.0 * size,
  }

  setup = Setup { ..plain.setup, rows: 2 * rows, columns: 24 * rows }
  inspection = plain.check(setup.points((height, degrees) => dent.deviation(height, degrees)), 1.0)
  mean = inspection.centered.survey.patches[0].mean() else panic("it was scanned")
  expect only_depth(inspection) >= -mean.deviation - 0.05
}

test "a small scan with a door, clutter and an allowed spike passes" {
  section = Section { ..plain, sectors: 12, door_sectors: 1, spikes: 1 }
  setup = Setup { ..plain.setup, rows: 6, columns: 48 }
  points = setup.points((_, _) => 0.0) + setup.clutter(20) + [setup.place(vec3(0.0, 1060.0, 100.0))]
  inspection = section.check(points, 10.0)
  expect inspection.judgment.verdict == :passed
  expect inspection.centered.survey.out_of_tolerance() == 1
}
