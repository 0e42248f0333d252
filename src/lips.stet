// Finds where the wall stops in one sector, and how closely it was scanned there.
import ./gauge { Reading }
import ./medians { median, noise_of }
import ./trail { Trail }

// All of these are in millimeters of height.
pub const step_zone: F32 = 250.0
const lip_height: F32 = 50.0

// Clutter is 150 mm past an end or more. This is less, since an end may slope within a sector.
pub const widest_gap: F32 = 100.0

// Points that span less than this are one scanned line, whose gaps are only its noise.
const one_line: F32 = 10.0

pub data Lip {
  readings: List<Reading>,  // the last of the wall
  level: F64,               // its deviation, which a flange or a plate has no say in
  past_the_end: Size,       // about how many of them noise has put past the end
  spacing: Spacing?,        // none if the last of the wall has just one point or line
  face: Face? = none,
}

// What may be the plate's end face: a sample of the readings beside the wall's surface, the last
// few that are on it, and the wall's noise.
pub data Face { beside: List<Reading>, last: List<Reading>, noise: F64 }

// `step` is the widest gap. `shortfall` is how far short of the end the last point is likely to be.
pub data Spacing { step: F64, shortfall: F64 }

// The readings are in order of height. Returns none if the sector has no wall.
pub fn Lip.of(readings: [Reading], trail: Trail, stray: F64) -> Lip? {
  // The trail has crossed any band of shadow, though it may have been a little lower elsewhere.
  known = readings.partition_point(reading => reading.height <= trail.reach + lip_height)
  near = readings.partition_point(reading => reading.height < trail.reach - lip_height)
  surface = try (Surface.of(readings[near..known], trail) else Surface.of(readings[..known], trail))
  var last = try readings[..known].find_last_where(reading => surface.has(reading))
  for index in known..readings.size {
    if readings[index].height - readings[last].height >= widest_gap { break }
    if surface.has(readings[index]) { last = index }
  }

  // Points off the surface are wall too if they follow on as closely as it does, as in a flare.
  // But where there's clutter alongside the wall, they're more of that.
  sure = zone_of(readings[..last + 1])
  if 20 * sure.count(reading => not trail.has_on_surface(reading)) < sure.size {
    close = min(2.0 * (spacing_of(sure)?.step else 0.0), F64(widest_gap))
    for index in last + 1..readings.size {
      if F64(readings[index].height - readings[last].height) > close { break }
      if (F64(readings[index].deviation) - surface.level).abs() <= stray { last = index }
    }
  }

  zone = zone_of(readings[..last + 1])
  lip = zone_of(zone, lip_height)
  Lip {
    readings: lip,
    level: surface.level,
    past_the_end: surface.past_the_end(zone).round().to_int_clamped(0, lip.size - 1),
    spacing: spacing_of(zone),
    face: Face.of(readings, readings[last].height, trail, surface),
  }
}

// A rim's own unevenness is within this many millimeters of the wall behind it.
const least_beside = 5.0

const most_on_a_face = 500

fn Face.of(readings: [Reading], end: F32, trail: Trail, at_end: Surface) -> Face? {
  // A densely scanned face would be taken for the surface itself, so that's judged further back.
  wall = Surface.of(between(readings, end - 3.0 * lip_height, end - lip_height), trail) else at_end
  surface = Surface { ..wall, width: max(wall.width, least_beside) }
  beside = between(readings, end - lip_height, end + lip_height).filter(one => not surface.has(one))
  if beside.is_empty() { return none }
  on_surface = between(readings, end - lip_height, end).filter(one => surface.has(one))
  Face {
    beside: beside.chunks(beside.size.ceil_div(most_on_a_face)).map(run => run[run.size / 2]),
    last: on_surface.last_items(32),
    noise: wall.noise,
  }
}

fn between(readings: [Reading], low: F32, high: F32) -> [Reading] {
  up_to = readings[..readings.partition_point(reading => reading.height <= high)]
  up_to[up_to.partition_point(reading => reading.height < low)..]
}

fn zone_of(wall: [Reading], height: F32 = step_zone) -> [Reading] {
  end = wall[wall.size - 1].height
  wall[wall.partition_point(reading => reading.height < end - height)..]
}

// An end is as likely to lie in a gap as that gap is wide, and then on average halfway across. The
// widest is left out of that, since it may be a shadow.
fn spacing_of(zone: [Reading]) -> Spacing? {
  span = F64(zone[zone.size - 1].height) - F64(zone[0].height)
  if span < F64(one_line) { return none }

  var step = 0.0, squares = 0.0
  for index in 1..zone.size {
    gap = F64(zone[index].height) - F64(zone[index - 1].height)
    if gap > step { step = gap }
    squares += gap * gap
  }

  shortfall = if span > step { (squares - step * step) / (span - step) / 2.0 } else { 0.0 }
  Spacing { step, shortfall }
}

// The deviations that a sector's wall has near its end.
data Surface { level: F64, width: F64, noise: F64 }

fn Surface.of(readings: [Reading], trail: Trail) -> Surface? {
  deviations = readings.chunks(readings.size / 500 + 1).filter_map(
    run => run.first_where(one => trail.has_on_surface(one)).map(one => F64(one.deviation))
  )
  if deviations.is_empty() { return none }

  // That's four standard deviations of noise.
  level = median(deviations)
  spread = median(deviations.map(one => (one - level).abs()))
  Surface { level, width: max(6.0 * spread, 1.0), noise: 1.5 * spread }
}

fn Surface.has(self, reading: Reading) -> Bool { (F64(reading.deviation) - @level).abs() <= @width }

// Noise carries as many points past an end as lie within 0.4 standard deviations of it. Taking the
// furthest for the end would make a section longer, the more densely it's scanned.
fn Surface.past_the_end(self, zone: [Reading]) -> F64 {
  line = zone.last_items(64).filter(reading => @has(reading)).sorted_by(one => one.direction)
  if line.size < 2 { return 0.0 }
  noise = noise_of(line.map(reading => F64(reading.deviation)))
  0.4 * noise * F64(zone.count(reading => @has(reading))) / F64(step_zone)
}
