// Follows the wall from its middle toward an end, across bands of shadow and not onto clutter.
//
// A floor crosses the cone too, but it has as many points beside the cone as on it. So the points
// are taken in order of height, in stretches, and a stretch is wall if it's mostly on the wall's
// surface in many directions.
import ./gauge { Reading }
import ./medians { median }

// Of the points within `beside` millimeters of a pose's cone, those within `on_surface` of it or of
// the wall so far count for wall, and the others against it.
pub const beside: F32 = 100.0
const on_surface: F32 = 12.0
const most_drift: F32 = 30.0

const wedges = 24

fn wedge_of(reading: Reading) -> Size {
  (reading.direction * F32(wedges)).to_int_clamped(0, wedges - 1)
}

pub type Trail {
  pub readonly reach: F32,  // The wall goes at least this high.
  levels: [F32; wedges],    // its deviation there, in each wedge
  wedges_needed: Size,
  longest_stretch: F32,  // Points that are spread more thinly than this allows are no wall.
}

// The readings are in order of height, and each stands for `thinning` of the scan's. Returns none
// if there is no wall by the middle half of those on the cone.
pub fn Trail.start(readings: [Reading], thinning: F32) -> Trail? {
  on_cone = readings.filter(reading => reading.deviation.abs() <= on_surface)
  (low, high) = (try on_cone.get(on_cone.size / 4), try on_cone.get(on_cone.size * 3 / 4))
  middle = readings.filter(reading => low.height <= reading.height <= high.height)
  var levels = [F32(0); wedges], with_wall = 0
  for wedge, own in middle.group_by(reading => wedge_of(reading)) {
    level = F32(median(own.map(reading => F64(reading.deviation))))
    near = own.count(reading => (reading.deviation - level).abs() <= on_surface)
    if 2 * near > own.size + 1 { (levels[wedge], with_wall) = (level, with_wall + 1) }
  }

  if with_wall < 4 { return none }

  // A stretch of wall takes about 35 points.
  spacing = (high.height - low.height) / (F32(middle.size) * thinning)
  Trail {
    reach: middle[middle.size / 2].height,
    levels,
    wedges_needed: max((2 * with_wall).ceil_div(5), 4),
    longest_stretch: max(125.0, 8.0 * 35.0 * spacing),
  }
}

// Takes readings as `start` does, and goes on through those that are above the trail.
pub fn Trail.follow(edit self, readings: [Reading], thinning: F32) {
  var stretch = Stretch { levels: @levels }
  for index in readings.partition_point(reading => reading.height < @reach)..readings.size {
    reading = readings[index]
    if readings.get(index + 1) == reading { continue }  // A repeated point says nothing new.
    if stretch.lead <= 0 or reading.height - stretch.start > @longest_stretch * thinning {
      stretch = Stretch { start: reading.height, levels: @levels }
    }

    // A wall that isn't quite straight drifts off while it's out of sight.
    width = min(on_surface + (stretch.start - @reach) / 100.0, most_drift)
    stretch.add(reading, @has_on_surface(reading, width))
    if stretch.leads.count(lead => lead >= 2) >= @wedges_needed {
      // Only its start is surely wall, since its last few points could be the first of a floor.
      (@reach, @levels) = (stretch.start, stretch.levels)
      stretch = Stretch { levels: @levels }
    }
  }
}

pub fn Trail.has_on_surface(self, reading: Reading, width: F32 = on_surface) -> Bool {
  reading.deviation.abs() <= on_surface
    or (reading.deviation - @levels[wedge_of(reading)]).abs() <= width
}

// A lead is how many more points are on the surface than beside it.
data Stretch {
  start: F32 = 0.0,
  levels: [F32; wedges],
  lead: Int = 0,
  leads: [Int; wedges] = [0; wedges],
}

fn Stretch.add(edit self, reading: Reading, is_on: Bool) {
  wedge = wedge_of(reading)
  if is_on { @levels[wedge] += (reading.deviation - @levels[wedge]) / 4.0 }
  @lead += if is_on { 1 } else { -1 }
  @leads[wedge] += if is_on { 1 } else { -1 }
}
