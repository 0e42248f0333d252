// Finds both rims of a section whose pose is known.
//
// A sample shows roughly where the wall stops. One pass over the scan then keeps the points near
// the cone from a little before there on, which includes any wall that the sample missed.
import masks
import parallel
import random
import ./cone { Axes, CenterLine, Cone, Dimension }
import ./gauge { Gauge, Reading }
import ./grid { Grid }
import ./lips { Lip, step_zone }
import ./points { Block, point_count }
import ./pose { Pose }
import ./rims { Rim }
import ./rows { lanes, load_row }
import ./sampling { spread_sample }
import ./survey { Bands }
import ./trail { Trail, beside }

const sample_size = 16_384

// This leaves room for an end's tilt.
const zone_height: F32 = step_zone + 100.0

// The lower rim comes first. Returns none if there's no wall.
pub fn find_rims(scan: [Block], pose: Pose, grid: Grid, bands: Bands) -> (Rim, Rim)? {
  gauge = try gauge_on(pose)
  var rng = random.new(0)
  measured = gauge.measure(Block.of(spread_sample(scan, edit rng, sample_size)))
  thinning = F32(point_count(scan)) / F32(measured.size())
  sample = List
    .filled_by(measured.size(), index => measured.at(index))
    .filter(reading => reading.deviation.abs() <= beside)

  lower = try rough_trail(sample.map(reading => flipped(reading)), thinning)
  upper = try rough_trail(sample, thinning)
  (below, above) = (zone_height - lower.reach, upper.reach - zone_height)
  parts = parallel.map(scan.chunks(scan.size / 16 + 1).list(), blocks => {
    gather(blocks, gauge, grid, below, above)
  })

  down = Pose { ..pose, axes: Axes.around(-pose.axes.up, pose.axes.toward_0), slope: -pose.slope }
  low = try rim_of(parts.map(part => part.lower[..]), lower, down, bands)
  high = try rim_of(parts.map(part => part.upper[..]), upper, pose, bands)
  if (high.middle - low.middle).dot(pose.axes.up) > 0.0 { (low, high) } else { none }
}

// Any short piece of a pose's cone gives the same readings.
fn gauge_on(pose: Pose) -> Gauge? {
  piece = Cone {
    bottom_diameter: try Dimension.of(2.0 * pose.radius),
    top_diameter: try Dimension.of(2.0 * pose.radius_at(1.0)),
    length: 1.0,
  }

  line = CenterLine { bottom: pose.origin, ground: pose.axes, zero: :direction(pose.axes.toward_0) }
  Gauge.new(piece, line)
}

// The lower end is turned over, and then treated as an upper one.
inline fn flipped(reading: Reading) -> Reading {
  Reading { ..reading, height: -reading.height, direction: 1.0 - reading.direction }
}

fn by_height(take readings: List<Reading>) -> List<Reading> {
  readings.sort_by_int(reading => reading.height.ordered_bits())
  readings
}

fn rough_trail(sample: [Reading], thinning: F32) -> Trail? {
  readings = by_height(sample)
  var trail = try Trail.start(readings, thinning)
  trail.follow(readings, thinning)
  trail
}

// A reading that's within `beside` of the cone, in two thirds of the memory. A scanner that stands
// by an end can put a tenth of its points there.
data Kept { height: F32, direction: u16, deviation: i16 }

const steps_in_a_turn: F32 = 65_535.0
const steps_in_a_millimeter: F32 = 32_000.0 / beside

inline fn Kept.of(reading: Reading) -> Kept {
  Kept {
    height: reading.height,
    direction: u16((reading.direction * steps_in_a_turn).round().to_int_clamped(0, 65_535)),
    deviation: i16(
      (reading.deviation * steps_in_a_millimeter).round().to_int_clamped(-32_000, 32_000)
    ),
  }
}

inline fn Kept.reading(self) -> Reading {
  Reading {
    height: @height,
    direction: F32(@direction) / steps_in_a_turn,
    deviation: F32(@deviation) / steps_in_a_millimeter,
  }
}

// A list of readings for each sector.
type Zone = List<List<Kept>>

data Gathered { lower: Zone, upper: Zone }

simd fn gather(blocks: [Block], gauge: Gauge, grid: Grid, below: F32, above: F32) -> Gathered {
  var lower: Zone = List.filled(grid.sectors, []), upper: Zone = List.filled(grid.sectors, [])
  gauge.each_row(blocks, (readings, row) => {
    (heights, deviations) = (load_row(readings.heights, row), load_row(readings.deviations, row))
    var wanted = masks.bitmask_x16(k => {
      (deviations[k].abs() <= beside) & ((heights[k] <= below) | (heights[k] >= above))
    })

    while wanted != 0 {
      reading = readings.at(row * lanes + wanted.trailing_zeros())
      wanted &= wanted - 1
      if reading.height >= above {
        upper[grid.sector_at(reading.direction)].push(Kept.of(reading))
      }

      if reading.height <= below {
        lower[grid.sector_at(reading.direction)].push(Kept.of(flipped(reading)))
      }
    }
  })

  Gathered { lower, upper }
}

// The trail goes on through at most about this many points, since one core has to sort them.
const most_to_follow = 100_000

fn rim_of(parts: [[List<Kept>]], rough: Trail, pose: Pose, bands: Bands) -> Rim? {
  reach = rough.reach
  count = parts.sum(zone => zone.sum(sector => sector.count(reading => reading.height >= reach)))
  thinning = count / most_to_follow + 1
  further = parallel.filled_by(parts[0].size, sector => sample_of(parts, sector, reach, thinning))

  var trail = rough
  trail.follow(by_height(further.flatten()), F32(thinning))
  lips = parallel.filled_by(parts[0].size, sector => {
    readings = parts.flat_map(zone => zone[sector].map(kept => kept.reading()))
    Lip.of(by_height(readings), trail, bands.stray)
  })

  Rim.of(lips.filter_map(lip => lip), lips.size, pose, bands.tolerance)
}

// Takes one at random from each run of `thinning` of a sector's readings, from `reach` on. The runs
// go on from one part to the next, since where a part ends depends on the file's layout.
fn sample_of(parts: [[List<Kept>]], sector: Size, reach: F32, thinning: Int) -> List<Reading> {
  var sample = List<Reading>(), rng = random.stream(0, sector), passed = 0
  var next = rng.below(thinning)
  for zone in parts {
    for kept in zone[sector] {
      if kept.height < reach { continue }
      if passed == next {
        sample.push(kept.reading())
        next = sample.size * thinning + rng.below(thinning)
      }

      passed += 1
    }
  }

  sample
}
