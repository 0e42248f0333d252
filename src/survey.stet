// Measures a whole scan against one center line, and counts each point in its patch or as excluded.
import parallel
import ./gauge { Gauge, Reading }
import ./grid { Grid }
import ./points { Block, point_count }

// A point is acceptable within `tolerance` of the cone. Beyond `stray`, it's taken for something
// other than the wall, such as the floor or a support.
pub data Bands { tolerance: F64, stray: F64 }

type Fate = acceptable(Size) | out_of_tolerance(Size) | stray | beyond_ends | skipped

inline fn fate_of(reading: Reading, grid: Grid, bands: Bands) -> Fate {
  distance = F64(reading.deviation.abs())
  if not (distance <= bands.stray) { return :stray }  // This includes NaN.
  patch = grid.patch_at(reading.height, reading.direction) else return :beyond_ends
  if not grid.is_required[patch] { return :skipped }
  if distance <= bands.tolerance { :acceptable(patch) } else { :out_of_tolerance(patch) }
}

// The points of one patch, and the sum and the extremes of their deviations.
pub data Tally {
  acceptable: Size = 0,
  out_of_tolerance: Size = 0,
  sum: F64 = 0.0,
  lowest: F32 = F32.infinity(),
  highest: F32 = -F32.infinity(),
}

pub fn Tally.points(self) -> Int { @acceptable + @out_of_tolerance }

pub fn Tally.mean(self) -> F64? {
  if @points() == 0 { none } else { @sum / F64(@points()) }
}

// The deviation that's furthest from the cone, on either side.
pub fn Tally.worst(self) -> F64 {
  F64(if @highest >= -@lowest { @highest } else { @lowest })
}

inline fn Tally.note(edit self, deviation: F32) {
  @sum += F64(deviation)
  @lowest = if deviation < @lowest { deviation } else { @lowest }
  @highest = if deviation > @highest { deviation } else { @highest }
}

fn Tally.plus(self, other: Tally) -> Tally {
  Tally {
    acceptable: @acceptable + other.acceptable,
    out_of_tolerance: @out_of_tolerance + other.out_of_tolerance,
    sum: @sum + other.sum,
    lowest: min(@lowest, other.lowest),
    highest: max(@highest, other.highest),
  }
}

pub data Survey { patches: List<Tally>, strays: Size = 0, beyond_ends: Size = 0, skipped: Size = 0 }

pub fn Survey.acceptable(self) -> Int { @patches.sum(tally => tally.acceptable) }
pub fn Survey.out_of_tolerance(self) -> Int { @patches.sum(tally => tally.out_of_tolerance) }
pub fn Survey.excluded(self) -> Int { @strays + @beyond_ends + @skipped }

spec fn Survey.counted(self) -> Int {
  @patches.sum(tally => tally.acceptable)
    + @patches.sum(tally => tally.out_of_tolerance)
    + @strays
    + @beyond_ends
    + @skipped
}

// This is fixed, so that the sums of floats are the same on any number of cores.
const part_count = 8

pub fn survey_scan(scan: [Block], gauge: Gauge, grid: Grid, bands: Bands) -> Survey {
  // No point is lost or counted twice.
  claim result.acceptable() + result.out_of_tolerance() + result.excluded() == point_count(scan)
  claim result.patches.size == grid.size()

  parts = parallel.filled_by(part_count, part => {
    blocks = scan[scan.size * part / part_count..scan.size * (part + 1) / part_count]
    survey_blocks(blocks, gauge, grid, bands)
  })

  var whole = Survey { patches: List.filled(grid.size(), Tally {}) }
  for part in parts { whole.merge(part) }
  whole
}

fn survey_blocks(blocks: [Block], gauge: Gauge, grid: Grid, bands: Bands) -> Survey {
  claim result.counted() == blocks.sum(block => block.size())
  claim result.patches.size == grid.size()

  var survey = Survey { patches: List.filled(grid.size(), Tally {}) }
  for block in blocks {
    readings = gauge.measure(block)
    for index in 0..readings.size() { survey.count(readings.at(index), grid, bands) }
  }

  survey
}

inline fn Survey.count(edit self, reading: Reading, grid: Grid, bands: Bands) {
  require @patches.size == grid.size()
  claim @counted() == (old self).counted() + 1

  match fate_of(reading, grid, bands) {
    :acceptable(patch) => {
      @patches[patch].acceptable += 1
      @patches[patch].note(reading.deviation)
    }
    :out_of_tolerance(patch) => {
      @patches[patch].out_of_tolerance += 1
      @patches[patch].note(reading.deviation)
    }
    :stray => @strays += 1
    :beyond_ends => @beyond_ends += 1
    :skipped => @skipped += 1
  }
}

fn Survey.merge(edit self, other: Survey) {
  require other.patches.size == @patches.size
  claim @counted() == (old self).counted() + other.counted()

  for patch, tally in other.patches { @patches[patch] = @patches[patch].plus(tally) }
  @strays += other.strays
  @beyond_ends += other.beyond_ends
  @skipped += other.skipped
}
