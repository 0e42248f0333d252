// Measures a whole scan against one center line, and counts each point in its patch or as excluded.
import parallel
import ./gauge { Gauge, Reading, Readings }
import ./grid { Grid }
import ./points { Block, point_count }

// A point is acceptable within `tolerance` of the cone. Beyond `stray`, it's taken for something
// other than the wall, such as the floor or a support.
pub data Bands { tolerance: F64, stray: F64 }

type Fate =
  | acceptable(Size)
  | out_of_tolerance(Size)
  | stray
  | overhang     // past an end, and just where the cone would go on
  | beyond_ends  // any other point that's past an end, or in its margin
  | skipped

inline fn fate_of(reading: Reading, grid: Grid, bands: Bands) -> Fate {
  distance = F64(reading.deviation.abs())
  if not (distance <= bands.stray) { return :stray }  // This includes NaN.
  patch = grid.patch_at(reading.height, reading.direction) else {
    is_overhang = distance <= bands.tolerance and grid.is_past_an_end(reading.height)
    return if is_overhang { :overhang } else { :beyond_ends }
  }

  if not grid.is_required[patch] { return :skipped }
  if distance <= bands.tolerance { :acceptable(patch) } else { :out_of_tolerance(patch) }
}

pub inline fn is_in_a_patch(reading: Reading, grid: Grid, bands: Bands) -> Bool {
  fate_of(reading, grid, bands) is :acceptable(_) | :out_of_tolerance(_)
}

// The points of one patch, the sums of their readings, and the extremes of their deviations.
pub data Tally {
  acceptable: Size = 0,
  out_of_tolerance: Size = 0,
  deviation_sum: F64 = 0.0,
  direction_sum: F64 = 0.0,
  lowest: F32 = F32.infinity(),
  highest: F32 = -F32.infinity(),
}

pub fn Tally.points(self) -> Int { @acceptable + @out_of_tolerance }

// The direction is in turns. It's off the patch's middle if the points are unevenly spread.
pub data Mean { deviation: F64, direction: F64 }

pub fn Tally.mean(self) -> Mean? {
  if @points() == 0 { return none }
  Mean { deviation: @deviation_sum / F64(@points()), direction: @direction_sum / F64(@points()) }
}

// The deviation that's furthest from the cone, on either side.
pub fn Tally.worst(self) -> F64 {
  F64(if @highest >= -@lowest { @highest } else { @lowest })
}

inline fn Tally.note(edit self, reading: Reading) {
  deviation = reading.deviation
  @deviation_sum += F64(deviation)
  @direction_sum += F64(reading.direction)
  @lowest = if deviation < @lowest { deviation } else { @lowest }
  @highest = if deviation > @highest { deviation } else { @highest }
}

fn Tally.plus(self, other: Tally) -> Tally {
  Tally {
    acceptable: @acceptable + other.acceptable,
    out_of_tolerance: @out_of_tolerance + other.out_of_tolerance,
    deviation_sum: @deviation_sum + other.deviation_sum,
    direction_sum: @direction_sum + other.direction_sum,
    lowest: min(@lowest, other.lowest),
    highest: max(@highest, other.highest),
  }
}

pub data Survey {
  patches: List<Tally>,
  strays: Size = 0,
  overhang: Size = 0,
  beyond_ends: Size = 0,
  skipped: Size = 0,
}

pub fn Survey.acceptable(self) -> Int { @patches.sum(tally => tally.acceptable) }
pub fn Survey.out_of_tolerance(self) -> Int { @patches.sum(tally => tally.out_of_tolerance) }
pub fn Survey.excluded(self) -> Int { @strays + @overhang + @beyond_ends + @skipped }

pub spec fn Survey.counted(self) -> Int {
  @patches.sum(tally => tally.acceptable)
    + @patches.sum(tally => tally.out_of_tolerance)
    + @strays
    + @overhang
    + @beyond_ends
    + @skipped
}

// The three figures in the report cover all that's counted.
pub proof fn figures_add_up(survey: Survey) {
  claim survey.acceptable() + survey.out_of_tolerance() + survey.excluded() == survey.counted()
}

// One of the numbers that a verdict rests on: all of a patch's points, or those out of tolerance.
pub data Counter { patch: Int, only_out: Bool }

spec fn Counter.takes(self, reading: Reading, grid: Grid, bands: Bands) -> Bool {
  distance = F64(reading.deviation.abs())
  grid.patch_at(reading.height, reading.direction) is some(patch)
    and patch == @patch
    and grid.is_required[patch]
    and distance <= bands.stray
    and not (@only_out and distance <= bands.tolerance)
}

// What a counter should come to for the readings before `end`.
spec fn Counter.of_readings(self, readings: Readings, end: Int, grid: Grid, bands: Bands) -> Int {
  range_list(0, end).count(i => 0 <= i < readings.size() and @takes(readings.at(i), grid, bands))
}

pub spec fn Counter.of_scan(self, scan: [Block], gauge: Gauge, grid: Grid, bands: Bands) -> Int {
  scan.sum(block => @of_readings(gauge.measure(block), block.size(), grid, bands))
}

spec fn Survey.value(self, counter: Counter) -> Int {
  tally = @patches.get(counter.patch) else return 0
  tally.out_of_tolerance + if counter.only_out { 0 } else { tally.acceptable }
}

// Whether each point is counted exactly once, and each patch has just the points that lie in it.
pub spec fn Survey.is_of(self, scan: [Block], gauge: Gauge, grid: Grid, bands: Bands) -> Bool {
  @patches.size == grid.size()
    and @counted() == scan.sum(block => block.size())
    and every counter: Counter { @value(counter) == counter.of_scan(scan, gauge, grid, bands) }
}

// This is fixed, so that the sums of floats are the same on any number of cores.
const part_count = 8

fn part_start(scan: [Block], part: Int) -> Int { scan.size * part / part_count }

pub fn survey_scan(scan: [Block], gauge: Gauge, grid: Grid, bands: Bands) -> Survey {
  claim result.is_of(scan, gauge, grid, bands)

  parts = parallel.filled_by(part_count, part => {
    survey_blocks(scan[part_start(scan, part)..part_start(scan, part + 1)], gauge, grid, bands)
  })

  var whole = Survey { patches: List.filled(grid.size(), Tally {}) }
  for part, survey in parts {
    invariant whole.is_of(scan[..part_start(scan, part)], gauge, grid, bands)

    whole.merge(survey)
  }

  whole
}

fn survey_blocks(blocks: [Block], gauge: Gauge, grid: Grid, bands: Bands) -> Survey {
  claim result.is_of(blocks, gauge, grid, bands)

  var survey = Survey { patches: List.filled(grid.size(), Tally {}) }
  for done, block in blocks {
    invariant survey.is_of(blocks[..done], gauge, grid, bands)

    survey.count_all(gauge.measure(block), grid, bands)
  }

  survey
}

fn Survey.count_all(edit self, readings: Readings, grid: Grid, bands: Bands) {
  require @patches.size == grid.size()
  claim @patches.size == grid.size()
  claim @counted() == (old self).counted() + readings.size()
  claim every counter: Counter {
    @value(counter)
      == (old self).value(counter) + counter.of_readings(readings, readings.size(), grid, bands)
  }

  for index in 0..readings.size() {
    invariant @patches.size == grid.size()

    @count(readings.at(index), grid, bands)
  }
}

inline fn Survey.count(edit self, reading: Reading, grid: Grid, bands: Bands) {
  require @patches.size == grid.size()
  claim @counted() == (old self).counted() + 1
  claim every counter: Counter {
    @value(counter) == (old self).value(counter) + Int(counter.takes(reading, grid, bands))
  }

  match fate_of(reading, grid, bands) {
    :acceptable(patch) => {
      @patches[patch].acceptable += 1
      @patches[patch].note(reading)
    }
    :out_of_tolerance(patch) => {
      @patches[patch].out_of_tolerance += 1
      @patches[patch].note(reading)
    }
    :stray => @strays += 1
    :overhang => @overhang += 1
    :beyond_ends => @beyond_ends += 1
    :skipped => @skipped += 1
  }
}

fn Survey.merge(edit self, other: Survey) {
  require other.patches.size == @patches.size
  claim @counted() == (old self).counted() + other.counted()
  claim @patches.size == other.patches.size
  claim every counter: Counter {
    @value(counter) == (old self).value(counter) + other.value(counter)
  }

  for patch, tally in other.patches { @patches[patch] = @patches[patch].plus(tally) }
  @strays += other.strays
  @overhang += other.overhang
  @beyond_ends += other.beyond_ends
  @skipped += other.skipped
}
