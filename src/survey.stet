// Measures a whole scan against one center line, and counts each point in its patch or as excluded.
part proofs/survey

import masks
import parallel
import ./gauge { Gauge, Reading, Readings }
import ./grid { End, Grid, quarters }
import ./points { Block }
import ./rows { group_size, lanes, load_row, rows_for, rows_in_group, store_row }
import ./runs { add_runs, count_before, is_counted, no_patch, placed_before }
import ./too_long/overhang_zones { is_in_overhang_zone }
import ./zones { Reach, Zoning }

// A point is acceptable within `tolerance` of the cone. Beyond `stray`, it's taken for something
// other than the wall, such as the floor or a support.
pub data Bands { tolerance: F64, stray: F64 }

// The points of one patch, the sums of their readings, and the extremes of their deviations.
pub data Tally {
  acceptable: Size = 0,
  out_of_tolerance: Size = 0,
  deviation_sum: F64 = 0.0,
  direction_sum: F64 = 0.0,
  lowest: F32 = F32.infinity(),
  highest: F32 = -F32.infinity(),
}

pub fn Tally.points(self) -> Int { @acceptable + @out_of_tolerance }

// The direction is in turns. It's off the patch's middle if the points are unevenly spread.
pub data Mean { deviation: F64, direction: F64 }

pub fn Tally.mean(self) -> Mean? {
  if @points() == 0 { return none }
  Mean { deviation: @deviation_sum / F64(@points()), direction: @direction_sum / F64(@points()) }
}

// The deviation that's furthest from the cone, on either side.
pub fn Tally.worst(self) -> F64 {
  F64(if @highest >= -@lowest { @highest } else { @lowest })
}

pub inline fn Tally.plus(self, other: Tally) -> Tally {
  Tally {
    acceptable: @acceptable + other.acceptable,
    out_of_tolerance: @out_of_tolerance + other.out_of_tolerance,
    deviation_sum: @deviation_sum + other.deviation_sum,
    direction_sum: @direction_sum + other.direction_sum,
    lowest: if other.lowest < @lowest { other.lowest } else { @lowest },
    highest: if other.highest > @highest { other.highest } else { @highest },
  }
}

pub data Survey {
  patches: List<Tally>,
  is_seen: List<Bool> = [],  // whether each quarter of each patch has a point within `stray`
  strays: Size = 0,
  beyond_ends: Size = 0,
  skipped: Size = 0,
  // Of the points beyond the ends, these are within tolerance in each overhang zone.
  bottom_overhang: Size = 0,
  top_overhang: Size = 0,
  reaches: List<List<Reach>> = [],  // of each group in each block
}

pub fn Survey.acceptable(self) -> Int { @patches.sum(tally => tally.acceptable) }
pub fn Survey.out_of_tolerance(self) -> Int { @patches.sum(tally => tally.out_of_tolerance) }
pub fn Survey.excluded(self) -> Int { @strays + @beyond_ends + @skipped }

pub fn Survey.overhang(self, end: End) -> Size {
  if end is :bottom { @bottom_overhang } else { @top_overhang }
}

pub fn Survey.has_empty_quarter(self, grid: Grid, patch: Size) -> Bool {
  any quarter in 0..quarters {
    not @is_seen[patch * quarters + quarter] and not grid.excuses(patch, quarter)
  }
}

pub spec fn points_in(tallies: [Tally]) -> Int {
  tallies.sum(tally => tally.acceptable) + tallies.sum(tally => tally.out_of_tolerance)
}

pub spec fn Survey.counted(self) -> Int { points_in(@patches) + @strays + @beyond_ends + @skipped }

// The three figures in the report cover all that's counted.
pub proof fn figures_add_up(survey: Survey) {
  claim survey.acceptable() + survey.out_of_tolerance() + survey.excluded() == survey.counted()
}

// One of the numbers that a verdict rests on: all of a patch's points, or those out of tolerance.
pub data Counter { patch: Int, only_out: Bool }

spec fn Counter.takes(self, reading: Reading, grid: Grid, bands: Bands) -> Bool {
  distance = F64(reading.deviation.abs())
  grid.patch_at(reading.height, reading.direction) is some(patch)
    and patch == @patch
    and grid.is_required[patch]
    and distance <= bands.stray
    and not (@only_out and distance <= bands.tolerance)
}

spec fn Counter.of_block(self, block: Block, gauge: Gauge, grid: Grid, bands: Bands) -> Int {
  range_list(0, block.size()).count(i => @takes(gauge.reading(block, i), grid, bands))
}

// What a counter should come to.
pub spec fn Counter.of_scan(self, scan: [Block], gauge: Gauge, grid: Grid, bands: Bands) -> Int {
  scan.sum(block => @of_block(block, gauge, grid, bands))
}

// What the tallies have for a counter.
pub spec fn Counter.value(self, tallies: [Tally]) -> Int {
  tally = tallies.get(@patch) else return 0
  tally.out_of_tolerance + if @only_out { 0 } else { tally.acceptable }
}

// Whether each point is counted exactly once, and each patch has just the points that lie in it.
pub spec fn Survey.is_of(self, scan: [Block], gauge: Gauge, grid: Grid, bands: Bands) -> Bool {
  @patches.size == grid.size()
    and @counted() == scan.sum(block => block.size())
    and every counter: Counter {
      counter.value(@patches) == counter.of_scan(scan, gauge, grid, bands)
    }
}

// Quarters are numbered patch by patch.
spec fn is_in_quarter(reading: Reading, quarter: Int, grid: Grid, bands: Bands) -> Bool {
  F64(reading.deviation.abs()) <= bands.stray
    and grid.patch_at(reading.height, reading.direction) is some(patch)
    and patch * quarters + grid.quarter_at(reading.height, reading.direction) == quarter
}

pub spec fn has_point_in(
  scan: [Block],
  quarter: Int,
  gauge: Gauge,
  grid: Grid,
  bands: Bands,
) -> Bool {
  any block in scan {
    any i in 0..block.size() { is_in_quarter(gauge.reading(block, i), quarter, grid, bands) }
  }
}

// Whether just those quarters are seen that a point lies in.
pub spec fn Survey.has_quarters_of(
  self,
  scan: [Block],
  gauge: Gauge,
  grid: Grid,
  bands: Bands,
) -> Bool {
  @is_seen.size == grid.size() * quarters and every quarter, is_seen in @is_seen {
    is_seen == has_point_in(scan, quarter, gauge, grid, bands)
  }
}

// A patch's sums are exact, so they don't depend on this. Each part tallies every patch for itself,
// though, so a fixed count keeps the memory from growing with the number of cores.
const part_count = 8

fn part_start(scan: [Block], part: Int) -> Int { scan.size * part / part_count }

// A rough survey saves time by noting no reaches and no quarters.
pub fn survey_scan(
  scan: [Block],
  gauge: Gauge,
  grid: Grid,
  bands: Bands,
  is_rough: Bool = false,
) -> Survey {
  claim result.is_of(scan, gauge, grid, bands)
  claim is_rough or result.has_quarters_of(scan, gauge, grid, bands)

  parts = parallel.filled_by(part_count, part => {
    survey_blocks(
      scan[part_start(scan, part)..part_start(scan, part + 1)],
      gauge,
      grid,
      bands,
      is_rough,
    )
  })

  proof parts_add_up(parts, scan, gauge, grid, bands, part_count)
  var whole = merged(parts, grid.size())
  whole.exclude_skipped(grid)
  prove every counter: Counter {
    counter.value(whole.patches) == counter.of_scan(scan, gauge, grid, bands)
  } by {
    skipped_has_none(counter, scan, gauge, grid, bands)
  }

  whole
}

fn merged(take parts: List<Survey>, size: Size) -> Survey {
  proved require every part in parts { part.patches.size == size }
  claim result.patches.size == size, result.counted() == parts.sum(part => part.counted())
  claim every counter: Counter {
    counter.value(result.patches) == parts.sum(part => counter.value(part.patches))
  }

  claim result.is_seen.size == size * quarters and every quarter, is_seen in result.is_seen {
    is_seen == any part in parts { part.is_seen.get(quarter) == true }
  }

  var whole = Survey {
    patches: parallel.filled_by(size, patch => merged_tally(parts, patch)),
    is_seen: parallel.filled_by(size * quarters, i => parts.any(part => part.is_seen[i])),
    strays: parts.sum(part => part.strays),
    beyond_ends: parts.sum(part => part.beyond_ends),
    skipped: parts.sum(part => part.skipped),
    bottom_overhang: parts.sum(part => part.bottom_overhang),
    top_overhang: parts.sum(part => part.top_overhang),
  }

  proof patches_add_up(parts, whole.patches)
  for part in take parts { whole.reaches.append(take part.reaches) }
  whole
}

inline fn merged_tally(parts: [Survey], patch: Size) -> Tally {
  claim is_sum_at(result, parts, patch)

  var tally = Tally {}
  for part in parts { tally = tally.plus(part.patches[patch]) }

  tally
}

fn Survey.exclude_skipped(edit self, grid: Grid) {
  proved require @patches.size == grid.size()
  claim @patches.size == grid.size(), @counted() == (old self).counted()
  claim @is_seen == old @is_seen
  claim every counter: Counter {
    counter.value(@patches)
      == if counter.is_required(grid) { counter.value(old @patches) } else { 0 }
  }

  for patch, is_required in grid.is_required {
    if not is_required { @skipped += replace(edit @patches[patch], Tally {}).points() }
  }
}

// Tallies the skipped patches like the rest, to save asking about each point.
fn survey_blocks(
  blocks: [Block],
  gauge: Gauge,
  grid: Grid,
  bands: Bands,
  is_rough: Bool,
) -> Survey {
  claim result.has_all_of(blocks, gauge, grid, bands)
  claim is_rough or result.has_quarters_of(blocks, gauge, grid, bands)

  var survey = Survey { patches: List.filled(grid.size(), Tally {}) }
  var readings = Readings.new(), patches = List<u32>()

  // There's a spare quarter for the points that have no patch, which saves a branch.
  var is_seen = List.filled(grid.size() * quarters + 1, false)
  for index, block in blocks {
    invariant survey.has_all_of(blocks[..index], gauge, grid, bands)
    invariant is_rough or every quarter in 0..grid.size() * quarters {
      is_seen[quarter] == has_point_in(blocks[..index], quarter, gauge, grid, bands)
    }

    gauge.measure_run(block, 0, block.size(), edit readings)
    patches.grow_to(readings.heights.size, no_patch)
    groups = if is_rough { 0 } else { block.size().ceil_div(group_size) }
    var reaches = List.filled(groups, Reach {})
    next = blocks.get(index + 1) else block
    survey.place(readings, grid, bands, edit patches, edit reaches, next)
    if not is_rough { survey.reaches.push(reaches) }
    prove every counter: Counter {
      if counter.is_required(grid) {
        count_before(
          counter,
          patches,
          readings.deviations,
          bands.tolerance,
          readings.count.round_up(group_size),
        ) == counter.of_block(block, gauge, grid, bands)
      }
    } by {
      placed_as_measured(counter, patches, readings, block, gauge, grid, bands)
    }

    add_runs(edit survey.patches, readings, patches, bands.tolerance)
    if not is_rough { mark_quarters(edit is_seen, readings, patches, grid) }
  }

  is_seen.truncate(grid.size() * quarters)
  Survey { ..survey, is_seen }
}

simd fn mark_quarters(edit is_seen: [Bool], readings: Readings, patches: [u32], grid: Grid) {
  proved require is_seen.size == grid.size() * quarters + 1
  proved require every i in 0..readings.count.round_up(lanes) {
    i < patches.size and (patches[i] == no_patch or patches[i] < grid.size())
  }

  claim every quarter in 0..grid.size() * quarters {
    is_seen[quarter]
      == (old is_seen[quarter]
        or is_marked(quarter, readings, patches, grid, readings.count.round_up(lanes)))
  }

  spare = u32(grid.size() * quarters)
  for row in 0..rows_for(readings.count) {
    (heights, directions) = (load_row(readings.heights, row), load_row(readings.directions, row))
    placed = load_row(patches, row)
    var found = [spare; lanes]
    for k in 0..lanes {
      own = (placed[k] *% quarters) +% grid.quarter_at(heights[k], directions[k])
      found[k] = if placed[k] != no_patch { own } else { spare }
    }

    for k in 0..lanes {
      invariant every quarter in 0..grid.size() * quarters {
        is_seen[quarter]
          == (old is_seen[quarter] or is_marked(quarter, readings, patches, grid, row * lanes + k))
      }

      is_seen[found[k]] = true
    }
  }
}

// Finds each reading's patch, and counts those that have none. It fills in `reaches` unless that's
// empty, and loads the next block into the cache meanwhile.
simd fn Survey.place(
  edit self,
  readings: Readings,
  grid: Grid,
  bands: Bands,
  edit patches: [u32],
  edit reaches: [Reach],
  next: Block,
) {
  spec padded = readings.count.round_up(group_size)
  claim padded <= patches.size and are_placed(patches, readings, grid, bands, padded)

  // Each reading is either given a patch or excluded.
  claim identical(@patches, old @patches)
  claim @counted() + placed_before(patches, padded) == (old self).counted() + readings.count

  (tolerance, stray) = (bands.tolerance, bands.stray)
  (by_ring, by_sector) = (Zoning.new(grid.rings), Zoning.new(grid.sectors))
  var near = 0, outside = 0, below = 0, above = 0
  var up = [u32(0); lanes], around = [u32(0); lanes]
  for row in 0..readings.count.round_up(group_size) / lanes {
    invariant row * lanes <= patches.size
      and are_placed(patches, readings, grid, bands, row * lanes)
    invariant near == outside + placed_before(patches, row * lanes)

    (heights, directions) = (load_row(readings.heights, row), load_row(readings.directions, row))
    deviations = load_row(readings.deviations, row)
    var found = [no_patch; lanes], rings = [u32(0); lanes], sectors = [u32(0); lanes]
    for k in 0..lanes {
      invariant every j in 0..k {
        is_place_of(found[j], heights[j], directions[j], deviations[j], grid, bands)
      }

      (rings[k], sectors[k]) = (grid.ring_at(heights[k]), grid.sector_at(directions[k]))
      is_placed = (F64(deviations[k].abs()) <= stray) & grid.has_height(heights[k])
      found[k] = if is_placed { rings[k] * u32(grid.sectors) + sectors[k] } else { no_patch }
    }

    if row % rows_in_group == 0 { next.prefetch(row / rows_in_group) }
    if not reaches.is_empty() {
      for k in 0..lanes {
        up[k] |= if found[k] != no_patch { by_ring.zone(rings[k]) } else { 0 }
        around[k] |= if found[k] != no_patch { by_sector.zone(sectors[k]) } else { 0 }
      }

      if row % rows_in_group == rows_in_group - 1 {
        reaches[row / rows_in_group] = Reach { up: union(up), around: union(around) }
        (up, around) = ([0; lanes], [0; lanes])
      }
    }

    spec earlier = patches
    store_row(edit patches, row, found)
    proof row_is_next(earlier, patches, row, found)
    is_near = masks.bitmask_x16(k => F64(deviations[k].abs()) <= stray)  // NaN isn't.
    is_outside = is_near & masks.bitmask_x16(k => found[k] == no_patch)
    proof near_is_placed_or_outside(is_near, is_outside, found)
    near += is_near.count_ones()
    if is_outside != 0 {
      outside += is_outside.count_ones()
      is_wall = is_outside & masks.bitmask_x16(k => F64(deviations[k].abs()) <= tolerance)
      is_below = masks.bitmask_x16(k => is_in_overhang_zone(grid, :bottom, heights[k]))
      is_above = masks.bitmask_x16(k => is_in_overhang_zone(grid, :top, heights[k]))
      below += (is_wall & is_below).count_ones()
      above += (is_wall & is_above).count_ones()
    }
  }

  @strays += readings.count - near
  @beyond_ends += outside
  @bottom_overhang += below
  @top_overhang += above
}

inline fn union(row: [u32; lanes]) -> u32 {
  var zones = u32(0)
  for k in 0..lanes { zones |= row[k] }
  zones
}
