// Why a survey counts each point once, however the scan is cut into parts, blocks and rows.
part of survey

spec fn Counter.is_required(self, grid: Grid) -> Bool {
  0 <= @patch < grid.is_required.size and grid.is_required[@patch]
}

// Like `is_of`, but the skipped patches may still hold their points.
spec fn Survey.has_all_of(self, scan: [Block], gauge: Gauge, grid: Grid, bands: Bands) -> Bool {
  @patches.size == grid.size()
    and @counted() == scan.sum(block => block.size())
    and every counter: Counter {
      if counter.is_required(grid) {
        counter.value(@patches) == counter.of_scan(scan, gauge, grid, bands)
      }
    }
}

spec fn is_place_of(
  patch: u32,
  height: F32,
  direction: F32,
  deviation: F32,
  grid: Grid,
  bands: Bands,
) -> Bool {
  if F64(deviation.abs()) <= bands.stray and grid.patch_at(height, direction) is some(own) {
    patch == own and patch != no_patch and patch < grid.size()
  } else {
    patch == no_patch
  }
}

// Whether `patches` has the patch of each reading before `end`.
spec fn are_placed(patches: [u32], readings: Readings, grid: Grid, bands: Bands, end: Int) -> Bool {
  end <= min(patches.size, readings.heights.size) and every i in 0..end {
    is_place_of(
      patches[i],
      readings.heights[i],
      readings.directions[i],
      readings.deviations[i],
      grid,
      bands,
    )
  }
}

// A reading that has no patch gets the spare quarter.
spec fn quarter_of(readings: Readings, patches: [u32], grid: Grid, i: Int) -> Int {
  if 0 <= i < min(patches.size, readings.heights.size) and patches[i] != no_patch {
    patches[i] * quarters + grid.quarter_at(readings.heights[i], readings.directions[i])
  } else {
    grid.size() * quarters
  }
}

// Whether one of the readings before `end` was placed in a quarter.
spec fn is_marked(quarter: Int, readings: Readings, patches: [u32], grid: Grid, end: Int) -> Bool {
  any i in 0..end { quarter_of(readings, patches, grid, i) == quarter }
}

spec fn is_sum_at(tally: Tally, parts: [Survey], patch: Int) -> Bool {
  tally.acceptable == parts.sum(part => part.patches.get(patch)?.acceptable else 0)
    and tally.out_of_tolerance
      == parts.sum(part => part.patches.get(patch)?.out_of_tolerance else 0)
}

proof fn row_is_next(before: [u32], after: [u32], row: Int, found: [u32; lanes]) {
  require row >= 0, (row + 1) * lanes <= after.size, after.size == before.size
  require every i in 0..row * lanes { after[i] == before[i] }
  require every k in 0..lanes { after[row * lanes + k] == found[k] }
  claim placed_before(after, (row + 1) * lanes)
    == placed_before(before, row * lanes) + placed_before(found, lanes)

  prove placed_before(after, row * lanes) == placed_before(before, row * lanes)
}

proof fn near_is_placed_or_outside(is_near: u16, is_outside: u16, found: [u32; lanes]) {
  require every k in 0..lanes {
    Int(has_bit(is_near, k)) == Int(has_bit(is_outside, k)) + Int(found[k] != no_patch)
  }

  claim is_near.count_ones() == is_outside.count_ones() + placed_before(found, lanes)

  prove is_near.count_ones() == range_list(0, lanes).count(k => has_bit(is_near, k))
  prove is_outside.count_ones() == range_list(0, lanes).count(k => has_bit(is_outside, k))
}

proof fn placed_as_measured(
  counter: Counter,
  patches: [u32],
  readings: Readings,
  block: Block,
  gauge: Gauge,
  grid: Grid,
  bands: Bands,
) {
  spec padded = readings.count.round_up(group_size)

  require counter.is_required(grid), readings.count == block.size()
  require every i in 0..readings.count { identical(readings.at(i), gauge.reading(block, i)) }
  require are_placed(patches, readings, grid, bands, padded)

  claim count_before(counter, patches, readings.deviations, bands.tolerance, padded)
    == counter.of_block(block, gauge, grid, bands)

  prove every i in 0..readings.count {
    is_counted(counter, patches[i], readings.deviations[i], bands.tolerance)
      == counter.takes(gauge.reading(block, i), grid, bands)
  }

  prove every end in readings.count..=padded {
    count_before(counter, patches, readings.deviations, bands.tolerance, end)
      == counter.of_block(block, gauge, grid, bands)
  }
}

proof fn parts_add_up(
  parts: [Survey],
  scan: [Block],
  gauge: Gauge,
  grid: Grid,
  bands: Bands,
  count: Int,
) {
  require parts.size == part_count, 0 <= count <= part_count
  require every part in 0..part_count {
    parts[part].has_all_of(
      scan[part_start(scan, part)..part_start(scan, part + 1)],
      gauge,
      grid,
      bands,
    )
  }

  claim parts[..count].sum(part => part.counted())
    == scan[..part_start(scan, count)].sum(block => block.size())
  claim every counter: Counter {
    if counter.is_required(grid) {
      parts[..count].sum(part => counter.value(part.patches))
        == counter.of_scan(scan[..part_start(scan, count)], gauge, grid, bands)
    }
  }

  if count > 0 { parts_add_up(parts, scan, gauge, grid, bands, count - 1) }
}

proof fn patches_add_up(parts: [Survey], patches: [Tally]) {
  require every part in parts { part.patches.size == patches.size }
  require every patch, tally in patches { is_sum_at(tally, parts, patch) }
  claim points_in(patches) == parts.sum(part => points_in(part.patches))

  prove every end in 0..=patches.size {
    points_in(patches[..end]) == parts.sum(part => points_in(part.patches.first_items(end)))
  }
}

proof fn skipped_has_none(counter: Counter, scan: [Block], gauge: Gauge, grid: Grid, bands: Bands) {
  claim if not counter.is_required(grid) { counter.of_scan(scan, gauge, grid, bands) == 0 }
}
