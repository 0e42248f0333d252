// Adds up runs of points that fall in the same patch, as a scanner's do one after another.
//
// The readings are cut into 16 stretches, and each SIMD lane follows one of them. A lane keeps its
// run's tally in registers, so memory is only touched when the patch changes.
import masks
import ./gauge { Readings }
import ./rows { group_size, lanes, rows_in_group, store_row }
import ./survey { Tally }

// A reading with this for its patch is passed over, and doesn't end a run.
pub const no_patch = u32.max_value()

// The tallies of n runs.
data Runs<n> {
  patches: [u32; n] = [no_patch; n],
  acceptable: [u32; n] = [0; n],
  out_of_tolerance: [u32; n] = [0; n],
  deviation_sums: [F64; n] = [0.0; n],
  direction_sums: [F64; n] = [0.0; n],
  lowest: [F32; n] = [0.0; n],
  highest: [F32; n] = [0.0; n],
}

inline fn Runs.tally(self, k: Size) -> Tally {
  Tally {
    acceptable: @acceptable[k],
    out_of_tolerance: @out_of_tolerance[k],
    deviation_sum: @deviation_sums[k],
    direction_sum: @direction_sums[k],
    lowest: @lowest[k],
    highest: @highest[k],
  }
}

inline fn Runs.store(edit self, row: Size, runs: Runs<lanes>) {
  store_row(edit @patches, row, runs.patches)
  store_row(edit @acceptable, row, runs.acceptable)
  store_row(edit @out_of_tolerance, row, runs.out_of_tolerance)
  store_row(edit @deviation_sums, row, runs.deviation_sums)
  store_row(edit @direction_sums, row, runs.direction_sums)
  store_row(edit @lowest, row, runs.lowest)
  store_row(edit @highest, row, runs.highest)
}

// Adds a reading to each lane's run, or begins a new run with it. Returns the lanes that began one.
inline fn add_row(
  edit runs: Runs<lanes>,
  patches: [u32; lanes],
  deviations: [F32; lanes],
  directions: [F32; lanes],
  tolerance: F32,
) -> u16 {
  begun = masks.bitmask_x16(k => (patches[k] != no_patch) & (patches[k] != runs.patches[k]))
  for k in 0..lanes {
    (patch, deviation) = (patches[k], deviations[k])
    is_placed = patch != no_patch
    is_new = is_placed & (patch != runs.patches[k])
    is_acceptable = deviation.abs() <= tolerance
    runs.patches[k] = if is_placed { patch } else { runs.patches[k] }

    acceptable = if is_new { 0 } else { runs.acceptable[k] }
    runs.acceptable[k] = if is_placed & is_acceptable { acceptable +% 1 } else { acceptable }
    out = if is_new { 0 } else { runs.out_of_tolerance[k] }
    runs.out_of_tolerance[k] = if is_placed & (not is_acceptable) { out +% 1 } else { out }

    // Multiplying by 0 or 1 is quicker than a choice between doubles.
    kept = F64(if is_new { F32(0) } else { F32(1) })
    added = if is_placed { deviation } else { 0.0 }
    turns = if is_placed { directions[k] } else { 0.0 }
    runs.deviation_sums[k] = runs.deviation_sums[k].mul_add(kept, F64(added))
    runs.direction_sums[k] = runs.direction_sums[k].mul_add(kept, F64(turns))

    low = if is_placed & (deviation < runs.lowest[k]) { deviation } else { runs.lowest[k] }
    runs.lowest[k] = if is_new { deviation } else { low }
    high = if is_placed & (deviation > runs.highest[k]) { deviation } else { runs.highest[k] }
    runs.highest[k] = if is_new { deviation } else { high }
  }

  begun
}

inline fn Runs.finish(self, ended: u64, edit tallies: [Tally]) {
  var left = ended
  while left != 0 {
    k = masks.first_set_bit(left)
    patch = @patches[k]
    if patch != no_patch { tallies[patch] = tallies[patch].plus(@tally(k)) }
    left = masks.clear_first_set_bit(left)
  }
}

// Adds each reading to the tally of its patch.
pub simd fn add_runs(edit tallies: [Tally], readings: Readings, patches: [u32], tolerance: F32) {
  require readings.count < 1 << 32  // So no count wraps. A block has a few thousand points.

  groups = readings.count.ceil_div(group_size)
  stretch = groups * rows_in_group
  all_patches = patches[..lanes * stretch]
  all_deviations = readings.deviations[..lanes * stretch]
  all_directions = readings.directions[..lanes * stretch]
  var open = Runs<lanes> {}, before = Runs<group_size> {}
  for group in 0..groups {
    found = gather(all_patches, stretch, group)
    deviations = gather(all_deviations, stretch, group)
    directions = gather(all_directions, stretch, group)

    var ended = u64(0)
    for step in 0..rows_in_group {
      before.store(step, open)
      begun = add_row(edit open, found[step], deviations[step], directions[step], tolerance)
      ended |= u64(begun) << (lanes * step)
    }

    before.finish(ended, edit tallies)
  }

  before.store(0, open)
  before.finish((1 << lanes) - 1, edit tallies)
}

// The next four items of each stretch, as four rows.
inline fn gather<T: Plain>(items: [T], stretch: Size, group: Size) -> [[T; lanes]; rows_in_group] {
  var fours = [items[0]; group_size], rows = [[items[0]; lanes]; rows_in_group]
  for k in 0..lanes {
    for step in 0..rows_in_group {
      fours[rows_in_group * k + step] = items[k * stretch + group * rows_in_group + step]
    }
  }

  for step in 0..rows_in_group {
    for k in 0..lanes { rows[step][k] = fours[rows_in_group * k + step] }
  }

  rows
}
