// Adds up runs of points that fall in the same patch, as a scanner's do one after another.
//
// The readings are cut into 16 stretches, and each SIMD lane follows one of them. A lane keeps its
// run's tally in registers, so memory is only touched when the patch changes.
part proofs/runs

import masks
import ./gauge { Readings }
import ./rows { group_size, lanes, rows_in_group, store_row }
import ./survey { Counter, Tally, points_in }

// A reading with this for its patch is passed over, and doesn't end a run.
pub const no_patch = u32.max_value()

type Group<T> = [[T; lanes]; rows_in_group]

// The tallies of n runs.
data Runs<n> {
  patches: [u32; n] = [no_patch; n],
  acceptable: [u32; n] = [0; n],
  out_of_tolerance: [u32; n] = [0; n],
  deviation_sums: [F64; n] = [0.0; n],
  direction_sums: [F64; n] = [0.0; n],
  lowest: [F32; n] = [0.0; n],
  highest: [F32; n] = [0.0; n],
}

inline fn Runs.tally(self, k: Size) -> Tally {
  Tally {
    acceptable: @acceptable[k],
    out_of_tolerance: @out_of_tolerance[k],
    deviation_sum: @deviation_sums[k],
    direction_sum: @direction_sums[k],
    lowest: @lowest[k],
    highest: @highest[k],
  }
}

inline fn Runs.store(edit self, row: Size, runs: Runs<lanes>) {
  claim every counter: Counter {
    every i in 0..n {
      @value(i, counter)
        == if i / lanes == row {
          runs.value(i % lanes, counter)
        } else {
          (old self).value(i, counter)
        }
    }
  }

  store_row(edit @patches, row, runs.patches)
  store_row(edit @acceptable, row, runs.acceptable)
  store_row(edit @out_of_tolerance, row, runs.out_of_tolerance)
  store_row(edit @deviation_sums, row, runs.deviation_sums)
  store_row(edit @direction_sums, row, runs.direction_sums)
  store_row(edit @lowest, row, runs.lowest)
  store_row(edit @highest, row, runs.highest)
}

const grains_in_one = F32(1 << 22)

// Whole grains add up exactly in double precision, as far as 2,000 km. So a patch's sums don't
// depend on the order of adding, which changes with the file's layout.
inline fn in_grains(value: F32) -> F32 {
  (value * grains_in_one).round_half_even() * (1.0 / grains_in_one)
}

// Adds a reading to each lane's run, or begins a new run with it. Returns the lanes that began one.
inline fn add_row(
  edit runs: Runs<lanes>,
  patches: [u32; lanes],
  deviations: [F32; lanes],
  directions: [F32; lanes],
  tolerance: F64,
) -> u16 {
  proved require every k in 0..lanes { runs.length(k) < u32.max_value() }
  claim every k in 0..lanes { runs.length(k) <= (old runs).length(k) + 1 }

  // A lane keeps what it had unless it begins a new run, and gains the reading.
  claim every counter: Counter {
    every k in 0..lanes {
      runs.value(k, counter)
        == (if has_bit(result, k) { 0 } else { (old runs).value(k, counter) })
          + Int(is_counted(counter, patches[k], deviations[k], tolerance))
    }
  }

  begun = masks.bitmask_x16(k => (patches[k] != no_patch) & (patches[k] != runs.patches[k]))
  for k in 0..lanes {
    invariant every j in k..lanes {
      runs.patches[j] == old runs.patches[j]
        and runs.acceptable[j] == old runs.acceptable[j]
        and runs.out_of_tolerance[j] == old runs.out_of_tolerance[j]
    }

    (patch, deviation) = (patches[k], deviations[k])
    is_placed = patch != no_patch
    is_new = is_placed & (patch != runs.patches[k])
    is_acceptable = F64(deviation.abs()) <= tolerance
    runs.patches[k] = if is_placed { patch } else { runs.patches[k] }

    acceptable = if is_new { 0 } else { runs.acceptable[k] }
    runs.acceptable[k] = if is_placed & is_acceptable { acceptable +% 1 } else { acceptable }
    out = if is_new { 0 } else { runs.out_of_tolerance[k] }
    runs.out_of_tolerance[k] = if is_placed & (not is_acceptable) { out +% 1 } else { out }

    // Multiplying by 0 or 1 is quicker than a choice between doubles.
    kept = F64(if is_new { F32(0) } else { F32(1) })
    added = if is_placed { in_grains(deviation) } else { 0.0 }
    turns = if is_placed { in_grains(directions[k]) } else { 0.0 }
    runs.deviation_sums[k] = runs.deviation_sums[k].mul_add(kept, F64(added))
    runs.direction_sums[k] = runs.direction_sums[k].mul_add(kept, F64(turns))

    low = if is_placed & (deviation < runs.lowest[k]) { deviation } else { runs.lowest[k] }
    runs.lowest[k] = if is_new { deviation } else { low }
    high = if is_placed & (deviation > runs.highest[k]) { deviation } else { runs.highest[k] }
    runs.highest[k] = if is_new { deviation } else { high }
  }

  begun
}

inline fn Runs.finish(self, ended: u64, edit tallies: [Tally]) {
  claim every counter: Counter {
    counter.value(tallies) == counter.value(old tallies) + @picked(ended, 64, counter)
  }

  var left = ended
  spec var from = 0
  while left != 0 {
    invariant 0 <= from <= 64
    invariant every k in 0..64 { has_bit(left, k) == (k >= from and has_bit(ended, k)) }
    invariant every counter: Counter {
      counter.value(tallies) == counter.value(old tallies) + @picked(ended, from, counter)
    }

    k = masks.first_set_bit(left)
    prove every counter: Counter {
      @picked(ended, k + 1, counter) == @picked(ended, from, counter) + @value(k, counter)
    } by {
      none_picked(self, ended, from, k, counter)
    }

    spec from = k + 1
    patch = @patches[k]
    if patch != no_patch { tallies[patch] = tallies[patch].plus(@tally(k)) }
    left = masks.clear_first_set_bit(left)
  }

  prove every counter: Counter { @picked(ended, 64, counter) == @picked(ended, from, counter) } by {
    none_picked(self, ended, from, 64, counter)
  }
}

// Adds four rows to the open runs, and those runs that end to the tallies. `before` is scratch
// space.
inline fn add_group(
  edit tallies: [Tally],
  edit open: Runs<lanes>,
  edit before: Runs<group_size>,
  patches: Group<u32>,
  deviations: Group<F32>,
  directions: Group<F32>,
  tolerance: F64,
) {
  proved require every k in 0..lanes { open.length(k) + rows_in_group <= u32.max_value() }
  claim every k in 0..lanes { open.length(k) <= (old open).length(k) + rows_in_group }
  claim every counter: Counter {
    counter.value(tallies) + open.total(counter)
      == counter.value(old tallies)
        + (old open).total(counter)
        + range_list(0, lanes)
          .sum(k => in_lane(counter, patches, deviations, tolerance, k, rows_in_group))
  }

  var ended = u64(0)
  for step in 0..rows_in_group {
    invariant every k in 0..lanes { open.length(k) <= (old open).length(k) + step }
    invariant every i in lanes * step..64 { not has_bit(ended, i) }
    invariant every counter: Counter {
      every k in 0..lanes {
        open.value(k, counter) + before.picked_in_lane(ended, k, counter)
          == (old open).value(k, counter)
            + in_lane(counter, patches, deviations, tolerance, k, step)
      }
    }

    before.store(step, open)
    begun = add_row(edit open, patches[step], deviations[step], directions[step], tolerance)
    ended |= u64(begun) << (lanes * step)
  }

  before.finish(ended, edit tallies)
  prove every counter: Counter {
    open.total(counter) + before.picked(ended, 64, counter)
      == (old open).total(counter) + range_list(0, lanes)
        .sum(k => in_lane(counter, patches, deviations, tolerance, k, rows_in_group))
  } by {
    picked_by_lanes(before, ended, counter)
  }
}

// Whether a counter takes a reading that was placed in `patch`.
pub spec fn is_counted(counter: Counter, patch: u32, deviation: F32, tolerance: F64) -> Bool {
  patch != no_patch
    and patch == counter.patch
    and not (counter.only_out and F64(deviation.abs()) <= tolerance)
}

// What a counter should come to for the readings before `end`.
pub spec fn count_before(
  counter: Counter,
  patches: [u32],
  deviations: [F32],
  tolerance: F64,
  end: Int,
) -> Int {
  range_list(0, end).count(
    i => 0 <= i < min(patches.size, deviations.size)
      and is_counted(counter, patches[i], deviations[i], tolerance)
  )
}

// How many of the readings before `end` have a patch.
pub spec fn placed_before(patches: [u32], end: Int) -> Int {
  range_list(0, end).count(i => 0 <= i < patches.size and patches[i] != no_patch)
}

// Adds each reading to the tally of its patch.
pub simd fn add_runs(edit tallies: [Tally], readings: Readings, patches: [u32], tolerance: F64) {
  require readings.count < 1 << 32  // So no count wraps. A block has a few thousand points.
  spec padded = readings.count.round_up(group_size)
  proved require padded <= patches.size
    and every i in 0..padded { patches[i] == no_patch or patches[i] < tallies.size }
  claim points_in(tallies) == points_in(old tallies) + placed_before(patches, padded)
  claim every counter: Counter {
    gained = count_before(counter, patches, readings.deviations, tolerance, padded)
    counter.value(tallies) == counter.value(old tallies) + gained
  }

  groups = readings.count.ceil_div(group_size)
  stretch = groups * rows_in_group
  all_patches = patches[..lanes * stretch]
  all_deviations = readings.deviations[..lanes * stretch]
  all_directions = readings.directions[..lanes * stretch]
  var open = Runs<lanes> {}, before = Runs<group_size> {}
  for group in 0..groups {
    invariant every k in 0..lanes { open.length(k) <= group * rows_in_group }
    invariant every counter: Counter {
      done = group * rows_in_group
      passed = in_stretches(counter, patches, readings.deviations, tolerance, stretch, done, lanes)
      counter.value(tallies) + open.total(counter) == counter.value(old tallies) + passed
    }

    found = gather(all_patches, stretch, group)
    deviations = gather(all_deviations, stretch, group)
    directions = gather(all_directions, stretch, group)
    add_group(edit tallies, edit open, edit before, found, deviations, directions, tolerance)
    proof group_is_next(patches, readings.deviations, tolerance, stretch, group, found, deviations)
  }

  before.store(0, open)
  before.finish((1 << lanes) - 1, edit tallies)
  proof first_row_is_picked(before, open)
  proof stretches_cover(patches, readings.deviations, tolerance, stretch)
  proof counters_add_up(old tallies, tallies, patches, readings.deviations, tolerance, padded)
}

// The next four items of each stretch, as four rows.
inline fn gather<T: Plain>(items: [T], stretch: Size, group: Size) -> Group<T> {
  claim is_gathered(result, items, stretch, group)

  var fours = [items[0]; group_size], rows = [[items[0]; lanes]; rows_in_group]
  for k in 0..lanes {
    for step in 0..rows_in_group {
      fours[rows_in_group * k + step] = items[k * stretch + group * rows_in_group + step]
    }
  }

  for step in 0..rows_in_group {
    for k in 0..lanes { rows[step][k] = fours[rows_in_group * k + step] }
  }

  rows
}
