// Why adding up runs counts each reading once: at every step, what's in the tallies and what's
// still in the lanes' runs come to the readings that the lanes have passed.
part of runs

spec fn Runs.length(self, k: Int) -> Int {
  require 0 <= k < n

  @acceptable[k] + @out_of_tolerance[k]
}

// What run k has for a counter.
spec fn Runs.value(self, k: Int, counter: Counter) -> Int {
  if not (0 <= k < n and @patches[k] != no_patch and @patches[k] == counter.patch) { return 0 }
  @out_of_tolerance[k] + if counter.only_out { 0 } else { @acceptable[k] }
}

spec fn Runs.total(self, counter: Counter) -> Int { range_list(0, n).sum(k => @value(k, counter)) }

spec fn Runs.if_picked(self, mask: u64, k: Int, counter: Counter) -> Int {
  if has_bit(mask, k) { @value(k, counter) } else { 0 }
}

// What the mask's runs before `end` have for a counter.
spec fn Runs.picked(self, mask: u64, end: Int, counter: Counter) -> Int {
  range_list(0, end).sum(k => @if_picked(mask, k, counter))
}

spec fn Runs.picked_in_lane(self, mask: u64, k: Int, counter: Counter) -> Int {
  @if_picked(mask, k, counter)
    + @if_picked(mask, lanes + k, counter)
    + @if_picked(mask, 2 * lanes + k, counter)
    + @if_picked(mask, 3 * lanes + k, counter)
}

// What a counter takes from lane k of a group's first `steps` rows.
spec fn in_lane(
  counter: Counter,
  patches: Group<u32>,
  deviations: Group<F32>,
  tolerance: F64,
  k: Int,
  steps: Int,
) -> Int {
  if not (0 <= k < lanes) { return 0 }
  Int(steps > 0 and is_counted(counter, patches[0][k], deviations[0][k], tolerance))
    + Int(steps > 1 and is_counted(counter, patches[1][k], deviations[1][k], tolerance))
    + Int(steps > 2 and is_counted(counter, patches[2][k], deviations[2][k], tolerance))
    + Int(steps > 3 and is_counted(counter, patches[3][k], deviations[3][k], tolerance))
}

// What a counter takes from the first `done` readings in each of the first `count` stretches.
spec fn in_stretches(
  counter: Counter,
  patches: [u32],
  deviations: [F32],
  tolerance: F64,
  stretch: Int,
  done: Int,
  count: Int,
) -> Int {
  range_list(0, count).sum(k => {
    count_before(counter, patches, deviations, tolerance, k * stretch + done)
      - count_before(counter, patches, deviations, tolerance, k * stretch)
  })
}

spec fn is_gathered<T: Exact>(rows: Group<T>, items: [T], stretch: Int, group: Int) -> Bool {
  every step in 0..rows_in_group {
    every k in 0..lanes {
      at = k * stretch + group * rows_in_group + step
      0 <= at < items.size and identical(rows[step][k], items[at])
    }
  }
}

proof fn none_picked<n>(runs: Runs<n>, mask: u64, from: Int, to: Int, counter: Counter) {
  require 0 <= from <= to, every k in from..to { not has_bit(mask, k) }
  claim runs.picked(mask, to, counter) == runs.picked(mask, from, counter)
}

proof fn picked_by_lanes(runs: Runs<group_size>, mask: u64, counter: Counter) {
  claim runs.picked(mask, 64, counter)
    == range_list(0, lanes).sum(k => runs.picked_in_lane(mask, k, counter))

  prove every end in 0..=lanes {
    range_list(0, end).sum(k => runs.picked_in_lane(mask, k, counter))
      == runs.picked(mask, end, counter)
        + runs.picked(mask, lanes + end, counter)
        - runs.picked(mask, lanes, counter)
        + runs.picked(mask, 2 * lanes + end, counter)
        - runs.picked(mask, 2 * lanes, counter)
        + runs.picked(mask, 3 * lanes + end, counter)
        - runs.picked(mask, 3 * lanes, counter)
  }
}

proof fn first_row_is_picked(runs: Runs<group_size>, row: Runs<lanes>) {
  require every counter: Counter {
    every k in 0..lanes { runs.value(k, counter) == row.value(k, counter) }
  }

  claim every counter: Counter {
    runs.picked((1 << lanes) - 1, 64, counter) == row.total(counter)
  } by {
    picked_by_lanes(runs, (1 << lanes) - 1, counter)
    prove every k in 0..lanes {
      runs.picked_in_lane((1 << lanes) - 1, k, counter) == row.value(k, counter)
    }
  }
}

proof fn group_is_next(
  patches: [u32],
  deviations: [F32],
  tolerance: F64,
  stretch: Int,
  group: Int,
  patch_rows: Group<u32>,
  deviation_rows: Group<F32>,
) {
  spec done = group * rows_in_group

  require stretch >= 0, group >= 0
  require is_gathered(patch_rows, patches, stretch, group),
    is_gathered(deviation_rows, deviations, stretch, group)

  claim every counter: Counter {
    in_stretches(counter, patches, deviations, tolerance, stretch, done + rows_in_group, lanes)
      == in_stretches(counter, patches, deviations, tolerance, stretch, done, lanes)
        + range_list(0, lanes)
          .sum(k => in_lane(counter, patch_rows, deviation_rows, tolerance, k, rows_in_group))
  } by {
    prove every k in 0..lanes {
      count_before(counter, patches, deviations, tolerance, k * stretch + done + rows_in_group)
        == count_before(counter, patches, deviations, tolerance, k * stretch + done)
          + in_lane(counter, patch_rows, deviation_rows, tolerance, k, rows_in_group)
    } by {
      prove every step in 0..=rows_in_group {
        count_before(counter, patches, deviations, tolerance, k * stretch + done + step)
          == count_before(counter, patches, deviations, tolerance, k * stretch + done)
            + in_lane(counter, patch_rows, deviation_rows, tolerance, k, step)
      }
    }
  }
}

proof fn stretches_cover(patches: [u32], deviations: [F32], tolerance: F64, stretch: Int) {
  require stretch >= 0
  claim every counter: Counter {
    in_stretches(counter, patches, deviations, tolerance, stretch, stretch, lanes)
      == count_before(counter, patches, deviations, tolerance, lanes * stretch)
  } by {
    prove every count in 0..=lanes {
      in_stretches(counter, patches, deviations, tolerance, stretch, stretch, count)
        == count_before(counter, patches, deviations, tolerance, count * stretch)
    }
  }
}

proof fn counters_add_up(
  before: [Tally],
  after: [Tally],
  patches: [u32],
  deviations: [F32],
  tolerance: F64,
  end: Int,
) {
  require 0 <= end <= min(patches.size, deviations.size),
    after.size == before.size,
    after.size <= 1 << 56
  require every i in 0..end { patches[i] == no_patch or patches[i] < after.size }
  require every counter: Counter {
    counter.value(after)
      == counter.value(before) + count_before(counter, patches, deviations, tolerance, end)
  }

  claim points_in(after) == points_in(before) + placed_before(patches, end)

  prove every size in 0..=after.size {
    points_in(after[..size]) == points_in(before[..size]) + placed_below(patches, end, size)
  } by {
    if size > 0 {
      counter = Counter { patch: size - 1, only_out: false }
      prove placed_below(patches, end, size)
        == placed_below(patches, end, size - 1)
          + count_before(counter, patches, deviations, tolerance, end)
    }
  }

  prove placed_below(patches, end, after.size) == placed_before(patches, end)
}

// How many of the readings before `end` are in the patches below `size`.
spec fn placed_below(patches: [u32], end: Int, size: Int) -> Int {
  range_list(0, end)
    .count(i => 0 <= i < patches.size and patches[i] != no_patch and patches[i] < size)
}
