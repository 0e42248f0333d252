// Figures that a few wild values don't move.
import sorted

pub fn median(take values: List<F64>) -> F64 { median_in_place(edit values) }

// Leaves the values in another order.
pub fn median_in_place(edit values: [F64]) -> F64 {
  require values.size > 0

  half = values.size / 2
  middle = select(edit values, half)
  if values.size % 2 == 1 { return middle }
  below = values[..half].max() else panic("an even count has a lower half")
  (below + middle) / 2.0
}

// Random values hardly ever need this many, so the rest is left to a method with no bad cases.
const quick_rounds = 30

// Does what sorted.select_nth does, and returns that value. On noise it's several times as fast,
// since it doesn't branch on each comparison.
pub fn select(edit values: [F64], rank: Size) -> F64 {
  require rank < values.size

  var low: Size = 0, high = values.size
  for _ in 0..quick_rounds {
    pivot = middle_of(values[low], values[rank], values[high - 1])
    less = low + move_to_front(edit values[low..high], value => value < pivot)
    if rank < less {
      high = less
    } else if less > low {
      low = less
    } else {
      low += move_to_front(edit values[low..high], value => value <= pivot)
      if rank < low { return pivot }
    }
  }

  sorted.select_nth(edit values[low..high], rank - low, (a, b) => a < b)
  values[rank]
}

inline fn middle_of(a: F64, b: F64, c: F64) -> F64 {
  (lesser, greater) = (if a < b { a } else { b }, if a > b { a } else { b })
  capped = if c < greater { c } else { greater }
  if capped > lesser { capped } else { lesser }
}

// Returns how many were picked.
inline fn move_to_front(edit values: [F64], is_picked: fn(F64) -> Bool) -> Size {
  var count: Size = 0
  for i in 0..values.size {
    value = values[i]
    values[i] = values[count]
    values[count] = value
    count += Int(is_picked(value))
  }

  count
}

// Roughly the standard deviation of the noise on values that otherwise change slowly.
pub fn noise_of(values: [F64]) -> F64 {
  require values.size > 1

  median(List.filled_by(values.size - 1, i => (values[i + 1] - values[i]).abs()))
}

expect median([90.0, 1.0, 2.0]) == 2.0
expect median([90.0, 1.0, 4.0, 2.0]) == 3.0
expect noise_of([5.0, 6.0, 5.0, 90.0, 5.0, 4.0]) == 1.0

test "a selection agrees with a sort" (numbers: List<i8>, first: i8, pick: u16) {
  var values = (numbers + [first]).map(number => F64(number))
  (in_order, rank) = (values.sorted_by(value => value), pick % values.size)
  expect select(edit values, rank) == in_order[rank]
  expect values[..rank].sorted_by(value => value) == in_order[..rank]
}

test "a selection copes with values that are in order" {
  (step, rank) = (each(1, -1), each(0, 1, 250, 499))
  var values = List.filled_by(500, i => F64((step * i).floor_mod(500)))
  expect select(edit values, rank) == F64(rank)
}
