// Figures that a few wild values don't move.
import sorted

pub fn median(take values: List<F64>) -> F64 {
  require values.size > 0

  half = values.size / 2
  sorted.select_nth(edit values, half, (a, b) => a < b)
  if values.size % 2 == 1 { return values[half] }
  below = values[..half].max() else panic("an even count has a lower half")
  (below + values[half]) / 2.0
}

// Roughly the standard deviation of the noise on values that otherwise change slowly.
pub fn noise_of(values: [F64]) -> F64 {
  require values.size > 1

  median(List.filled_by(values.size - 1, i => (values[i + 1] - values[i]).abs()))
}

expect median([90.0, 1.0, 2.0]) == 2.0
expect median([90.0, 1.0, 4.0, 2.0]) == 3.0
expect noise_of([5.0, 6.0, 5.0, 90.0, 5.0, 4.0]) == 1.0
