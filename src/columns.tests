import random

test "a packed decimal is the float that a division gives" (places: Places, site: i32, seed: u32) {
  var rng = random.new(seed)
  (reach, unit) = (1 << each(0..31), if rng.chance(0.5) { 1.0 } else { 1000.0 })
  base = Int(site) * rng.below(2) * rng.below(400_000)
  numbers = List.filled_by(lanes * rng.between(1, 6), _ => i32(rng.between(-reach, reach - 1)))

  column = Column.of_decimals(numbers, base, Scale.new(places, unit))
  for index, number in numbers {
    expect column.at(index) == F64(base + number) / F64(10.pow(places)) * unit
  }
}

test "offsets can start at any row of either kind of column" {
  step = each(0, 7)
  numbers = List.filled_by(40 * lanes, index => i32(step * index))
  column = each(
    Column.of_decimals(numbers, 5_000_000_000, Scale.new(0, 1.0)),
    Column.of_floats(numbers.map(number => 5e9 + F64(number))),
  )

  first_row = each(0, 1, 31, 38)
  var offsets = List.filled(2 * lanes, F32(0))
  column.subtract(5e9 - 0.5, first_row, edit offsets)
  expect offsets == numbers[first_row * lanes..][..2 * lanes].map(number => F32(number) + 0.5)
}
