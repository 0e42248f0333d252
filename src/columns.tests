import random

test "a packed decimal is the float that a division gives" (places: Places, site: i32, seed: u32) {
  var rng = random.new(seed)
  (reach, unit) = (1 << each(0..31), if rng.chance(0.5) { 1.0 } else { 1000.0 })
  base = Int(site) * rng.below(2) * rng.below(400_000)
  numbers = List.filled_by(lanes * rng.between(1, 6), _ => i32(rng.between(-reach, reach - 1)))

  column = Column.of_decimals(numbers, base, Scale.new(places, unit))
  for index, number in numbers {
    expect column.at(index) == F64(base + number) / F64(10.pow(places)) * unit
  }
}

test "offsets can start at any row of either kind of column" {
  step = each(0, 7)
  numbers = List.filled_by(40 * lanes, index => i32(step * index))
  column = each(
    Column.of_decimals(numbers, 5_000_000_000, Scale.new(0, 1.0)),
    Column.of_floats(numbers.map(number => 5e9 + F64(number))),
  )

  first_row = each(0, 1, 31, 38)
  var offsets = List.filled(2 * lanes, F32(0))
  column.subtract(5e9 - 0.5, first_row, edit offsets)
  expect offsets == numbers[first_row * lanes..][..2 * lanes].map(number => F32(number) + 0.5)
}

test "an offset is exactly the rounded difference, even on the verge of a tie" (
  places: Places,
  seed: u32,
) {
  var rng = random.new(seed)
  for _ in 0..20 {
    (reach, unit) = (1 << rng.below(27), if rng.chance(0.5) { 1.0 } else { 1000.0 })
    base = rng.between(-1, 1) * rng.below(1 << rng.below(45))
    numbers = List.filled_by(lanes, _ => i32(rng.between(-reach, reach)))
    column = Column.of_decimals(numbers, base, Scale.new(places, unit))

    // The first offset is halfway between two floats, give or take a tiny share of their gap.
    offset = F32(column.at(0) - column.at(1) + rng.normal())
    gap = F64(offset.nextafter(F32.infinity()) - offset)
    origin = column.at(0) - F64(offset) - gap * (0.5 + rng.normal() / F64(1 << rng.below(40)))

    var offsets = [F32(0); lanes]
    column.subtract(origin, 0, edit offsets)
    for index, found in offsets { expect found == F32(column.at(index) - origin) }
  }
}

test "a wild origin gives no finite offsets" {
  var offsets = [F32(0); lanes]
  Column.of_decimals([7; lanes], 0, Scale.new(4, 1000.0))
    .subtract(each(F64.nan(), F64.infinity(), -1e300), 0, edit offsets)
  expect offsets.all(offset => not offset.is_finite())
}
