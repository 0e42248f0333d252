// SIMD code works on rows of 16 numbers, which fill one vector with AVX-512 and two with AVX2.

pub const lanes = 16

// Some steps take a group of four rows at a time.
pub const rows_in_group = 4
pub const group_size = rows_in_group * lanes

pub fn rows_for(count: Size) -> Size { count.ceil_div(lanes) }

pub inline fn load_row<T: Plain>(items: [T], row: Size) -> [T; lanes] {
  claim (row + 1) * lanes <= items.size
  claim every k in 0..lanes { identical(result[k], items[row * lanes + k]) }

  run = items.chunk(row, lanes)
  var loaded = [run[0]; lanes]
  for k in 0..lanes { loaded[k] = run[k] }
  loaded
}

pub inline fn store_row<T: Plain>(edit items: [T], row: Size, values: [T; lanes]) {
  claim (row + 1) * lanes <= items.size
  claim every i in 0..items.size {
    identical(items[i], if i / lanes == row { values[i % lanes] } else { old items[i] })
  }

  edit run = items.chunk(row, lanes)
  for k in 0..lanes { run[k] = values[k] }
}

// An F32 compares with this just as it does with the limit, by <= or >.
pub fn at_most(limit: F64) -> F32 {
  nearest = F32(limit)
  if F64(nearest) > limit { nearest.nextafter(-F32.infinity()) } else { nearest }
}

test "no F32 lies between a limit and its stand-in" (limit: F64) {
  if limit.is_finite() {
    expect F64(at_most(limit)) <= limit < F64(at_most(limit).nextafter(F32.infinity()))
  }
}
