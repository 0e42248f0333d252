// SIMD code works on rows of 16 numbers, which fill one vector with AVX-512 and two with AVX2.

pub const lanes = 16

pub fn rows_for(count: Size) -> Size { count.ceil_div(lanes) }

pub inline fn load_row<T: Plain>(items: [T], row: Size) -> [T; lanes] {
  run = items.chunk(row, lanes)
  var loaded = [run[0]; lanes]
  for k in 0..lanes { loaded[k] = run[k] }
  loaded
}

pub inline fn store_row<T: Plain>(edit items: [T], row: Size, values: [T; lanes]) {
  edit run = items.chunk(row, lanes)
  for k in 0..lanes { run[k] = values[k] }
}
