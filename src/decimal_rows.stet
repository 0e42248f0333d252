// Reads a decimal from each of 16 lines at once, where all of them have the same number of places.
//
// A lane holds four characters of its line, with the first in the lowest byte.
import masks
import ./lines { decimal_is_point, has_point, may_start_decimal }
import ./rows { lanes, store_row }

// A window's text is followed by enough bytes for a load at any u16 to need no test.
pub const window_text = 65_535
pub const window_size = window_text + 65

pub type Places = Int where 1 <= it <= 4

// What follows a decimal: a separator and anything, a separator and a number, or its line's end.
pub type Ending = separator(u8) | further_columns(u8) | lf | cr_lf

// Each of the eight bytes from the decimal point on has to be from `lows` to `lows + spans`.
pub type Form { pub readonly places: Places, lows: [u8; 8], spans: [u8; 8] }
  claim @lows[0] == '.', @spans[0] == 0

pub fn Form.new(places: Places, ending: Ending) -> Form {
  var form = Form {
    places,
    lows: ['.', 0, 0, 0, 0, 0, 0, 0],
    spans: [0, 255, 255, 255, 255, 255, 255, 255],
  }

  for place in 1..=places { form.allow(place, '0', '9') }
  match ending {
    :separator(mark) => form.allow(places + 1, mark, mark)
    :lf => form.allow(places + 1, '\n', '\n')
    :further_columns(mark) => {
      form.allow(places + 1, mark, mark)
      form.allow(places + 2, '-', '9')
    }
    :cr_lf => {
      form.allow(places + 1, '\r', '\r')
      form.allow(places + 2, '\n', '\n')
    }
  }

  form
}

fn Form.allow(edit self, index: Size, low: u8, high: u8) {
  proved require index > 0

  (@lows[index], @spans[index]) = (low, high - low)
}

type Row = [u32; lanes]

// Reads the decimal at each of `starts`, and notes where the next column begins. A number is the
// decimal's excess over the whole number `near`, in units of its last place. Returns false if any
// of them doesn't have the form, or is too long or too far away.
pub simd fn read_decimals(
  window: [u8],
  starts: [u16],
  form: Form,
  near: i32,
  edit numbers: [i32],
  edit next_starts: [u16],
) -> Bool {
  require window.size == window_size, numbers.size == starts.size, next_starts.size == starts.size
  require -100_000_000 < near < 100_000_000
  claim if result { start_decimals(window, starts, 0, starts.size / lanes) }

  // Usually no more than four characters come before the point.
  done = if near == 0 {
    read_rows(window, starts, form, 0, edit numbers, edit next_starts, 0, may_be_long: false)
  } else {
    0
  }

  read_rows(window, starts, form, near, edit numbers, edit next_starts, done, may_be_long: true)
    == starts.size / lanes
}

// Whether there's a decimal at each of these rows' starts.
pub spec fn start_decimals(window: [u8], starts: [u16], first_row: Int, end_row: Int) -> Bool {
  every i in first_row * lanes..end_row * lanes {
    starts.get(i) is some(at) and has_decimal_at(window, at)
  }
}

pub spec fn has_decimal_at(window: [u8], at: Int) -> Bool {
  0 <= at <= window.size - 12
    and is_decimal(window.load_le32(at), window.load_le32(at + 4), window.load_le32(at + 8))
}

// Whether these characters begin with a digit or a minus sign, and have a decimal point before any
// line end. A station's count has none.
spec fn is_decimal(front: u32, second: u32, third: u32) -> Bool {
  may_start_decimal(u8.wrap(front))
    and reaches_point(front, reaches_point(second, u8.wrap(third) == '.'))
}

spec fn reaches_point(word: u32, does_rest: Bool) -> Bool {
  (a, b, c, d) = (u8.wrap(word), u8.wrap(word >> 8), u8.wrap(word >> 16), u8.wrap(word >> 24))
  from_d = d == '.' or (d != '\n' and does_rest)
  from_c = c == '.' or (c != '\n' and from_d)
  from_b = b == '.' or (b != '\n' and from_c)
  a == '.' or (a != '\n' and from_b)
}

// Such a line is a point.
pub proof fn decimal_line_is_point(window: [u8], at: Int, end: Int) {
  require has_decimal_at(window, at), at <= end < window.size, window[end] == '\n'
  claim has_point(window[at..end])

  decimal_is_point(window[at..end])
}

// A row's text is fetched this many rows before it's read, so that the reading needn't wait for it.
const rows_ahead = 4

// Returns the first row that it couldn't read, or the number of rows.
inline fn read_rows(
  window: [u8],
  starts: [u16],
  form: Form,
  near: i32,
  edit numbers: [i32],
  edit next_starts: [u16],
  first_row: Size,
  may_be_long: Bool,
) -> Size {
  proved require window.size == window_size
  claim start_decimals(window, starts, first_row, result)

  power = i32(10.pow(form.places))
  (rows, reach) = (starts.size / lanes, (1 << 30) / power - 1)
  var fetched = [[u32(0); 4 * lanes]; rows_ahead]
  for row in first_row..min(first_row + rows_ahead, rows) {
    fetch(window, starts.chunk(row, lanes), edit fetched[row % rows_ahead])
  }

  for row in first_row..rows {
    invariant every next in row..min(row + rows_ahead, rows) {
      is_fetched(fetched[next % rows_ahead], window, starts, next)
    }

    found = read_row(fetched[row % rows_ahead], starts.chunk(row, lanes), form, may_be_long)

    if row + rows_ahead < rows {
      fetch(window, starts.chunk(row + rows_ahead, lanes), edit fetched[row % rows_ahead])
    }

    var values = [i32(0); lanes], faults = copy found.faults
    for k in 0..lanes {
      (whole, fraction, front) = (found.wholes[k], found.fractions[k], found.fronts[k])
      if may_be_long {
        away = with_sign(whole, front) -% near
        faults[k] |= if (away < -reach) | (away > reach) { 1 } else { 0 }
        values[k] = (away *% power) +% with_sign(fraction, front)
      } else {
        values[k] = with_sign((whole *% power) +% fraction, front)
      }
    }

    if masks.bitmask_x16(k => faults[k] != 0) != 0 { return row }
    store_row(edit numbers, row, values)
    store_row(edit next_starts, row, found.next_starts)
  }

  rows
}

spec fn is_fetched(words: [u32; 4 * lanes], window: [u8], starts: [u16], row: Int) -> Bool {
  every k in 0..lanes {
    starts.get(row * lanes + k) is some(at)
      and at + 12 <= window.size
      and window.load_le32(at) == words[4 * k]
      and window.load_le32(at + 4) == words[4 * k + 1]
      and window.load_le32(at + 8) == words[4 * k + 2]
  }
}

// Copies the 16 characters at each start.
inline fn fetch(window: [u8], starts: [u16], edit words: [u32; 4 * lanes]) {
  claim is_fetched(words, window, starts, 0)

  for k in 0..lanes {
    var four = [u32(0); 4]
    for j in 0..4 { four[j] = window.load_le32(Int(starts[k]) + 4 * j) }
    for j in 0..4 { words[4 * k + j] = four[j] }
  }
}

// A lane's other fields mean nothing if it has a fault, and only then can their arithmetic wrap.
data Decimals {
  fronts: Row,
  wholes: [i32; lanes],
  fractions: [i32; lanes],
  next_starts: [u16; lanes],
  faults: Row,
}

const zeros: u32 = 0x3030_3030

// Once `zeros` are taken out, this bit is set in a decimal point and not in a digit.
const point_bits: u32 = 0x1010_1010

inline fn read_row(
  words: [u32; 4 * lanes],
  starts: [u16],
  form: Form,
  may_be_long: Bool,
) -> Decimals {
  claim every k in 0..lanes {
    if result.faults[k] == 0 { is_decimal(words[4 * k], words[4 * k + 1], words[4 * k + 2]) }
  }

  // These get the eight characters before the point, padded with zeros, and the eight from it on.
  var upper = [u32(0); lanes], lower = [u32(0); lanes]
  var tail = [u32(0); lanes], far_tail = [u32(0); lanes]
  var fronts = [u32(0); lanes], lengths = [u32(0); lanes], faults = [u32(0); lanes]
  for k in 0..lanes {
    invariant every j in 0..k {
      has_front(
        words[4 * j],
        words[4 * j + 1],
        words[4 * j + 2],
        lower[j],
        upper[j],
        tail[j],
        may_be_long,
      )
    }

    (front, second, third) = (words[4 * k], words[4 * k + 1], words[4 * k + 2])
    unsigned = if is_negative(front) { front +% u32('0' - '-') } else { front }
    is_long = may_be_long & (((~unsigned & point_bits) | (~second & 0x10)) == 0)
    before = if is_long { unsigned ^ zeros } else { 0 }
    last = if is_long { second } else { unsigned }
    after = if is_long { third } else { second }
    further = if is_long { words[4 * k + 3] } else { third }

    // Whatever comes first after the sign is taken for a digit, so there has to be one.
    may_be_point = if is_negative(front) & (not is_long) {
      point_bits <<% 16
    } else {
      point_bits <<% 8
    }

    bits = u32((~last & may_be_point).trailing_zeros()) & 56
    upper[k] = shift_up(before, 32 -% bits)
    lower[k] = shift_up(last ^ zeros, 32 -% bits)
      | if is_long { shift_down(before, bits) } else { 0 }
    tail[k] = shift_up(after, 32 -% bits) | shift_down(last, bits)
    prove has_front(front, second, third, lower[k], upper[k], tail[k], may_be_long) by bits
    far_tail[k] = shift_up(further, 32 -% bits) | shift_down(after, bits)
    (fronts[k], lengths[k]) = (front, (bits >> 3) + if is_long { 4 } else { 0 })
  }

  tail = minus_bytes(tail, form.lows.load_le32(0))
  far_tail = minus_bytes(far_tail, form.lows.load_le32(4))
  note_excess(edit faults, tail, form.spans.load_le32(0))
  note_excess(edit faults, far_tail, form.spans.load_le32(4))
  note_excess(edit faults, lower, 0x0909_0909)

  var wholes = values_of(lower)
  if may_be_long {
    note_excess(edit faults, upper, 0x0909_0909)
    myriads = values_of(upper)
    for k in 0..lanes { wholes[k] = wholes[k] +% (myriads[k] *% 10_000) }
  }

  var places = [u32(0); lanes], next_starts = [u16(0); lanes]
  for k in 0..lanes {
    places[k] = ((tail[k] >> 8) | (far_tail[k] <<% 24)) <<% (32 - 8 * form.places)
  }

  for k in 0..lanes {
    next_starts[k] = starts[k] +% u16.wrap(lengths[k]) +% u16(form.places + 2)
  }

  Decimals { fronts, wholes, fractions: values_of(places), next_starts, faults }
}

// Whether each of a word's bytes is at most the same byte of `spans`.
spec fn is_within(word: u32, spans: u32) -> Bool {
  (word & 0xff) <= (spans & 0xff)
    and (word >> 8 & 0xff) <= (spans >> 8 & 0xff)
    and (word >> 16 & 0xff) <= (spans >> 16 & 0xff)
    and word >> 24 <= spans >> 24
}

// All that comes before the tail is checked to be digits, apart from a sign.
spec fn has_front(
  front: u32,
  second: u32,
  third: u32,
  lower: u32,
  upper: u32,
  tail: u32,
  may_be_long: Bool,
) -> Bool {
  if is_within(lower, 0x0909_0909)
      and (is_within(upper, 0x0909_0909) or not may_be_long)
      and u8.wrap(tail) == '.' {
    is_decimal(front, second, third)
  } else {
    true
  }
}

inline fn is_negative(front: u32) -> Bool { (front & 0xff) == u32('-') }

inline fn with_sign(magnitude: i32, front: u32) -> i32 {
  if is_negative(front) { 0 -% magnitude } else { magnitude }
}

inline fn shift_up(word: u32, bits: u32) -> u32 {
  if bits < 32 { word <<% Int(bits) } else { 0 }
}

inline fn shift_down(word: u32, bits: u32) -> u32 {
  if bits < 32 { word >> Int(bits) } else { 0 }
}

inline fn bytes_of(row: Row) -> [u8; 4 * lanes] {
  claim every k in 0..lanes { result.load_le32(4 * k) == row[k] }

  var bytes = [u8(0); 4 * lanes]
  for k in 0..lanes { bytes.store_le32(4 * k, row[k]) }
  bytes
}

// A byte that's below its low wraps around, and so ends up beyond its span.
inline fn minus_bytes(row: Row, lows: u32) -> Row {
  claim every k in 0..lanes { u8.wrap(result[k]) == u8.wrap(row[k]) -% u8.wrap(lows) }

  var bytes = bytes_of(row), words = [u32(0); lanes]
  taken = bytes_of([lows; lanes])
  for k in 0..4 * lanes { bytes[k] = bytes[k] -% taken[k] }
  for k in 0..lanes { words[k] = bytes.load_le32(4 * k) }
  words
}

inline fn note_excess(edit faults: Row, row: Row, spans: u32) {
  claim every k in 0..lanes {
    if faults[k] == 0 { old faults[k] == 0 and is_within(row[k], spans) }
  }

  var bytes = bytes_of(row)
  allowed = bytes_of([spans; lanes])
  for k in 0..4 * lanes { bytes[k] = bytes[k].saturating_sub(allowed[k]) }
  for k in 0..lanes { faults[k] |= bytes.load_le32(4 * k) }
}

// The number that each lane's four digits make. The clamp does nothing, but with it the first sum
// is one instruction, PMADDUBSW.
inline fn values_of(row: Row) -> [i32; lanes] {
  digits = bytes_of(row)
  var worth = [i8(0); 4 * lanes], pairs = [i16(0); 2 * lanes], values = [i32(0); lanes]
  for k in 0..4 * lanes {
    worth[k] = if k % 2 == 0 { 10 } else { 1 }
  }

  for k in 0..2 * lanes {
    sum = i32(digits[2 * k]) * i32(worth[2 * k]) + i32(digits[2 * k + 1]) * i32(worth[2 * k + 1])
    pairs[k] = i16(sum.clamp(-32_768, 32_767))
  }

  for k in 0..lanes { values[k] = i32(pairs[2 * k]) * 100 + i32(pairs[2 * k + 1]) }
  values
}
