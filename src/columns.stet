// Holds one coordinate of a block's points.
//
// Decimals are kept as whole numbers, in as few bits as their spread takes. Each gives back exactly
// the float that its text would have been read as.
import masks
import ./rows { group_size, lanes, load_row, rows_for, rows_in_group, store_row }

pub type Places = Int where 0 <= it <= 8

// Turns a decimal's digits into millimeters. `high + low` is the worth of its last place.
pub type Scale { high: F64, low: F64, unit: F64 }

pub fn Scale.new(places: Places, unit: F64) -> Scale {
  power = F64(10.pow(places))
  high = 1.0 / power
  Scale { high, low: high.mul_add(-power, 1.0) / power, unit }
}

// This is far quicker than a division, and rounds to the same float. It's right to 104 bits, and no
// quotient by so small a power of ten comes that close to halfway between two floats.
inline fn Scale.millimeters(self, digits: F64) -> F64 {
  digits.mul_add(@high, digits * @low) * @unit
}

pub type Word = [u32; lanes]

// From `start` on, each lane of the words is a stream of bits, with `width` of them for each row's
// excess over `least`.
type Packed {
  words: Frozen<List<Word>>,
  start: Size = 0,
  rows: Size,
  width: Int where 1 <= it <= 31,
  mask: u32,
  least: F64,
  scale: Scale,
} where start + rows * width / 32 < words.value.size

// Either kind is filled up to a whole number of rows.
pub type Column = floats(List<F64>) | packed(Packed)

pub fn Column.rows(self) -> Size {
  match self {
    :floats(values) => values.size / lanes
    :packed(packed) => packed.rows
  }
}

pub fn Column.of_floats(take millimeters: List<F64>) -> Column {
  claim result.rows() == rows_for(millimeters.size)

  millimeters.grow_to(lanes * rows_for(millimeters.size), 0.0)
  :floats(millimeters)
}

// Each decimal's digits make the number `base + numbers[i]`. They differ by less than 2^31.
pub simd fn Column.of_decimals(numbers: [i32], base: Int, scale: Scale) -> Column {
  require numbers.size > 0, numbers.size % lanes == 0, base.abs() < 1 << 52
  claim result.rows() == numbers.size / lanes

  var least = numbers[0], most = numbers[0]
  for number in numbers { (least, most) = (min(least, number), max(most, number)) }
  width = max((Int(most) - Int(least)).bit_width(), 1)

  var words = List<Word>(), word = [u32(0); lanes]
  words.reserve_exact(numbers.size / lanes * width / 32 + 1)
  for row in 0..numbers.size / lanes {
    (loaded, used) = (load_row(numbers, row), row * width % 32)
    var excess = [u32(0); lanes]
    for k in 0..lanes { excess[k] = u32.wrap(loaded[k] -% least) }
    for k in 0..lanes { word[k] |= excess[k] <<% used }
    if used + width >= 32 {
      words.push(word)
      for k in 0..lanes { word[k] = (excess[k] >> 1) >> (31 - used) }
    }
  }

  words.push(word)
  :packed(Packed {
    words: Frozen.of(words),
    rows: numbers.size / lanes,
    width,
    mask: u32((1 << width) - 1),
    least: F64(base + least),
    scale,
  })
}

// The words of a column that doesn't share them yet.
pub fn Column.words(self) -> [Word] {
  match self {
    :floats(_) => []
    :packed(packed) => packed.words.value
  }
}

// Drops the column's own words for the copy of them at `start`, and moves that past them.
pub fn Column.share(edit self, pool: Frozen<List<Word>>, edit start: Size) {
  claim @rows() == (old self).rows()

  if edit self is :packed(packed) {
    size = packed.words.value.size
    packed = Packed { ..packed, words: pool, start }
    start += size
  }
}

inline fn Packed.excess(self, row: Size) -> [i32; lanes] {
  bit = row * @width
  (first, last) = (@words.value[@start + (bit >> 5)], @words.value[@start + ((bit + @width) >> 5)])
  (down, up) = (bit & 31, -bit & 31)
  var excess = [i32(0); lanes]
  for k in 0..lanes {
    excess[k] = i32.wrap(((first[k] >> down) | (last[k] <<% up)) & @mask)
  }

  excess
}

inline fn Packed.row(self, row: Size) -> [F64; lanes] {
  excess = @excess(row)
  var values = [0.0; lanes]
  for k in 0..lanes { values[k] = @scale.millimeters(@least + F64(excess[k])) }
  values
}

pub fn Column.at(self, index: Size) -> F64 {
  match self {
    :floats(values) => values[index]
    :packed(packed) => packed.row(index / lanes)[index % lanes]
  }
}

pub inline fn Column.prefetch(self, group: Size) {
  match self {
    :floats(values) => for k in 0..group_size by 8 { values.prefetch(group * group_size + k) }
    :packed(packed) => {
      first = packed.start + group * rows_in_group * packed.width / 32
      for k in 0..3 { packed.words.value.prefetch(first + k) }
    }
  }
}

// What `subtract` finds for one coordinate, whichever row it starts from. That a packed one is
// `F32(@at(index) - origin)` too is only tested.
pub spec fn Column.offset(self, origin: F64, index: Int) -> F32 {
  opaque

  if not (0 <= index < lanes * @rows()) { return F32.nan() }
  match self {
    :floats(values) => F32(values[index] - origin)
    :packed(packed) =>
      packed.offsets(Bracket.new(packed, origin), origin, index / lanes)[index % lanes]
  }
}

// Fills `offsets` with how far the coordinates are from `origin`, from one row on.
pub simd fn Column.subtract(self, origin: F64, first_row: Size, edit offsets: [F32]) {
  require first_row < 1 << 32, offsets.size < 1 << 32
  proved require offsets.size % lanes == 0, first_row + offsets.size / lanes <= @rows()
  claim every i, offset in offsets { identical(offset, @offset(origin, first_row * lanes + i)) }

  match self {
    :floats(values) => for row in 0..offsets.size / lanes {
      invariant every i in 0..row * lanes {
        identical(offsets[i], @offset(origin, first_row * lanes + i))
      }

      store_row(edit offsets, row, minus(load_row(values, first_row + row), origin))
    }
    :packed(packed) => {
      bracket = Bracket.new(packed, origin)
      for row in 0..offsets.size / lanes {
        invariant every i in 0..row * lanes {
          identical(offsets[i], @offset(origin, first_row * lanes + i))
        }

        store_row(edit offsets, row, packed.offsets(bracket, origin, first_row + row))
      }
    }
  }
}

inline fn Packed.offsets(self, bracket: Bracket, origin: F64, row: Size) -> [F32; lanes] {
  (low, high) = bracket.around(@excess(row))
  if masks.bitmask_x16(k => low[k] != high[k]) == 0 { low } else { minus(@row(row), origin) }
}

inline fn minus(values: [F64; lanes], origin: F64) -> [F32; lanes] {
  claim every k in 0..lanes { identical(result[k], F32(values[k] - origin)) }

  var differences = [F32(0); lanes]
  for k in 0..lanes { differences[k] = F32(values[k] - origin) }
  differences
}

// Finds offsets without double precision, at half the cost. An offset is
// `steps * (step + fine_step)` plus a remainder, which is taken once too low and once too high by
// more than any error. Where both round to the same float, as they nearly always do, so does the
// true offset between them.
data Bracket { least_steps: F32, step: F32, fine_step: F32, low_rest: F32, high_rest: F32 }

// Up to here, an F32 holds every whole number.
const most_steps = F64(1 << 24)

inline fn Bracket.new(packed: Packed, origin: F64) -> Bracket {
  step = packed.scale.millimeters(1.0)
  nearest = (origin / step).round_half_even()
  (least_steps, rest) = (packed.least - nearest, nearest * step - origin)
  (fine_step, steps) = (step - F64(F32(step)), least_steps.abs() + F64(1 << packed.width))

  // The small terms are rounded twice as F32s, and the large ones a few times as F64s.
  small = (rest.abs() + steps * fine_step.abs()) * 1.5 * F64(F32.epsilon())
  large = (origin.abs() + steps * step) * 8.0 * F64.epsilon()
  error = if steps <= most_steps { small + large } else { F64.infinity() }
  Bracket {
    least_steps: F32(least_steps),
    step: F32(step),
    fine_step: F32(fine_step),
    low_rest: F32(rest - error),
    high_rest: F32(rest + error),
  }
}

inline fn Bracket.around(self, excess: [i32; lanes]) -> ([F32; lanes], [F32; lanes]) {
  var low = [F32(0); lanes], high = [F32(0); lanes]
  for k in 0..lanes {
    steps = @least_steps + F32(excess[k])
    low[k] = steps.mul_add(@step, steps.mul_add(@fine_step, @low_rest))
    high[k] = steps.mul_add(@step, steps.mul_add(@fine_step, @high_rest))
  }

  (low, high)
}
