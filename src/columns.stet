// Holds one coordinate of a block's points.
//
// Decimals are kept as whole numbers, in as few bits as their spread takes. Each gives back exactly
// the float that its text would have been read as.
import ./rows { group_size, lanes, load_row, rows_for, rows_in_group, store_row }

pub type Places = Int where 0 <= it <= 8

// Turns a decimal's digits into millimeters. `high + low` is the worth of its last place.
pub type Scale { high: F64, low: F64, unit: F64 }

pub fn Scale.new(places: Places, unit: F64) -> Scale {
  power = F64(10.pow(places))
  high = 1.0 / power
  Scale { high, low: high.mul_add(-power, 1.0) / power, unit }
}

// This is far quicker than a division, and rounds to the same float. It's right to 104 bits, and no
// quotient by so small a power of ten comes that close to halfway between two floats.
inline fn Scale.millimeters(self, digits: F64) -> F64 {
  digits.mul_add(@high, digits * @low) * @unit
}

// Each lane of the words is a stream of bits, with `width` of them for each row's excess over
// `least`.
type Packed { words: List<[u32; lanes]>, width: Int where 1 <= it <= 31, least: F64, scale: Scale }

// Either kind is filled up to a whole number of rows.
pub type Column = floats(List<F64>) | packed(Packed)

pub fn Column.of_floats(take millimeters: List<F64>) -> Column {
  millimeters.grow_to(lanes * rows_for(millimeters.size), 0.0)
  :floats(millimeters)
}

// Each decimal's digits make the number `base + numbers[i]`. They differ by less than 2^31.
pub simd fn Column.of_decimals(numbers: [i32], base: Int, scale: Scale) -> Column {
  require numbers.size > 0, numbers.size % lanes == 0, base.abs() < 1 << 52

  var least = numbers[0], most = numbers[0]
  for number in numbers { (least, most) = (min(least, number), max(most, number)) }
  width = max((Int(most) - Int(least)).bit_width(), 1)

  var words = List<[u32; lanes]>(), word = [u32(0); lanes]
  words.reserve_exact(numbers.size / lanes * width / 32 + 1)
  for row in 0..numbers.size / lanes {
    (loaded, used) = (load_row(numbers, row), row * width % 32)
    var excess = [u32(0); lanes]
    for k in 0..lanes { excess[k] = u32.wrap(loaded[k] -% least) }
    for k in 0..lanes { word[k] |= excess[k] <<% used }
    if used + width >= 32 {
      words.push(word)
      for k in 0..lanes { word[k] = (excess[k] >> 1) >> (31 - used) }
    }
  }

  words.push(word)
  :packed(Packed { words, width, least: F64(base + least), scale })
}

inline fn Packed.row(self, row: Size) -> [F64; lanes] {
  bit = row * @width
  (first, last, used) = (@words[bit / 32], @words[(bit + @width - 1) / 32], bit % 32)
  mask = u32.max_value() >> (32 - @width)
  var excess = [u32(0); lanes], values = [0.0; lanes]
  for k in 0..lanes {
    excess[k] = ((first[k] >> used) | (last[k] <<% (-used & 31))) & mask
  }

  for k in 0..lanes {
    values[k] = @scale.millimeters(@least + F64(i32.wrap(excess[k])))
  }

  values
}

pub fn Column.at(self, index: Size) -> F64 {
  match self {
    :floats(values) => values[index]
    :packed(packed) => packed.row(index / lanes)[index % lanes]
  }
}

pub inline fn Column.prefetch(self, group: Size) {
  match self {
    :floats(values) => for k in 0..group_size by 8 { values.prefetch(group * group_size + k) }
    :packed(packed) => {
      first = group * rows_in_group * packed.width / 32
      for k in 0..3 { packed.words.prefetch(first + k) }
    }
  }
}

// Fills `offsets` with how far the coordinates are from `origin`, from one row on.
pub simd fn Column.subtract(self, origin: F64, first_row: Size, edit offsets: [F32]) {
  match self {
    :floats(values) => subtract_rows(origin, edit offsets, row => load_row(values, first_row + row))
    :packed(packed) => subtract_rows(origin, edit offsets, row => packed.row(first_row + row))
  }
}

inline fn subtract_rows(origin: F64, edit offsets: [F32], row_at: fn(Size) -> [F64; lanes]) {
  for row in 0..offsets.size / lanes {
    values = row_at(row)
    var differences = [F32(0); lanes]
    for k in 0..lanes { differences[k] = F32(values[k] - origin) }
    store_row(edit offsets, row, differences)
  }
}
