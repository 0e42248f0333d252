// The fastest way to read a scan, for lines that are all laid out like the first, as a scanner's
// usually are. It finds where the lines start, and then reads a column at a time.
part proofs/even_lines

import masks
import cpu/simd512
import ./columns { Column, Scale }
import ./decimal_rows {
  Ending, Form, Places, decimal_line_is_point, has_decimal_at, read_decimals, start_decimals,
  window_size, window_text,
}
import ./decimals { decimal_at }
import ./lines { empty_text_has_none, is_between_lines, one_more_line, points_in_text }
import ./parsing { Unit, is_control, separators }
import ./points { Block }
import ./rows { lanes, rows_for }

// No line with three decimals is shorter than this one.
const shortest_line = "0.0 0.0 0.0\n"
const most_lines = window_text / shortest_line.size

// Scratch space, which is kept from one block to the next.
pub type EvenReader { starts: List<u16> = [], next_starts: List<u16> = [], numbers: List<i32> = [] }

pub fn EvenReader.new() -> EvenReader { EvenReader {} }

// Reads the whole lines that make up `window[..size]`. Returns none to leave them to
// `points.parse`.
pub fn EvenReader.read(edit self, window: [u8], size: Size, unit: Unit) -> Block? {
  require window.size == window_size, 0 < size <= window_text, window[size - 1] == '\n'

  // Every line is a point, and the copies that fill the last row aren't.
  claim if result is some(block) {
    block.size() == points_in_text(window[..size]) and block.size() == lines_before(window, size)
  }

  (x, y, z) = try layout_of(window[..size])
  if has_stray_control(window, size) { return none }
  @starts.grow_to(most_lines + 128, 0)
  count = try find_starts(window, size, edit @starts)

  // The last line is read again to fill its row.
  end = lanes * rows_for(count)
  @starts[count..end].fill(@starts[count - 1])
  @next_starts.grow_to(@starts.size, 0)
  @numbers.grow_to(end, 0)

  spec starts = @starts
  prove every at in 0..size {
    if is_between_lines(window, at) {
      lines_before(window, at) < count and starts[lines_before(window, at)] == at
    }
  } by {
    lines_only_grow(window, at, size - 1)
  }

  xs = try @read_column(window, end, x, unit)
  proof all_lines_are_points(window, size)
  ys = try @read_column(window, end, y, unit)
  zs = try @read_column(window, end, z, unit)
  Block.of_columns(count, xs, ys, zs)
}

fn EvenReader.read_column(edit self, window: [u8], end: Size, field: Field, unit: Unit) -> Column? {
  claim if result is some(column) { column.rows() == end / lanes }
  claim if result is not none { start_decimals(window, old @starts, 0, end / lanes) }

  (form, near) = (field.form, field.near)
  edit numbers = @numbers[..end]
  if not read_decimals(window, @starts[..end], form, near, edit numbers, edit @next_starts[..end]) {
    return none
  }

  swap(edit @starts, edit @next_starts)
  base = Int(near) * 10.pow(form.places)
  Column.of_decimals(numbers, base, Scale.new(form.places, unit.millimeters))
}

// How a column is written, and a whole number that its values are near.
data Field { form: Form, near: i32 }

fn layout_of(text: [u8]) -> (Field, Field, Field)? {
  (x, after_x) = try decimal_at(text, 0)
  (y, after_y) = try decimal_at(text, after_x + 1)
  (z, after_z) = try decimal_at(text, after_y + 1)
  separator = text[after_x]
  if not separators.has(separator) { return none }

  ending: Ending = match text[after_z] {
    '\n' => :lf
    '\r' => :cr_lf
    else => :further_columns(separator)
  }

  (
    try last_field(text[..after_x], x, :separator(separator)),
    try last_field(text[..after_y], y, :separator(separator)),
    try last_field(text[..after_z], z, ending),
  )
}

fn last_field(text: [u8], value: F64, ending: Ending) -> Field? {
  places = try Places.of(text.size - 1 - try text.find_last('.'))
  whole = try value.to_int(-99_999_999, 99_999_999)
  Field { form: Form.new(places, ending), near: if whole.abs() < 10_000 { 0 } else { i32(whole) } }
}

// Whether there's a control character that's no part of a line's end.
simd fn has_stray_control(window: [u8], size: Size) -> Bool {
  require size < window.size

  simd512.enable()
  var found = u8(0)
  for at in 0..size {
    ends_line = (window[at] == '\n') | ((window[at] == '\r') & (window[at + 1] == '\n'))
    found |= if is_control(window[at]) & (not ends_line) { 1 } else { 0 }
  }

  found != 0
}

// Returns the number of lines, or none if they're too many to have three decimals each.
simd fn find_starts(window: [u8], size: Size, edit starts: [u16]) -> Size? {
  require window.size == window_size, size <= window_text, starts.size == most_lines + 128
  claim if result is some(count) {
    count == lines_before(window, size) and has_starts(starts, window, size, count + 1)
  }

  starts[0] = 0
  var count: Size = 0
  for chunk in 0..size.ceil_div(64) {
    invariant count == lines_before(window, 64 * chunk)
    invariant has_starts(starts, window, size, count + 1)

    at = 64 * chunk
    if count > most_lines { return none }
    var ends = masks.bitmask_x64(k => window[at + k] == '\n')
    found = ends.count_ones()
    proof mask_has_all_ends(ends, window, at)

    // It's quicker to store starts that aren't there, which are overwritten, than to test for each.
    for line in 1..3 {
      invariant has_starts(starts, window, size, count + min(line, found + 1))

      note_start(edit starts, count + line, edit ends, at, proof_only(window), proof_only(size))
    }

    for line in 3..found + 1 {
      note_start(edit starts, count + line, edit ends, at, proof_only(window), proof_only(size))
    }

    count += found
  }

  count - window[size..size.round_up(64)].count(byte => byte == '\n')
}

// Moves the first of the ends in the 64 bytes from `at` on to the start of the line after it.
inline fn note_start(
  edit starts: [u16],
  line: Size,
  edit ends: u64,
  at: Size,
  window: ProofOnly<[u8]>,
  size: ProofOnly<Int>,
) {
  spec found = lines_before(window, at + 64) + 1
  proved require size <= window_text,
    window.size == window_size,
    at + 64 <= window.size,
    line > lines_before(window, at)
  proved require has_starts(starts, window, size, min(line, found)),
    are_ends_from(ends, window, at, line - 1)
  claim has_starts(starts, window, size, min(line + 1, found)),
    are_ends_from(ends, window, at, line)

  proof first_end_is_next(ends, window, at, line - 1)
  starts[line] = u16.wrap(at + 1 + masks.first_set_bit(ends))
  ends = masks.clear_first_set_bit(ends)
}
