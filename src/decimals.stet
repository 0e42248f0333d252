// Reads plain decimals such as -1234.56, which are nearly all of a scan, in one pass.
import ./lines { may_start_decimal }

// A whole number of this many digits is exact as a float.
const max_digits = 15
const powers_of_ten: List<F64> = List.filled_by(max_digits + 1, places => F64(10.pow(places)))

// Returns the decimal that starts at `at`, and where it stops. Returns none if there isn't one, or
// if it has too many digits.
pub inline fn decimal_at(text: [u8], at: Size) -> (F64, Size)? {
  claim if result is some((_, end)) {
    at < end <= text.size and may_start_decimal(text[at]) and every i in at..end { text[i] != '\n' }
  }

  is_negative = text.get(at) == '-'
  start = if is_negative { at + 1 } else { at }
  var digits = u64(0)
  point = add_digits(text, start, edit digits)
  if point == start { return none }

  var end = point, places = 0
  if text.get(point) == '.' {
    end = add_digits(text, point + 1, edit digits)
    places = end - point - 1
    if places == 0 { return none }
  }

  // Both sides of the division are exact, so it gives the nearest float, as to_float does.
  if point - start + places > max_digits { return none }
  magnitude = F64(Int(digits)) / powers_of_ten[places]
  (if is_negative { -magnitude } else { magnitude }, end)
}

// Returns where the digits end. The number only wraps if there are too many for the caller to use.
inline fn add_digits(text: [u8], start: Size, edit number: u64) -> Size {
  claim start <= result <= max(start, text.size) and every i in start..result { text[i].is_digit() }

  var at = start
  while at < text.size and text[at].is_digit() {
    number = (number *% 10) +% u64(text[at] - '0')
    at += 1
  }

  at
}
