// Reads points from a scan's text, a line at a time.
//
// Each line has x, y and z, and then any other columns, such as a color. Blanks, commas or
// semicolons separate them. Empty lines and those that begin with # or // hold no point. A scanner
// writes "nan" where its beam didn't return, and that's still a point, which will be excluded.
//
// An export also has headings, which hold no point: its column names, or each station's count. Any
// line may look like one, and src/headings decides whether it may stand there.
//
// Other columns and comments aren't read, but a control character in one is refused. It could be
// another kind of line end, or damage, and the points after it would be lost.
import vectors { vec3 }
import ./bad_lines { BadLine }
import ./decimals { decimal_at }
import ./headings { Heading, Label }
import ./lines {
  empty_text_has_none, has_point, is_between_lines, is_line_end, one_more_line, points_in_text,
}
import ./points { Block, Point }
import ./rows { lanes }

pub table Unit | millimeters: F64 {
  mm           | 1.0
  m            | 1000.0
}

// Reads whole lines of a scan, which come after `lines_before` others. Their headings are added to
// the list, as far as any bad line.
pub fn parse(
  text: [u8],
  unit: Unit,
  edit headings: List<Heading>,
  lines_before: Size = 0,
  points_before: Size = 0,
) -> Block fails BadLine {
  claim if succeeds { result.size() == points_in_text(text) }

  var xs = List<F64>(), ys = List<F64>(), zs = List<F64>()
  most_points = (text.count(byte => byte == '\n') + 1).round_up(lanes)
  xs.reserve(most_points)
  ys.reserve(most_points)
  zs.reserve(most_points)

  var number: Int = lines_before, at: Size = 0
  while at < text.size {
    invariant is_between_lines(text, min(at, text.size))
    invariant xs.size == points_in_text(text[..min(at, text.size)])

    number += 1
    (found, end) = if usual_line(text, at) is some((point, end)) {
      (some(point), end)
    } else {
      any_line(text, at, number, points_before + xs.size, edit headings)
    }

    proof one_more_line(text, at, end)
    at = end + 1
    point = found else continue
    xs.push(point.x * unit.millimeters)
    ys.push(point.y * unit.millimeters)
    zs.push(point.z * unit.millimeters)
  }

  Block.of_floats(xs, ys, zs)
}

// The fast path, for plain decimals with one character between them. Returns the point and the end
// of its line, or none to leave the line to `any_line`.
inline fn usual_line(text: [u8], at: Size) -> (Point, Size)? {
  claim if result is some((_, end)) {
    at < end and is_line_end(text, at, end) and has_point(text[at..end])
  }

  (x, after_x) = try decimal_at(text, at)
  separator = try text.get(after_x)
  if not separators.has(separator) { return none }
  (y, after_y) = try decimal_at(text, after_x + 1)
  if text.get(after_y) != separator { return none }
  (z, after_z) = try decimal_at(text, after_y + 1)

  point = vec3(x, y, z)
  (next, second) = (try text.get(after_z), try text.get(after_z + 1))
  if next == '\n' { return (point, after_z) }
  if next == '\r' and second == '\n' { return (point, after_z + 1) }
  if next != separator or separators.has(second) { return none }

  // Further columns go on to the first control character, which has to end the line.
  stop = after_z + try text[after_z..].find_in(controls)
  end = if text[stop] == '\r' { stop + 1 } else { stop }
  if text.get(end) != '\n' { return none }
  (point, end)
}

// Returns the line's point, if it has one, and the end of the line. A heading goes in the list.
fn any_line(
  text: [u8],
  at: Size,
  number: Int,
  points_before: Size,
  edit headings: List<Heading>,
) -> (Point?, Size) fails BadLine {
  claim if succeeds and result is (point, end) {
    is_line_end(text, at, end) and (point is not none) == has_point(text[at..end])
  }

  end = at + text[at..].find_or_end('\n')
  line = text[at..end].trim()
  if line.find_in(controls) is not none { fail BadLine { number, problem: :control } }
  if line.is_empty() or line.starts_with("#") or line.starts_with("//") { return (none, end) }
  if line[0] is 'x' | 'X' | '"' or line.skip(0, digits) == line.size {
    label = parse_label(line) else fail BadLine { number, problem: :no_point }
    headings.push(Heading { label, line: number, points_before })
    return (none, end)
  }

  (parse_point(line) else fail BadLine { number, problem: :no_point }, end)
}

pub inline fn is_control(byte: u8) -> Bool { (byte < ' ') & (byte != '\t') }

const controls = ascii_set_where(is_control)
const digits = ascii_set("0123456789")
const blanks = ascii_set(" \t")
pub const separators = ascii_set(" \t,;")

fn parse_point(line: [u8]) -> Point? {
  (x, y, z) = try first_columns(line)
  vec3(try parse_number(x), try parse_number(y), try parse_number(z))
}

fn parse_label(line: [u8]) -> Label? {
  if line.parse_digits(10) is some(count) { return :count(count) }
  (x, y, z) = try first_columns(line)
  if is_name(x, "x") and is_name(y, "y") and is_name(z, "z") { :names } else { none }
}

fn is_name(word: [u8], name: Str) -> Bool {
  word.equals_no_case_ascii(name) or word.equals_no_case_ascii("\"{name}\"")
}

inline fn first_columns(line: [u8]) -> ([u8], [u8], [u8])? {
  (x, after_x, from_y) = cut_column(line)
  (y, after_y, from_z) = cut_column(from_y)
  (z, after_z, _) = cut_column(from_z)

  // With mixed separators, the decimal commas of "1,5 2,5 3,5" would be read as 1, 5 and 2.
  if after_y != after_x or (after_z is not none and after_z != after_x) { return none }
  (x, y, z)
}

// Returns the first column, the separator after it and the other columns.
inline fn cut_column(columns: [u8]) -> ([u8], u8?, [u8]) {
  end = columns.find_in(separators) else columns.size
  (word, rest) = (columns[..end], columns[columns.skip(end, blanks)..])
  match rest.first() {
    none => (word, none, rest)
    some(mark) if mark is ',' | ';' => (word, mark, rest[rest.skip(1, blanks)..])
    else => (word, ' ', rest)
  }
}

fn parse_number(word: [u8]) -> F64? { word.to_float() else word.to_inf_or_nan() }
