// A scan's points, and the text that they're read from.
//
// Each line has x, y and z, and then any other columns, such as a color. Blanks, commas or
// semicolons separate them. Empty lines and those that begin with # or // hold no point. A scanner
// writes "nan" where its beam didn't return, and that's still a point, which will be excluded.
import vectors { Vec3, vec3 }

pub type Point = Vec3<F64>

pub table Unit | millimeters: F64 {
  mm           | 1.0
  m            | 1000.0
}

// Some of a scan's points, in millimeters. Each coordinate has its own list, for SIMD to load from.
pub type Block {
  pub readonly xs: List<F64> = [],
  pub readonly ys: List<F64> = [],
  pub readonly zs: List<F64> = [],
} where ys.size == xs.size, zs.size == xs.size

pub fn Block.of(points: [Point]) -> Block {
  Block { xs: points.map(p => p.x), ys: points.map(p => p.y), zs: points.map(p => p.z) }
}

pub fn Block.size(self) -> Size { @xs.size }

pub fn Block.point(self, index: Size) -> Point {
  require index < @size()

  vec3(@xs[index], @ys[index], @zs[index])
}

pub fn point_count(scan: [Block]) -> Int { scan.sum(block => block.size()) }

pub data BadLine { number: Int }

BadLine is Shown {
  fn text(self) -> LogLine { "line {@number}: expected three numbers, for x, y and z" }
}

// Reads whole lines of a scan, which come after `lines_before` others.
pub fn parse(text: [u8], unit: Unit, lines_before: Size = 0) -> Block fails BadLine {
  var xs = List<F64>(), ys = List<F64>(), zs = List<F64>(), number: Int = lines_before
  lines = if lines_before == 0 { text.strip_prefix(byte_order_mark) else text } else { text }
  for untrimmed in lines.split('\n') {
    number += 1
    line = untrimmed.trim()
    if line.is_empty() or line.starts_with("#") or line.starts_with("//") { continue }
    point = parse_point(line) else fail BadLine { number }
    xs.push(point.x * unit.millimeters)
    ys.push(point.y * unit.millimeters)
    zs.push(point.z * unit.millimeters)
  }

  Block { xs, ys, zs }
}

const byte_order_mark = "\u{feff}"
const blanks = ascii_set(" \t")
const separators = ascii_set(" \t,;")

fn parse_point(line: [u8]) -> Point? {
  (x, after_x, from_y) = try parse_column(line)
  (y, after_y, from_z) = try parse_column(from_y)
  (z, after_z, _) = try parse_column(from_z)

  // With mixed separators, the decimal commas of "1,5 2,5 3,5" would be read as 1, 5 and 2.
  if after_y != after_x or (after_z is not none and after_z != after_x) { return none }
  vec3(x, y, z)
}

// Returns the first column's number, the separator after it and the other columns.
fn parse_column(columns: [u8]) -> (F64, u8?, [u8])? {
  end = columns.find_in(separators) else columns.size
  number = try parse_number(columns[..end])
  rest = columns[columns.skip(end, blanks)..]
  match rest.first() {
    none => (number, none, rest)
    some(mark) if mark is ',' | ';' => (number, mark, rest[rest.skip(1, blanks)..])
    else => (number, ' ', rest)
  }
}

fn parse_number(word: [u8]) -> F64? { word.to_float() else word.to_inf_or_nan() }
