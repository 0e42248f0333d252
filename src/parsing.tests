fn read_points(text: Str, unit: Unit = :mm) -> List<Point> {
  var headings = List<Heading>()
  block = parse(text, unit, edit headings)
  expect headings == []
  List.filled_by(block.size(), index => block.point(index))
}

test "the ways that scanners write a point" {
  line = each(
    "1.5 -2 300",
    "1.5\t-2\t300\r\n",
    "  1.5   -2.000  +3e2  \n",
    "1.5,-2,300,255,0,0",
    "1.5,-2,300,Tür\t7\r\r\n",
    "1.5 ; -2 ; 300 ; wall",
    "//X,Y,Z\n\n# a comment\n1.5, -2, 300\n\n",
  )

  expect read_points(line) == [vec3(1.5, -2.0, 300.0)]
}

test "meters become millimeters" {
  expect read_points("1.5 -2 0.25", :m) == [vec3(1500.0, -2000.0, 250.0)]
}

test "a beam that didn't return is still a point" {
  points = read_points("nan NaN -nan\n1 2 3\n")
  expect points.size == 2 and points[0].x.is_nan()
}

test "a line that isn't a point stops the reading" {
  line = each("1 2", "1.", "x y", "1 2 3x", "1,,2,3", "1,5 2,5 3,5", "1 2 3,5", "1 2 3\r4 5 6")
  expect read_points("1 2 3\n\n{line}\n4 5 6\n") fails BadLine { number: 3, .. }
  var headings = List<Heading>()
  expect parse(line, :mm, edit headings, lines_before: 40) fails BadLine { number: 41, .. }
}

fn headings_in(text: Str) -> List<Heading> {
  var headings = List<Heading>()
  _ = parse(text, :mm, edit headings, lines_before: 40, points_before: 30)
  headings
}

test "the ways that scanners name the columns" {
  line = each(
    "X,Y,Z,Intensity",
    `"x";"y";"z"`,
    "x y z\r",
    "\tX\t\"y\"\tz\t\"Return number, first\"",
    `  "X" , Y , "z" ,`,
  )

  expect headings_in("1 2 3\n\n{line}\n4 5 6")
    == [Heading { label: :names, line: 43, points_before: 31 }]
}

test "names that aren't x, y and z in that order are no heading" {
  line = each(
    "Y,X,Z",
    "x,z,y",
    "x,y",
    "x,y,zenith",
    "x,y,3",
    "x,,y,z",
    "x,y;z",
    "x,y,z Intensity",
    "id,x,y,z",
    `"x,y,z"`,
    `"x,y,z`,
    `x,y,z"`,
    `""x"",y,z`,
    "'x','y','z'",
  )

  expect headings_in(line) fails BadLine { number: 41, problem: :no_point }
}

test "a count is just digits, perhaps with blanks around them" {
  (line, count) = each(("0", 0), ("1536\r", 1536), (" \t737 ", 737), ("0".repeat(30) + "2", 2))
  expect headings_in("1 2 3\n\n{line}\n4 5 6")
    == [Heading { label: :count(count), line: 43, points_before: 31 }]
}

test "a lone number that isn't just digits is no heading" {
  line = each("+2", "-2", "2.0", "2e0", "2,", "1,536", "1 536", "2 # points", "9".repeat(30))
  expect headings_in(line) fails BadLine { number: 41, problem: :no_point }
}

expect headings_in("x,y,z,i\r1,2,3,4") fails BadLine { number: 41, problem: :control }

test "every point that's written is read back" (thousandths: List<(i32, i32, i32)>) {
  points = thousandths.map(((x, y, z)) => vec3(F64(x), F64(y), F64(z)).map(n => n / 1000.0))
  text = points.map(p => "{p.x.to_fixed(3)} {p.y} {p.z.to_fixed(6)}\n").join("")
  expect read_points(text) == points
}

table Number | text: Str {
  whole      | "12"
  negative   | "-0.25"
  long       | "123456789.5"
  fine       | "0.1234567890123456"
  exponent   | "1e3"
  lost       | "nan"
  word       | "4x"
}

const gaps: [Str] = [" ", ",", ";", "\t", ", ", " ,", "\r", "\r\n", "\n", "."]

test "the fast path reads a line just as the general one does" (x: Number, y: Number, z: Number) {
  for first in gaps {
    for second in gaps {
      for third in gaps {
        text = "{x.text}{first}{y.text}{second}{z.text}{third}77\n# and more"
        if usual_line(text, 0) is some((point, end)) {
          var headings = List<Heading>()
          expect any_line(text, 0, 1, 0, edit headings) == (some(point), end)
        }
      }
    }
  }
}

test "the usual lines take the fast path" {
  line = each("1.5 -2 300", "1.5,-2,300,9,9", "1.5\t-2\t300\r")
  expect usual_line("{line}\n# and more", 0) == (vec3(1.5, -2.0, 300.0), line.size)
}
