import random
import system { FakeDisk }
import vectors { vec3 }
import ./bad_lines { LineProblem }
import ./helpers { points_of }
import ./points { Point }

with Fs, Disk, FileInfo, FileControl = FakeDisk.new()

fn points_in_file(text: Str, cuts: Cuts, lost_bytes: Size = 0) -> List<Point> {
  io.save("scan", text)
  points_of(read_file(io.open("scan"), text.size + lost_bytes, :mm, cuts))
}

test "each line is read once, wherever the file is cut" {
  cuts = Cuts { stretch: each(1, 2, 5, 9, 10, 1500, 9000), piece: each(1, 7, 9000) }
  text = "\u{feff}1 2 3\n\n4 5 6 {"x".repeat(2100)}\r\n# 0 0 0\n7 8 9{each("", "\n")}"
  expect points_in_file(text, cuts)
    == [vec3(1.0, 2.0, 3.0), vec3(4.0, 5.0, 6.0), vec3(7.0, 8.0, 9.0)]
}

test "the first bad line is reported by its number, wherever the file is cut" {
  cuts = Cuts { stretch: each(1..30), piece: each(1, 7, 100) }
  bad = each("4 5", "1", "x y z", "\u{feff}4 5 6")
  expect points_in_file("1 2 3\n\n{bad}\n7 8 9\nx\n", cuts) fails BadLine {
    number: 3,
    problem: :no_point,
  }
}

test "only the first line that isn't empty or a comment names the columns, wherever it's cut" {
  cuts = Cuts { stretch: each(1..30), piece: each(1, 7, 100) }
  front = "{each("", byte_order_mark)}{each("", "# hall 2\n\r\n// by hand\n")}X,Y,Z\n"
  expect points_in_file("{front}1,2,3\n", cuts) == [vec3(1.0, 2.0, 3.0)]
  expect points_in_file("{front}\nX,Y,Z\n1,2,3\n", cuts) fails BadLine {
    number: front.count("\n") + 2,
    problem: :no_point,
  }
}

test "a file that has become shorter isn't taken for a whole scan" {
  expect points_in_file("1 2 3\n", Cuts.new(12), lost_bytes: 6) fails io.Error { reason: :busy, .. }
}

test "a byte order mark is passed over in a stream too" {
  io.save("scan", "\u{feff}//X,Y,Z\n1 2 3\n")
  expect read_in_order(io.reader("scan"), :mm).sum(block => block.size()) == 1
}

// Each point's x is its line's number, so a line that's lost, repeated or moved shows.
test "numbered lines come back once and in order, from a file or a stream" (seed: u32) {
  var rng = random.new(seed), text = "", expected = List<Point>()
  if rng.chance(0.3) { text.add(byte_order_mark) }
  (odd_share, lines) = (rng.float().powi(6), rng.below(200))
  for number in 1..=lines {
    kind = if rng.chance(odd_share) { rng.below(4) } else { 4 }
    text.add(match kind {
      0 => " \r\n"
      1 => "# {number}.0 2.0 3.0\n"
      2 => "{number} 2 3e0 {"7".repeat(rng.below(1500))}\n"
      else => "{number}.0 2.0 3.0\n"
    })

    if kind >= 2 { expected.push(vec3(F64(number), 2.0, 3.0)) }
  }

  if rng.chance(0.5) { _ = text.pop() }
  cuts = Cuts { stretch: rng.between(20, 2000), piece: rng.between(20, 2000) }
  expect points_in_file(text, cuts) == expected
  expect points_of(read_in_order(io.reader("scan"), :mm, batch_size: cuts.piece)) == expected
}

test "a point that was cut down to its first digits isn't skipped as a count" {
  cuts = Cuts { stretch: each(1..20), piece: each(1, 100) }
  (text, number, problem) = each(
    ("1 2 3\n0", 2, LineProblem.no_point),
    ("x y z\n1 2 3\n1\n4 5 6\n", 3, :no_point),
    ("2\n1 2 3\n0", 3, :early_count(1, 1)),
    ("0\n3\n1 2 3\n1\n4 5 6\n", 4, :early_count(2, 2)),
  )

  expect points_in_file(text, cuts) fails BadLine { number, problem }
}

type Line = point | count(Int) | names | comment | junk

// The plain version of where an export's headings may stand, which goes a line at a time.
fn first_bad_line(lines: [Line]) -> Int? {
  var count_line: Int? = none, owed = 0, points = 0, is_first = true
  for index, line in lines {
    match line {
      :comment => continue
      :junk => return index + 1
      :names => if not is_first { return index + 1 }
      :point => (points, owed) = (points + 1, owed - 1)
      :count(count) => {
        if owed > 0 or (count_line is none and points > 0) { return index + 1 }
        if owed < 0 { return count_line }
        (count_line, owed) = (index + 1, count)
      }
    }

    is_first = false
  }

  if owed == 0 { none } else { count_line }
}

// Half of these are sound exports, and the rest have a line added, lost or changed.
fn export_lines(edit rng: random.Rng) -> List<Line> {
  var lines: List<Line> = if rng.chance(0.3) { [:names] } else { [] }
  has_counts = rng.chance(0.8)
  for _ in 0..rng.between(1, 5) {
    count = rng.below(30) * rng.below(2)
    if has_counts { lines.push(:count(count)) }
    lines.grow_by(count, :point)
  }

  for _ in 0..rng.between(1, 4) { lines.insert(rng.below(lines.size + 1), :comment) }
  if rng.chance(0.5) {
    odd: List<Line> = [:point, :count(rng.below(3)), :names, :comment, :junk]
    at = rng.below(lines.size)
    lines.replace_range(at, at + rng.below(2), [odd[rng.below(odd.size)]])
  }

  lines
}

test "an export is read or refused as it would be a line at a time" (seed: u32) {
  var rng = random.new(seed), text = "", expected = List<Point>()
  lines = export_lines(edit rng)
  for index, line in lines {
    if line is :point { expected.push(vec3(F64(index), 2.0, 3.0)) }
    text.add(match line {
      :point => "{index}.0 2.0 3.0 -1203 90\n"
      :count(count) => "{count}{" ".repeat(rng.below(2))}\n"
      :names => "X Y Z\n"
      :comment => if rng.chance(0.5) { "\n" } else { "# 7\n" }
      :junk => "1.0 north 3.0\n"
    })
  }

  if rng.chance(0.5) { _ = text.pop() }
  cuts = Cuts { stretch: rng.between(1, 500), piece: rng.between(1, 500) }
  if first_bad_line(lines) is some(number) {
    expect points_in_file(text, cuts) fails BadLine { number, .. }
    expect read_in_order(io.reader("scan"), :mm, cuts.piece) fails BadLine { number, .. }
  } else {
    expect points_in_file(text, cuts) == expected
    expect points_of(read_in_order(io.reader("scan"), :mm, cuts.piece)) == expected
  }
}
