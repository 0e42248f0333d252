// Compares the reading of whole texts with `parse`, which is the plain version.
import random { Rng }
import ./helpers { one_of, points_of }
import ./pools { pool_columns }

// What follows the text looks like more of it, as it does in a buffer that's being reused.
fn part_of(text: [u8], unit: Unit = :mm) -> Part {
  var part = Part {}, reader = EvenReader.new(), buffer = concat([text, "1\n2.0 3.0 4.0\n"])
  buffer.grow_by(slack, 0)
  part.read(buffer, text.size, unit, edit reader)
  pool_columns(edit part.blocks)
  part
}

fn expect_same_as_parse(text: [u8], unit: Unit) {
  part = part_of(text, unit)
  var headings = List<Heading>()
  plain = parse(text, unit, edit headings) catch bad {
    expect part.bad_line == bad and part.headings == headings
    return
  }

  expect part.bad_line is none and part.lines == text.count(byte => byte == '\n')
  expect points_of(part.blocks) == points_of([plain]) and part.headings == headings
}

fn is_packed(text: [u8]) -> Bool { part_of(text).blocks.all(block => block.xs is :packed(_)) }

fn even_text(edit rng: Rng, lines: Size) -> List<u8> {
  separator = one_of(edit rng, [" ", "\t", ",", ";"])
  ending = one_of(edit rng, ["\n", "\r\n", " -1204 17 255 3\n", " 0.5\r\n"]).replace(" ", separator)
  columns = List.filled_by(3, _ => {
    middle = one_of(edit rng, [0.0, 0.0, 0.0, -999.0, 9999.0, 99_000_000.0, -5_800_000.0])
    (middle, one_of(edit rng, [0.5, 20.0, 20_000.0]), rng.between(1, 4))
  })

  var text = ""
  for _ in 0..lines {
    numbers = columns.map(((middle, reach, places)) => {
      (middle + reach * (2.0 * rng.float() - 1.0).powi(5)).to_fixed(places)
    })

    text.add(numbers.join(separator) + ending)
  }

  text.into_bytes()
}

test "even lines are packed, and give the same points" (seed: u32, lines: u8, unit: Unit) {
  var rng = random.new(seed)
  text = even_text(edit rng, lines)
  expect_same_as_parse(text, unit)
  expect is_packed(text)
}

test "damaged lines are read or refused as the plain version does" (seed: u32, unit: Unit) {
  var rng = random.new(seed)
  for _ in 0..10 {
    var text = even_text(edit rng, rng.between(1, 20))
    at = rng.below(text.size)
    byte = if rng.chance(0.8) {
      one_of(edit rng, "-+.,; \t\r\n#/:07".bytes)
    } else {
      u8(rng.below(256))
    }

    text.replace_range(at, at + rng.below(2), List.filled(rng.below(3), byte))
    expect_same_as_parse(text, unit)
  }
}

// Whatever ends a line or damages a file, the point after it mustn't go uncounted.
test "a line is refused if a control character could hide another in it" (seed: u32) {
  var rng = random.new(seed)
  lines = even_text(edit rng, rng.between(2, 40)).utf8_lossy().split('\n').map(line => "{line}")
  for control in [0, '\r', u8(rng.between(0, 8)), u8(rng.between(11, 31))] {
    at = rng.below(lines.size - 2)
    front = one_of(edit rng, ["{lines[at]}", "{lines[at]}", " {lines[at]}", "# x y z", "//X,Y,Z"])
    joined = "{front}{Char(control)}{lines[at + 1]}"
    text = (lines[..at] + [joined] + lines[at + 2..]).join("\n")
    expect part_of(text).bad_line == BadLine { number: at + 1, problem: :control }
  }
}

test "no byte anywhere in a line is misread" {
  line = each("-1.25 123.5 -54321.0625 7\n", "1234.5,-0.0,12345678.9\r\n")
  at = each(0..line.size)
  for byte in 0..256 {
    var text = line.repeat(2).into_bytes()
    text[line.size + at] = u8(byte)
    expect_same_as_parse(text, :m)
  }
}

test "an odd line among even ones is read or refused as the plain version does" {
  odd = each(
    "-.5 2.0 3.0 4",
    ".5 2.0 3.0 4",
    "--1.5 2.0 3.0 4",
    "0-1.5 2.0 3.0 4",
    "1.0 2.0 3.0 ,4",
    "1.0 2.0 3.0",
    "123456789.0 2.0 3.0 4",
    "-9999999.9 2.0 3.0 4",
    "# 1.0 2.0 3.0 4",
    "x y z 4",
    "1",
    "12 ",
    "12345678",
  )

  expect_same_as_parse("{each("1.0", "99999999.9")} 2.0 3.0 4\n{odd}\n5.0 6.0 7.0 8\n", :mm)
}

test "a column is packed only if its spread fits" {
  (far, fits) = each(("107373.9999", true), ("107374.0000", false), ("429496.7296", false))
  text = "0.0000 0.0 0.0\n{far} 0.0 0.0\n-{far} 0.0 0.0\n"
  expect_same_as_parse(text, :m)
  expect is_packed(text) == fits
}

test "a text of more than a window is read, with the shortest lines or a very long one" {
  line = "1.0 2.0 3.0\n"
  middle = each(line.repeat(6000), "\n".repeat(70_000), "4.0 5.0 6.0 {"7".repeat(70_000)}\n")
  expect_same_as_parse(line + middle + each(line, "8.0 9.0 1.0", "8.0 9.0\n"), :mm)
}
