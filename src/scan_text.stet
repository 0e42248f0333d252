// Turns a scan's text into blocks of points, a part at a time.
import ./points { BadLine, Block, Unit, parse }

// Parts are read side by side, so a line's number counts from the start of its own part.
pub data Part { blocks: List<Block> = [], lines: Size = 0, bad_line: Int? = none }

// Reads whole lines, and stops for good at a bad one.
pub fn Part.read(edit self, text: [u8], unit: Unit) {
  if @bad_line is not none { return }
  block = parse(text, unit, @lines) catch bad {
    @bad_line = bad.number
    return
  }

  @blocks.push(block)
  @lines += text.count(byte => byte == '\n')
}

pub fn Part.append(edit self, take next: Part) fails BadLine {
  if next.bad_line is some(number) { fail BadLine { number: @lines + number } }
  @lines += next.lines
  @blocks.append(take next.blocks)
}
