// Turns a scan's text into blocks of points, a part at a time.
import ./bad_lines { BadLine }
import ./decimal_rows { window_size, window_text }
import ./even_lines { EvenReader }
import ./headings { Heading, Headings }
import ./lines { cut_keeps_points, empty_text_has_none, is_between_lines, points_in_text }
import ./parsing { Unit, parse }
import ./points { Block, point_count }

// Parts are read side by side, so their lines and points count from the start of their own part.
pub data Part {
  blocks: List<Block> = [],
  lines: Size = 0,
  headings: List<Heading> = [],
  bad_line: BadLine? = none,
}

pub spec fn Part.points(self) -> Int { @blocks.sum(block => block.size()) }

// Whether all of a text was read since `before`, or a bad line stopped that.
pub spec fn Part.has_read(self, text: [u8], before: Part) -> Bool {
  @bad_line is not none
    or (before.bad_line is none and @points() == before.points() + points_in_text(text))
}

// How many bytes of any kind have to follow the text in its buffer.
pub const slack = window_size

// Reads the whole lines in `buffer[..end]`, and stops for good at a bad one.
pub fn Part.read(edit self, buffer: [u8], end: Size, unit: Unit, edit reader: EvenReader) {
  require end + slack <= buffer.size
  claim @has_read(buffer[..end], old self)

  var at = 0
  while at < end and @bad_line is none {
    // Each window begins at a line, just where the last one ended.
    invariant is_between_lines(buffer[..end], at) and @has_read(buffer[..at], old self)

    rest = buffer[at..end]
    last = rest.first_items(window_text).find_last('\n') else {
      line = rest.first_items(rest.find_or_end('\n') + 1)
      @read_uneven(line, unit)
      proof cut_keeps_points(buffer, 0, at, at + line.size)
      at += line.size
      continue
    }

    size = last + 1
    match reader.read(buffer[at..at + window_size], size, unit) {
      some(block) => {
        @lines += block.size()
        @blocks.push(block)
      }
      none => @read_uneven(rest[..size], unit)
    }

    proof cut_keeps_points(buffer, 0, at, at + size)
    at += size
  }
}

fn Part.read_uneven(edit self, text: [u8], unit: Unit) {
  claim @has_read(text, old self)

  block = parse(text, unit, edit @headings, @lines, point_count(@blocks)) catch bad {
    @bad_line = bad
    return
  }

  @blocks.push(block)
  @lines += text.count(byte => byte == '\n')
}

// The parts that have been read so far, in order.
pub type Whole {
  blocks: List<Block> = [],
  lines: Size = 0,
  size: Size = 0,
  headings: Headings = Headings.new(),
}

pub fn Whole.new() -> Whole { Whole {} }

pub spec fn Whole.points(self) -> Int { @blocks.sum(block => block.size()) }

pub fn Whole.append(edit self, take next: Part) fails BadLine {
  claim if succeeds {
    next.bad_line is none and @points() == (old self).points() + next.points()
  }

  for Heading { label, line, points_before } in next.headings {
    @headings.add(Heading { label, line: @lines + line, points_before: @size + points_before })
  }

  if next.bad_line is some(bad) { fail BadLine { ..bad, number: @lines + bad.number } }
  @lines += next.lines
  @size += point_count(next.blocks)
  @blocks.append(take next.blocks)
}

pub fn Whole.finish(take self) -> List<Block> fails BadLine {
  claim if succeeds { result.sum(block => block.size()) == (old self).points() }

  @headings.end_station(@size)
  take @blocks
}
