// Says how many points a scan's text has, for the claims on reading it.

// Every line has a point, unless it's empty, a comment or just digits, or begins as column names
// do.
pub spec fn has_point(line: [u8]) -> Bool {
  opaque

  rest = line.trim()
  not (rest.size == 0 or rest[0] == '#' or (rest.size > 1 and rest[0] == '/' and rest[1] == '/'))
    and not rest.all(byte => '0' <= byte <= '9')
    and rest[0] is not 'x' | 'X' | '"'
}

pub spec fn points_in_text(text: [u8]) -> Int {
  opaque

  text.parts('\n').count(line => has_point(line))
}

// Whether a text can be cut here without cutting a line in two.
pub spec fn is_between_lines(text: [u8], at: Int) -> Bool {
  at == 0 or at == text.size or (0 < at < text.size and text[at - 1] == '\n')
}

pub spec fn may_start_decimal(byte: u8) -> Bool { byte == '-' or '0' <= byte <= '9' }

pub proof fn empty_text_has_none() { claim points_in_text([]) == 0 }

// With a decimal point, it's no count.
pub proof fn decimal_is_point(line: [u8]) {
  require line.size > 0, may_start_decimal(line[0]), line.has('.')
  claim has_point(line)
}

// A cut between lines loses no point, and makes none.
pub proof fn cut_keeps_points(text: [u8], from: Int, at: Int, end: Int) {
  require 0 <= from <= at <= end <= text.size, at == from or at == end or text[at - 1] == '\n'
  claim points_in_text(text[from..end])
    == points_in_text(text[from..at]) + points_in_text(text[at..end])

  empty_text_has_none()
  if from < at < end {
    (front, back) = (text[from..at - 1], text[at..end])
    prove text[from..end] == front + ['\n'] + back, text[from..at] == front + ['\n'] + []
  }
}

// Whether a line that goes through `at` ends at `end`.
pub spec fn is_line_end(text: [u8], at: Int, end: Int) -> Bool {
  0 <= at <= end <= text.size
    and (end == text.size or text[end] == '\n')
    and every i in at..end { text[i] != '\n' }
}

pub proof fn one_more_line(text: [u8], at: Int, end: Int) {
  require at < text.size, is_between_lines(text, at), is_line_end(text, at, end)
  claim points_in_text(text[..min(end + 1, text.size)])
    == points_in_text(text[..at]) + Int(has_point(text[at..end]))

  line = text[at..end]
  cut_keeps_points(text, 0, at, min(end + 1, text.size))
  parts_one(line, '\n')
  if end < text.size {
    prove text[at..end + 1] == line + ['\n'] + []
    empty_text_has_none()
  }
}
