// Why each line of a file is read once, wherever its stretches and pieces are cut.
part of scan_file

spec fn points_between(contents: [u8], from: Int, to: Int) -> Int {
  start = if from == 0 { text_start(contents) } else { from }
  if 0 <= start <= to <= contents.size { points_in_text(contents[start..to]) } else { 0 }
}

// Where the first line begins from `from` on.
spec fn next_line(contents: [u8], from: Int) -> Int {
  claim is_between_lines(contents, result)
  claim if 0 <= from <= contents.size {
    from <= result and every at in from..result { not is_between_lines(contents, at) }
  }

  decreases contents.size - from

  if not (0 <= from < contents.size) { return contents.size }
  if is_between_lines(contents, from) { from } else { next_line(contents, from + 1) }
}

proof fn stretches_join(contents: [u8], from: Int, at: Int, to: Int) {
  require 0 <= from <= at <= to <= contents.size, is_between_lines(contents, at)
  claim points_between(contents, from, to)
    == points_between(contents, from, at) + points_between(contents, at, to)

  if at > 0 {
    cut_keeps_points(contents, if from == 0 { text_start(contents) } else { from }, at, to)
  }
}

proof fn piece_is_next(contents: [u8], first: Int, at: Int, piece: [u8], taken: Int, mark: Int) {
  require 0 <= first <= at, at + piece.size <= contents.size, piece == contents[at..at + piece.size]
  require 0 < taken <= piece.size,
    is_between_lines(contents, at),
    is_between_lines(contents, at + taken)
  require mark == if at == 0 { text_start(piece) } else { 0 }
  claim mark <= taken
    and points_between(contents, first, at + taken)
      == points_between(contents, first, at) + points_in_text(piece[mark..taken])

  stretches_join(contents, first, at, at + taken)
}

spec fn is_stretch(part: Part, contents: [u8], start: Int, cuts: Cuts) -> Bool {
  part.bad_line is not none
    or part.points() == points_between(
      contents,
      next_line(contents, start),
      next_line(contents, start + cuts.stretch),
    )
}

proof fn stretches_add_up(parts: [Part], contents: [u8], cuts: Cuts) {
  require every index, part in parts {
    part.bad_line is none and is_stretch(part, contents, index * cuts.stretch, cuts)
  }

  claim parts.sum(part => part.points())
    == points_between(contents, 0, next_line(contents, parts.size * cuts.stretch))

  if parts.size > 0 {
    last = parts.size - 1
    stretches_add_up(parts[..last], contents, cuts)
    stretches_join(
      contents,
      0,
      next_line(contents, last * cuts.stretch),
      next_line(contents, parts.size * cuts.stretch),
    )
  }
}
