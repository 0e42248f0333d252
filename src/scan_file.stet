// Reads a scan from a file or a pipe, parsing it on all cores.
part proofs/scan_file

import cores
import io
import streams
import system
import ./bad_lines { BadLine }
import ./even_lines { EvenReader }
import ./lines { cut_keeps_points, empty_text_has_none, is_between_lines, points_in_text }
import ./parsing { Unit }
import ./points { Block }
import ./pools { pool_columns }
import ./scan_text { Part, Whole, slack }

const byte_order_mark = "\u{feff}"

// Up to here a file is read like a pipe, since one that the system makes up may misstate its size.
const small_file = 1 << 16

// For a smaller file, huge pages would only cost memory.
const worth_huge_pages = 100_000_000

// Each core takes a stretch of a file, and reads it in pieces that stay in its cache.
data Cuts { stretch: Size where it > 0, piece: Size where it > 0 }

// A piece is a little under two of the windows that are parsed at once, so no scrap is left over.
fn Cuts.new(file_size: Size) -> Cuts {
  Cuts { stretch: (file_size / 128).clamp(1 << 20, 16 << 20), piece: 127 << 10 }
}

// Reads standard input if there's no path.
pub fn read_scan(path: Path?, unit: Unit) -> List<Block> {
  // A file is read up to its stated size, and all that was read is returned.
  claim before read_file(_, size) {
    any io.File.stat(_) returned stat { stat.size == size }
  }

  claim if succeeds {
    every read_file(_) returned blocks { identical(result, blocks) }
  }

  opened = if path is some(name) { some(io.open(name)) } else { io.open_stdin() }
  file = take opened else return read_in_order(io.stdin(), unit)
  stat = file.stat()
  if stat.kind is :file and stat.size > small_file {
    if stat.size > worth_huge_pages { cores.use_huge_pages() }
    read_file(file, stat.size, unit, Cuts.new(stat.size))
  } else {
    read_in_order(file.into_reader(), unit)
  }
}

fn read_file(file: io.File, size: Size, unit: Unit, cuts: Cuts) -> List<Block> {
  claim never uses files except [files.read]

  // If the file doesn't change meanwhile, there's a point for each of its lines that has one.
  claim every contents: List<u8> {
    if succeeds and io.holds(file.name, contents) and contents.size == size {
      result.sum(block => block.size()) == points_in_text(contents[text_start(contents)..])
    }
  }

  starts = List.filled_by(size.ceil_div(cuts.stretch), index => index * cuts.stretch)
  joined = cores.fold(
    starts,
    :in_order,
    Joined.new(),
    start => read_stretch(file, size, start, unit, cuts),
    (edit joined, take part) => joined.append(part),
  )

  spec read = joined.parts
  prove read.size == starts.size
  prove every contents: List<u8> {
    if io.holds(file.name, contents) and contents.size == size {
      every index, part in read { is_stretch(part, contents, index * cuts.stretch, cuts) }
    }
  }

  prove every contents: List<u8> {
    if io.holds(file.name, contents) and contents.size == size {
      read.sum(part => part.points())
        == points_between(contents, 0, next_line(contents, read.size * cuts.stretch))
    }
  } by {
    stretches_add_up(read, contents, cuts)
  }

  joined.whole.finish()
}

// The parts that have been read so far. Only proofs keep them apart.
type Joined { whole: Whole, parts: ProofOnly<List<Part>> }
  claim @whole.points() == @parts.sum(part => part.points())
  claim every part in @parts { part.bad_line is none }

fn Joined.new() -> Joined { Joined { whole: Whole.new(), parts: proof_only([]) } }

fn Joined.append(edit self, take part: Part) fails BadLine {
  claim if succeeds { identical(@parts, old @parts + [part]) }

  parts: ProofOnly<List<Part>> = proof_only(@parts + [part])
  @whole.append(part)
  @parts = parts
}

// Reads the lines that begin in the stretch.
fn read_stretch(file: io.File, size: Size, start: Size, unit: Unit, cuts: Cuts) -> Part {
  require start < size
  claim every contents: List<u8> {
    if succeeds and io.holds(file.name, contents) and contents.size == size {
      is_stretch(result, contents, start, cuts)
    }
  }

  next_start = min(start + cuts.stretch, size)
  var at = if start == 0 { 0 } else { line_start(file, start, next_start) }
  proof empty_text_has_none()
  if at == next_start { return Part {} }

  end = line_start(file, next_start, size)
  var part = Part {}, reader = EvenReader.new()
  var buffer = List.filled(min(cuts.piece, end - at) + slack, u8(0))
  spec first = at
  while at < end {
    invariant first <= at <= end
    invariant every contents: List<u8> {
      if io.holds(file.name, contents) and contents.size == size {
        first == next_line(contents, start)
          and end == next_line(contents, next_start)
          and is_between_lines(contents, at)
          and (part.bad_line is not none or part.points() == points_between(contents, first, at))
      }
    }

    count = min(buffer.size - slack, end - at)
    fill(file, at, edit buffer[..count])
    last = if at + count == end { some(count - 1) } else { buffer[..count].find_last('\n') }
    if last is some(index) {
      mark = if at == 0 { mark_size(buffer[..count]) } else { 0 }
      part.read(buffer[mark..], index + 1 - mark, unit, edit reader)
      prove every contents: List<u8> {
        if io.holds(file.name, contents) and contents.size == size {
          points_between(contents, first, at + index + 1)
            == points_between(contents, first, at) + points_in_text(buffer[mark..index + 1])
        }
      } by {
        piece_is_next(contents, first, at, buffer[..count], index + 1, mark)
      }

      at += index + 1
    } else {
      buffer.grow_by(min(count, end - at - count), 0)
    }
  }

  pool_columns(edit part.blocks)
  part
}

// Where the first line begins from `from` on, or `end` if none does before that.
fn line_start(file: io.File, from: Size, end: Size) -> Size {
  require 0 < from <= end
  claim if succeeds { from <= result <= end }
  claim every contents: List<u8> {
    if succeeds and io.holds(file.name, contents) and end <= contents.size {
      result == min(next_line(contents, from), end)
    }
  }

  var buffer = [u8(0); 1024]
  var at = from - 1
  while at < end {
    invariant every contents: List<u8> {
      if io.holds(file.name, contents) {
        at == from - 1 or (at <= contents.size and every i in from - 1..at { contents[i] != '\n' })
      }
    }

    count = min(buffer.size, end - at)
    fill(file, at, edit buffer[..count])
    prove every contents: List<u8> {
      if io.holds(file.name, contents) {
        at + count <= contents.size and every i in at..at + count { contents[i] == buffer[i - at] }
      }
    }

    if buffer[..count].find('\n') is some(index) { return at + index + 1 }
    at += count
  }

  end
}

// Like a Reader, this fails if the file has become shorter.
fn fill(file: io.File, at: Size, edit buffer: [u8]) {
  claim every contents: List<u8> {
    if succeeds and io.holds(file.name, contents) and buffer.size > 0 {
      at + buffer.size <= contents.size and buffer == contents[at..at + buffer.size]
    }
  }

  if file.read_at(at, edit buffer) < buffer.size { fail file.error(:busy) }
}

// A file's text begins after any byte order mark.
spec fn text_start(contents: [u8]) -> Int {
  if contents.size >= 3 and contents[0] == 0xef and contents[1] == 0xbb and contents[2] == 0xbf {
    3
  } else {
    0
  }
}

fn mark_size(text: [u8]) -> Size {
  claim result == text_start(text)

  if text.starts_with(byte_order_mark) { byte_order_mark.size } else { 0 }
}

type Source { reader: io.Reader, lines: streams.LineReader }
type Batch { text: List<u8>, is_first: Bool }

// Returns a batch of whole lines, or none at the end of the input.
fn Source.next(edit self) -> Batch? {
  is_first = @lines.number == 0
  if not @lines.next(() => @reader.next()) { return none }
  Batch { text: @lines.take_line_with_ending(), is_first }
}

fn read_in_order(take reader: io.Reader, unit: Unit, batch_size: Size = 1 << 20) -> List<Block> {
  (whole, _) = cores.fold_stream(
    Source { reader, lines: streams.LineReader.new_batching(system.no_limit, batch_size) },
    Source.next,
    :in_order,
    Whole.new(),
    (take batch) => read_batch(batch, unit),
    (edit whole, take part) => whole.append(part),
  )

  whole.finish()
}

fn read_batch(take batch: Batch, unit: Unit) -> Part {
  claim result.has_read(
    batch.text[if batch.is_first { text_start(batch.text) } else { 0 }..],
    Part {},
  )

  var part = Part {}, even = EvenReader.new(), buffer = take batch.text
  (start, end) = (if batch.is_first { mark_size(buffer) } else { 0 }, buffer.size)
  buffer.grow_by(slack, 0)
  part.read(buffer[start..], end - start, unit, edit even)
  pool_columns(edit part.blocks)
  part
}
