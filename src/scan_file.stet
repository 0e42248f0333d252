// Reads a scan from a file or a pipe, parsing it on all cores.
import cores
import io
import streams
import system
import ./even_lines { EvenReader }
import ./points { BadLine, Block, Unit, pool_columns }
import ./scan_text { Part, slack }

const byte_order_mark = "\u{feff}"

// Up to here a file is read like a pipe, since one that the system makes up may misstate its size.
const small_file = 1 << 16

// For a smaller file, huge pages would only cost memory.
const worth_huge_pages = 100_000_000

// Each core takes a stretch of a file, and reads it in pieces that stay in its cache.
data Cuts { stretch: Size where it > 0, piece: Size where it > 0 }

// A piece is a little under two of the windows that are parsed at once, so no scrap is left over.
fn Cuts.new(file_size: Size) -> Cuts {
  Cuts { stretch: (file_size / 128).clamp(1 << 20, 16 << 20), piece: 127 << 10 }
}

// Reads standard input if there's no path.
pub fn read_scan(path: Path?, unit: Unit) -> List<Block> {
  opened = if path is some(name) { some(io.open(name)) } else { io.open_stdin() }
  file = take opened else return read_in_order(io.stdin(), unit)
  stat = file.stat()
  if stat.kind is :file and stat.size > small_file {
    if stat.size > worth_huge_pages { cores.use_huge_pages() }
    read_file(file, stat.size, unit, Cuts.new(stat.size))
  } else {
    read_in_order(file.into_reader(), unit)
  }
}

fn read_file(file: io.File, size: Size, unit: Unit, cuts: Cuts) -> List<Block> {
  starts = List.filled_by(size.ceil_div(cuts.stretch), index => index * cuts.stretch)
  whole = cores.fold(
    starts,
    :in_order,
    Part {},
    start => read_stretch(file, size, start, unit, cuts),
    (edit whole, take part) => whole.append(part),
  )

  whole.blocks
}

// Reads the lines that begin in the stretch.
fn read_stretch(file: io.File, size: Size, start: Size, unit: Unit, cuts: Cuts) -> Part {
  next_start = min(start + cuts.stretch, size)
  var at = if start == 0 { 0 } else { line_start(file, start, next_start) }
  if at == next_start { return Part {} }

  end = line_start(file, next_start, size)
  var part = Part {}, reader = EvenReader.new()
  var buffer = List.filled(min(cuts.piece, end - at) + slack, u8(0))
  while at < end {
    count = min(buffer.size - slack, end - at)
    fill(file, at, edit buffer[..count])
    last = if at + count == end { some(count - 1) } else { buffer[..count].find_last('\n') }
    if last is some(index) {
      mark = if at == 0 { mark_size(buffer[..count]) } else { 0 }
      part.read(buffer[mark..], index + 1 - mark, unit, edit reader)
      at += index + 1
    } else {
      buffer.grow_by(min(count, end - at - count), 0)
    }
  }

  pool_columns(edit part.blocks)
  part
}

// Where the first line begins from `from` on, or `end` if none does before that.
fn line_start(file: io.File, from: Size, end: Size) -> Size {
  var buffer = [u8(0); 1024]
  for at in from - 1..end by 1024 {
    count = min(buffer.size, end - at)
    fill(file, at, edit buffer[..count])
    if buffer[..count].find('\n') is some(index) { return at + index + 1 }
  }

  end
}

// Like a Reader, this fails if the file has become shorter.
fn fill(file: io.File, at: Size, edit buffer: [u8]) {
  if file.read_at(at, edit buffer) < buffer.size { fail file.error(:busy) }
}

fn mark_size(text: [u8]) -> Size {
  if text.starts_with(byte_order_mark) { byte_order_mark.size } else { 0 }
}

type Source { reader: io.Reader, lines: streams.LineReader }
type Batch { text: List<u8>, is_first: Bool }

// Returns about a megabyte of whole lines, or none at the end of the input.
fn Source.next(edit self) -> Batch? {
  is_first = @lines.number == 0
  if not @lines.next(() => @reader.next()) { return none }
  Batch { text: @lines.take_line_with_ending(), is_first }
}

fn read_in_order(take reader: io.Reader, unit: Unit) -> List<Block> {
  (whole, _) = cores.fold_stream(
    Source { reader, lines: streams.LineReader.new_batching(system.no_limit) },
    Source.next,
    :in_order,
    Part {},
    (take batch) => {
      var part = Part {}, even = EvenReader.new(), buffer = take batch.text
      (start, end) = (if batch.is_first { mark_size(buffer) } else { 0 }, buffer.size)
      buffer.grow_by(slack, 0)
      part.read(buffer[start..], end - start, unit, edit even)
      pool_columns(edit part.blocks)
      part
    },
    (edit whole, take part) => whole.append(part),
  )

  whole.blocks
}
