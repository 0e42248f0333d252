// Reads a scan from a file or a pipe, parsing it on all cores.
import cores
import io
import streams
import system
import ./points { Block, Unit }

type Source { reader: io.Reader, lines: streams.LineReader }
type Batch { text: List<u8>, lines_before: Size }

// Returns about a megabyte of whole lines, or none at the end of the input.
fn Source.next(edit self) -> Batch? {
  lines_before = @lines.number
  if not @lines.next(() => @reader.next()) { return none }
  Batch { text: @lines.take_line_with_ending(), lines_before }
}

// Reads standard input if there's no path.
pub fn read_scan(path: Path?, unit: Unit) -> List<Block> {
  lines = streams.LineReader.new_batching(system.no_limit)
  (scan, _) = cores.fold_stream(
    Source { reader: io.reader_or_stdin(path), lines },
    Source.next,
    :in_order,
    List<Block>(),
    batch => points.parse(batch.text, unit, batch.lines_before),
    (edit scan, take block) => scan.push(block),
  )

  scan
}
