// Averages a scan's points in cells that are much smaller than patches.
//
// A ring is cut into strips that go all the way around, and each strip into cells.
import parallel
import ./gauge { Gauge, Readings }
import ./grid { Grid }
import ./points { Block }
import ./survey { Bands, Mean, is_in_a_patch }

// A patch is this many cells across each way, so 100 points leave few of them empty.
pub const cells_across = 8

// A point's offset is how far across its cell it lies, from 0 to 1.
data Hit { strip: u32, column: u32, offset: F32, deviation: F32 }
data Cell { points: u32 = 0, offset_sum: F32 = 0.0, deviation_sum: F32 = 0.0 }

pub type Strip { cells: List<Cell> }

// One for each cell from 0 degrees on, which is none if the cell has no points.
pub fn Strip.means(self) -> List<Mean?> {
  List.filled_by(@cells.size, column => {
    cell = @cells[column]
    if cell.points == 0 { return none }
    some(Mean {
      deviation: F64(cell.deviation_sum) / F64(cell.points),
      direction: (F64(column) + F64(cell.offset_sum) / F64(cell.points)) / F64(@cells.size),
    })
  })
}

const blocks_in_a_batch = 16

// Returns every ring's strips from the bottom up, with the points that a survey counts in its
// patches. The strips of a ring that isn't wanted have no cells.
pub fn survey_strips(
  scan: [Block],
  gauge: Gauge,
  grid: Grid,
  bands: Bands,
  is_wanted: [Bool],
) -> List<Strip> {
  require is_wanted.size == grid.rings

  var strips = List.filled_by(grid.rings * cells_across, strip => {
    columns = if is_wanted[strip / cells_across] { grid.sectors * cells_across } else { 0 }
    Strip { cells: List.filled(columns, Cell {}) }
  })

  if not is_wanted.has(true) { return strips }

  // The cells are too many for each core to have its own, so one core adds up what they all find.
  for batch in scan.chunks(blocks_in_a_batch) {
    found = parallel.map(batch, block => find_hits(gauge.measure(block), grid, bands, is_wanted))
    for hits in found {
      for hit in hits {
        edit cell = strips[hit.strip].cells[hit.column]
        cell.points += 1
        cell.offset_sum += hit.offset
        cell.deviation_sum += hit.deviation
      }
    }
  }

  strips
}

fn find_hits(readings: Readings, grid: Grid, bands: Bands, is_wanted: [Bool]) -> List<Hit> {
  (strips, columns) = (grid.rings * cells_across, grid.sectors * cells_across)
  var hits = List<Hit>()
  hits.reserve(readings.size())
  for index in 0..readings.size() {
    reading = readings.at(index)
    strip = (grid.rings_below(reading.height) * F64(cells_across)).to_int_clamped(0, strips - 1)
    if not (is_wanted[strip / cells_across] and is_in_a_patch(reading, grid, bands)) { continue }

    // As with patches, the very top belongs to the last strip, and a whole turn to the last column.
    around = reading.direction * F32(columns)
    column = around.to_int_clamped(0, columns - 1)
    offset = around - F32(column)
    hits.push(Hit { strip: u32(strip), column: u32(column), offset, deviation: reading.deviation })
  }

  hits
}
