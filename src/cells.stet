// Averages a scan's points in cells that are much smaller than patches.
//
// A ring is cut into strips that go all the way around, and each strip into cells. Each cell gets
// its points in the scan's order, so its sums are the same however the work is shared out.
import parallel
import ./gauge { Gauge, Readings }
import ./grid { Grid }
import ./points { Block }
import ./rows { at_most, group_size, lanes, load_row, rows_for, rows_in_group, store_row }
import ./survey { Bands, Survey }
import ./zones { Reach, Tile, Tiling, Visit }

// A patch is this many cells across each way, so 100 points leave few of them empty.
pub const cells_across = 8

// A point's offset is how far across its cell it lies, and its rise how far up, from 0 to 1. The
// count is a float too, so that one vector instruction adds a point.
data Cell {
  points: F32 = 0.0,
  offset_sum: F32 = 0.0,
  rise_sum: F32 = 0.0,
  deviation_sum: F32 = 0.0,
}

// The cells that have points, from 0 degrees on, with each one's column and mean. Directions are in
// turns, and rises in strips from its lower edge.
pub data Strip {
  width: Size,
  columns: List<u16>,
  deviations: List<F64>,
  directions: List<F64>,
  rises: List<F32>,
}

// Joins one strip's parts from a row of tiles.
fn Strip.new(tiles: [List<Cell>], strips: Size, index: Size) -> Strip {
  width = tiles.sum(cells => cells.size / strips)
  var columns = List.filled(width, u16(0)), seen = List.filled(width, Cell {})
  var count = 0, column = u16(0)
  for cells in tiles {
    for cell in cells.chunk(index, cells.size / strips) {
      (columns[count], seen[count]) = (column, cell)
      count += Int(cell.points > 0.0)
      column += 1
    }
  }

  columns.truncate(count)
  Strip.of_cells(seen[..count], columns, width)
}

simd fn Strip.of_cells(cells: [Cell], take columns: List<u16>, width: Size) -> Strip {
  require columns.size == cells.size

  var deviations = cells.map(cell => F64(cell.deviation_sum))
  var directions = cells.map(cell => F64(cell.offset_sum))
  for i, points in cells.map(cell => F64(cell.points)) {
    deviations[i] /= points
    directions[i] = (F64(columns[i]) + directions[i] / points) / F64(width)
  }

  rises = cells.map(cell => cell.rise_sum / cell.points)
  Strip { width, columns, deviations, directions, rises }
}

// Returns what `look` makes of each wanted ring's strips, which it gets from the bottom up. They
// have the points that the survey counted in the ring's patches.
pub fn map_rings<R: Owned + Copy>(
  scan: [Block],
  survey: Survey,
  gauge: Gauge,
  grid: Grid,
  bands: Bands,
  is_wanted: [Bool],
  look: pure fn(Size, [Strip]) -> R?,
) -> List<R?> {
  require is_wanted.size == grid.rings, survey.reaches.size == scan.size

  tiling = Tiling.new(is_wanted, survey.reaches, grid)
  of_blocks = parallel.map(survey.reaches, groups => Reach.of_all(groups))
  var whole = List<R?>()
  for batch in tiling.up.chunks(tiling.spans_at_once()) {
    found = parallel.map(batch, rings => {
      tiles = parallel.map(tiling.around, sectors => {
        tile = Tile { rings, sectors }
        fill_cells(scan, tile.visits(survey.reaches, of_blocks), gauge, grid, bands, tile)
      })

      parallel.filled_by(rings.size(), index => {
        if not is_wanted[rings.first + index] { return none }
        strips = List.filled_by(cells_across, strip => {
          Strip.new(tiles, rings.size() * cells_across, index * cells_across + strip)
        })

        look(rings.first + index, strips)
      })
    })

    for index, part in take found {
      whole.grow_to(batch[index].first, none)
      whole.append(part)
    }
  }

  whole.grow_to(grid.rings, none)
  whole
}

// Returns the tile's cells strip by strip.
fn fill_cells(
  scan: [Block],
  visits: [Visit],
  gauge: Gauge,
  grid: Grid,
  bands: Bands,
  tile: Tile,
) -> List<Cell> {
  count = tile.rings.size() * tile.sectors.size() * cells_across * cells_across

  // Each lane has a spare cell for the points that don't belong, which saves a branch.
  var cells = List.filled(count + lanes, Cell {})
  cells.fill(Cell {})  // Fresh memory takes two page faults if it's read before it's written.

  var readings = Readings.new(), indexes = List<u32>()
  for index, visit in visits {
    if visits.get(index + 2) is some(later) { scan.prefetch(later.block) }
    block = scan[visit.block]
    size = min(visit.end_group * group_size, block.size()) - visit.first_group * group_size
    gauge.measure_run(block, visit.first_group * rows_in_group, size, edit readings)

    indexes.grow_to(readings.heights.size, 0)
    ahead = visits.get(index + 1) else visit
    find_cells(edit readings, grid, bands, tile, edit indexes, scan[ahead.block], ahead)
    add_points(edit cells, indexes, readings)
  }

  cells.truncate(count)
  for strip in 0..tile.rings.size() * cells_across {
    ring = grid.is_required.chunk(tile.rings.first + strip / cells_across, grid.sectors)
    for sector, is_required in ring[tile.sectors.first..tile.sectors.end] {
      if not is_required {
        cells.chunk(strip * tile.sectors.size() + sector, cells_across).fill(Cell {})
      }
    }
  }

  cells
}

// Finds each reading's cell, and replaces its height and direction by its rise and offset in that
// cell. The next visit's points are loaded into the cache meanwhile.
simd fn find_cells(
  edit readings: Readings,
  grid: Grid,
  bands: Bands,
  tile: Tile,
  edit indexes: [u32],
  next: Block,
  visit: Visit,
) {
  (strips, columns) = (u32(grid.rings * cells_across), u32(grid.sectors * cells_across))
  (low, high) = (u32(tile.rings.first * cells_across), u32(tile.rings.end * cells_across))
  (left, right) = (u32(tile.sectors.first * cells_across), u32(tile.sectors.end * cells_across))
  (stray, width) = (at_most(bands.stray), right - left)
  spare = (high - low) * width
  for row in 0..rows_for(readings.count) {
    if row % 2 == 0 and visit.first_group + row / 2 <= visit.end_group {
      next.prefetch(visit.first_group + row / 2)
    }

    (heights, deviations) = (load_row(readings.heights, row), load_row(readings.deviations, row))
    var offsets = load_row(readings.directions, row), found = [u32(0); lanes]
    var rises = [F32(0); lanes]
    for k in 0..lanes {
      // As with patches, the very top belongs to the last strip, and a whole turn to the last
      // column.
      (up, around) = (grid.rings_below(heights[k]) * F64(cells_across), offsets[k] * F32(columns))
      strip = min(u32(up.to_int_clamped(0, 1 << 24)), strips - 1)
      column = min(u32(around.to_int_clamped(0, 1 << 24)), columns - 1)
      is_on_wall = (deviations[k].abs() <= stray) & grid.has_height(heights[k])
      belongs = is_on_wall & (low <= strip) & (strip < high) & (left <= column) & (column < right)
      found[k] = if belongs {
        ((strip -% low) *% width) +% (column -% left)
      } else {
        spare +% u32(k)
      }

      rises[k] = F32(up - F64(i32.wrap(strip)))
      offsets[k] = around - F32(i32.wrap(column))
    }

    store_row(edit indexes, row, found)
    readings.replace_positions(row, rises, offsets)
  }
}

simd fn add_points(edit cells: [Cell], indexes: [u32], readings: Readings) {
  rows = rows_for(readings.count)
  for row in 0..rows {
    (found, rises, offsets, deviations) = (
      indexes.chunk(row, lanes),
      readings.heights.chunk(row, lanes),
      readings.directions.chunk(row, lanes),
      readings.deviations.chunk(row, lanes),
    )
    for k in 0..lanes {
      edit cell = cells[found[k]]
      cell.points += 1.0
      cell.offset_sum += offsets[k]
      cell.rise_sum += rises[k]
      cell.deviation_sum += deviations[k]
    }
  }
}
