// Finds the deepest spot in each patch, whose mean can be under a quarter of a dent's depth.
//
// A spot is half a patch across, and its depth is the median of its cells'. That's about 90% of the
// depth of a smooth dent that's two patches across. Unlike a fitted curve, a median doesn't
// overshoot at a sharp edge, and lone points don't move it.
import parallel
import ./cells { cells_across, map_rings }
import ./centering { Centered }
import ./cone { Cone }
import ./gauge { Gauge }
import ./grid { Grid }
import ./medians { median, median_in_place, noise_of }
import ./points { Block }
import ./relief { Relief }
import ./shape { Shape }
import ./survey { Bands }

// With fewer points than this, too many of a patch's cells are empty.
pub const enough_points = 50

// These are in cells.
const spot_radius = 2
const surroundings_radius = 5
const noise_radius = 12
const fewest_in_a_spot = 4
const most_in_a_corner = 6

pub data CloseLook {
  shapes: List<Shape?>,  // the rings' shapes, put right where a wide dent had bent them
  spots: List<F64?>,     // the depth of each patch's deepest spot, which is positive outward
}

// A spot is only reported if it's deeper than `least_depth`, and stands out from the noise.
pub fn look_closely(
  scan: [Block],
  cone: Cone,
  centered: Centered,
  grid: Grid,
  bands: Bands,
  least_depth: F64,
) -> CloseLook {
  require centered.shapes.size == grid.rings
  claim result.spots.size == grid.size() and result.shapes.size == grid.rings

  // A close look has no say in whether the scan is complete.
  claim every ring, shape in result.shapes { (shape is none) == (centered.shapes[ring] is none) }

  // Each well-scanned patch gets the wall's deepest spot there, if its ring is wanted.
  spec wanted = wanted_rings(centered, grid, least_depth)
  spec mapped = Wall.map(scan, cone, centered, grid, bands, wanted)
  claim every patch, spot in result.spots {
    if wanted[patch / grid.sectors]
        and centered.survey.patches.get(patch) is some(tally)
        and tally.points() >= enough_points {
      identical(spot, mapped.deepest_spot(patch / grid.sectors, patch % grid.sectors, least_depth))
    }
  }

  is_wanted = wanted_rings(centered, grid, least_depth)
  wall = Wall.map(scan, cone, centered, grid, bands, is_wanted)
  CloseLook {
    shapes: List.filled_by(
      grid.rings,
      ring => centered.shapes[ring].map(shape => wall.rings[ring]?.shape else shape),
    ),
    spots: parallel.filled_by(grid.size(), patch => {
      (ring, sector) = (patch / grid.sectors, patch % grid.sectors)
      if not is_wanted[ring] or centered.survey.patches[patch].points() < enough_points {
        return none
      }

      wall.deepest_spot(ring, sector, least_depth)
    }),
  }
}

// Only the rings that may have a spot are mapped, along with their neighbors.
fn wanted_rings(centered: Centered, grid: Grid, least_depth: F64) -> List<Bool> {
  require centered.survey.patches.size == grid.size(), centered.shapes.size == grid.rings
  claim result.size == grid.rings and every ring, is_wanted in result {
    every patch in 0..grid.size() {
      if is_in_or_beside(patch, ring, grid) and may_have_spot(centered, grid, patch, least_depth) {
        is_wanted
      }
    }
  }

  List.filled_by(grid.rings, ring => {
    any patch in max(ring - 1, 0) * grid.sectors..min(ring + 2, grid.rings) * grid.sectors {
      may_have_spot(centered, grid, patch, least_depth)
    }
  })
}

spec fn is_in_or_beside(patch: Int, ring: Int, grid: Grid) -> Bool {
  (ring - 1) * grid.sectors <= patch < (ring + 2) * grid.sectors
}

// A dent that's two patches across moves the mean of the patch that its middle is in by nearly a
// quarter of its depth, or more.
fn may_have_spot(centered: Centered, grid: Grid, patch: Size, least_depth: F64) -> Bool {
  tally = centered.survey.patches[patch]
  if tally.points() < enough_points { return false }
  shape = centered.shapes[patch / grid.sectors] else return false

  // Beside a door, though, the shape can bend far enough to hide that.
  is_beside_a_gap = [-1, 1].any(step => {
    sector = (patch + step).floor_mod(grid.sectors)
    centered.survey.patches[patch - patch % grid.sectors + sector].points() == 0
  })

  if is_beside_a_gap { return true }

  mean = tally.mean() else panic("the patch has points")
  depth = mean.deviation - shape.parts_around(mean.direction, grid.sectors).total()

  // Spikes to the other side could have hidden this much.
  hidden = F64(tally.out_of_tolerance + 1) * F64(tally.highest - tally.lowest) / F64(tally.points())
  depth.abs() + hidden > least_depth / 4.0
}

data Wall { grid: Grid, rings: List<Relief?> }

fn Wall.map(
  scan: [Block],
  cone: Cone,
  centered: Centered,
  grid: Grid,
  bands: Bands,
  is_wanted: [Bool],
) -> Wall {
  gauge = Gauge.new(cone, centered.line)
  Wall {
    grid,
    rings: map_rings(scan, centered.survey, gauge, grid, bands, is_wanted, (ring, strips) => {
      some(Relief.new(strips, try centered.shapes[ring]))
    }),
  }
}

// Its middle is a cell. Strips count from the bottom of the wall.
data Spot { strip: Int, column: Int, depth: F64 }

fn Wall.deepest_spot(self, ring: Int, sector: Int, least_depth: F64) -> F64? {
  (first_strip, first_column) = (ring * cells_across, sector * cells_across)
  has_deep_cell = @rings[ring] is some(relief) and relief.strips.any(depths => {
    depths.chunk(sector, cells_across).count(depth => F64(depth.abs()) > least_depth) > 0
  })

  if not has_deep_cell { return none }

  // Counting a spot's deep cells is far quicker than finding its median.
  window = @window(first_strip - spot_radius, first_column - spot_radius)
  seen = count_in_spots(window, depth => not depth.is_nan())
  deep = count_in_spots(window, depth => F64(depth.abs()) > least_depth)
  if not any i in 0..seen.size {
    seen[i] >= fewest_in_a_spot and may_be_deep(seen[i], deep[i])
  } {
    return none
  }

  var spots = List<Spot>(), depths = List.filled(spot_cells.size, 0.0)
  spots.reserve(seen.size)
  for i, count in seen {
    if count < fewest_in_a_spot { continue }
    (up, aside) = (i / cells_across, i % cells_across)
    var kept = 0
    for cell in spot_cells {
      depth = window[up * window_width + aside + cell]
      depths[kept] = F64(depth)
      kept += Int(not depth.is_nan())
    }

    if kept <= most_in_a_corner and @is_corner(first_strip + up, first_column + aside) { kept = 3 }
    depth = median_in_place(edit depths[..kept])
    spots.push(Spot { strip: first_strip + up, column: first_column + aside, depth })
  }

  extremes = [try spots.min_by(spot => spot.depth), try spots.max_by(spot => spot.depth)]
  real = extremes.filter(spot => spot.depth.abs() > least_depth and @stands_out(spot))
  real.max_by(spot => spot.depth.abs())?.depth
}

inline fn may_be_deep(seen: u8, deep: u8) -> Bool {
  2 * deep >= seen or (seen <= most_in_a_corner and deep >= 2)
}

// Where a skipped area meets an end of the section, a spot only has the cells in one quarter of it.
// Most of those are far from its middle, so it goes by the nearest three.
fn Wall.is_corner(self, strip: Int, column: Int) -> Bool {
  not (@is_required(strip - 1, column) and @is_required(strip + 1, column))
    and not (@is_required(strip, column - 1) and @is_required(strip, column + 1))
}

fn Wall.is_required(self, strip: Int, column: Int) -> Bool {
  ring = strip.floor_div(cells_across)
  sector = column.floor_div(cells_across).floor_mod(@grid.sectors)
  0 <= ring < @grid.rings and @grid.is_required[ring * @grid.sectors + sector]
}

// A window has a patch's cells and those that its spots reach beyond it, strip by strip.
const window_width = cells_across + 2 * spot_radius
type Window = [F32; window_width * window_width]

// Where the first spot's cells are in a window, from its middle outward.
const spot_cells: List<Int> = List
  .filled_by(window_width * window_width, cell => cell)
  .filter(cell => squared_distance(cell) <= spot_radius * spot_radius)
  .sorted_by(cell => squared_distance(cell))

fn squared_distance(cell: Int) -> Int {
  (up, aside) = (cell / window_width - spot_radius, cell % window_width - spot_radius)
  up * up + aside * aside
}

fn Wall.window(self, first_strip: Int, first_column: Int) -> Window {
  var window = [F32(0); window_width * window_width]
  for up in 0..window_width {
    @copy_depths(first_strip + up, first_column, edit window.chunk(up, window_width))
  }

  window
}

inline fn count_in_spots(
  window: Window,
  is_counted: fn(F32) -> Bool,
) -> [u8; cells_across * cells_across] {
  var marks = [u8(0); window_width * window_width], counts = [u8(0); cells_across * cells_across]
  for i, depth in window { marks[i] = u8(Int(is_counted(depth))) }

  // A strip's eight counts are added up together, in the bytes of one number.
  for up in 0..cells_across {
    counts.store_le64(
      up * cells_across,
      spot_cells.sum(cell => marks.load_le64(up * window_width + cell)),
    )
  }

  counts
}

// Among a wall's many spots, noise alone makes some twice as deep as itself. But it doesn't move
// the median of their surroundings by six standard errors, as a dent does.
fn Wall.stands_out(self, spot: Spot) -> Bool {
  depths = @depths_around(spot.strip, spot.column, surroundings_radius)
  noise = noise_of(@depths_around(spot.strip, spot.column, noise_radius))
  standard_error = 1.3 * noise / F64(depths.size).sqrt()  // A median's is larger than a mean's.
  spot.depth.abs() > 1.5 * noise and median(depths) * spot.depth.sign() > 6.0 * standard_error
}

// The depths of the cells in a circle that have one, strip by strip.
fn Wall.depths_around(self, strip: Int, column: Int, radius: Int) -> List<F64> {
  across = 2 * radius + 1
  var depths = List.filled(across * across, 0.0), line = List.filled(across, F32(0)), kept = 0
  for up in -radius..=radius {
    reach = (radius * radius - up * up).isqrt()
    @copy_depths(strip + up, column - reach, edit line[..2 * reach + 1])
    for depth in line[..2 * reach + 1] {
      depths[kept] = F64(depth)
      kept += Int(not depth.is_nan())
    }
  }

  depths.truncate(kept)
  depths
}

// Columns go on around the ring in both directions. A cell that wasn't mapped gets NaN.
fn Wall.copy_depths(self, strip: Int, first_column: Int, edit line: [F32]) {
  some(some(relief)) = @rings.get(strip.floor_div(cells_across)) else return line.fill(F32.nan())
  depths = relief.strips[strip.floor_mod(cells_across)]
  if depths.slice(first_column, first_column + line.size) is some(run) {
    line.copy_from(run)
  } else {
    for i, edit depth in line { depth = depths[(first_column + i).floor_mod(depths.size)] }
  }
}
