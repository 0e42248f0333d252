// Adjusts the center line until the rings' centers lie along it.
//
// Each round measures every point, finds each ring's shape, and moves the line to the one that best
// fits the rings' centers. Size, ovalness and dents are already split off, so they don't pull on
// it.
import ./cone { CenterLine, Cone, rough_reach }
import ./gauge { Gauge }
import ./grid { Grid }
import ./points { Block }
import ./shape { Shape, ring_shapes }
import ./survey { Bands, Survey, survey_scan }

// The survey and the shapes were measured against this line.
pub data Centered {
  line: CenterLine,
  survey: Survey,
  shapes: List<Shape?>,
  rounds: Int,
  is_settled: Bool,
}

// Two to four rounds are usual.
const max_rounds = 20

// Whether to stop at a line that would move by `move`, after a move of `last_move`. Points at the
// edge of a patch can change sides in each round, as a regular pattern or a floor's do. The line
// then hops back and forth and gets no better, so a looser limit applies once its moves stop
// shrinking.
fn has_settled(move: F64, last_move: F64, tolerance: F64) -> Bool {
  is_hopping = move >= 0.8 * last_move
  move <= tolerance / if is_hopping { 10.0 } else { 200.0 }
}

// Rings that reach above `clear_height` may hold a floor, so they have no say, as long as two do.
pub fn center(
  scan: [Block],
  cone: Cone,
  guess: CenterLine,
  grid: Grid,
  bands: Bands,
  clear_height: F64 = F64.infinity(),
) -> Centered {
  claim result.shapes.size == grid.rings
  claim result.survey.is_of(scan, Gauge.new(cone, result.line), grid, bands)
    and result.survey.has_quarters_of(scan, Gauge.new(cone, result.line), grid, bands)

  var line = guess
  clear = grid.rings_below(F32(clear_height)).to_int_clamped(2, grid.rings)

  // From a guess, much of the wall could look like strays, so the first round takes in more.
  wide = Bands { ..bands, stray: max(bands.stray, rough_reach(cone)) }
  rough_shapes =
    ring_shapes(survey_scan(scan, Gauge.new(cone, line), grid, wide, is_rough: true), grid)
  if drift_of(rough_shapes[..clear], grid) is some(drift) { line = follow(line, drift) }

  var rounds = 1, last_move = F64.infinity()
  loop {
    rounds += 1
    survey = survey_scan(scan, Gauge.new(cone, line), grid, bands)
    shapes = ring_shapes(survey, grid)
    drift = drift_of(shapes[..clear], grid)
      else return Centered { line, survey, shapes, rounds, is_settled: false }

    move = drift.largest(cone.length)
    is_settled = has_settled(move, last_move, bands.tolerance)
    if is_settled or rounds == max_rounds {
      return Centered { line, survey, shapes, rounds, is_settled }
    }

    line = follow(line, drift)
    last_move = move
  }
}

// A shift that changes steadily with height.
data Trend { at_bottom: F64, slope: F64 }

fn Trend.at(self, height: F64) -> F64 { @at_bottom + @slope * height }

// How the rings' centers stray from the center line, toward 0 and 90 degrees.
data Drift { toward_0: Trend, toward_90: Trend }

fn Drift.largest(self, length: F64) -> F64 {
  max(
    @toward_0.at(0.0).hypot(@toward_90.at(0.0)),
    @toward_0.at(length).hypot(@toward_90.at(length)),
  )
}

// Returns none unless at least two rings have a shape.
fn drift_of(shapes: [Shape?], grid: Grid) -> Drift? {
  var toward_0 = List<(F64, F64)>(), toward_90 = List<(F64, F64)>()
  for ring, found in shapes {
    shape = found else continue
    height = grid.height_at(F64(ring) + 0.5)
    toward_0.push((height, shape.shift_0))
    toward_90.push((height, shape.shift_90))
  }

  if toward_0.size < 2 { return none }
  Drift { toward_0: trend_of(toward_0), toward_90: trend_of(toward_90) }
}

// Fits a straight line to pairs of a height and a shift, by least squares.
fn trend_of(pairs: [(F64, F64)]) -> Trend {
  mean_height = pairs.sum(((height, _)) => height) / F64(pairs.size)
  mean_shift = pairs.sum(((_, shift)) => shift) / F64(pairs.size)
  slope = pairs.sum(((height, shift)) => (height - mean_height) * shift)
    / pairs.sum(((height, _)) => (height - mean_height).powi(2))
  Trend { at_bottom: mean_shift - slope * mean_height, slope }
}

// Moves a line onto the rings' centers. Its bottom stays on the ground.
fn follow(line: CenterLine, drift: Drift) -> CenterLine {
  axes = line.axes()
  shift =
    axes.toward_0.scale(drift.toward_0.at_bottom) + axes.toward_90.scale(drift.toward_90.at_bottom)
  along = axes.up
    + axes.toward_0.scale(drift.toward_0.slope)
    + axes.toward_90.scale(drift.toward_90.slope)
  rise = shift.dot(line.ground.up) / along.dot(line.ground.up)
  CenterLine.new(line.bottom + shift - along.scale(rise), along, line.ground, line.zero)
}
