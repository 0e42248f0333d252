// Holds each patch, each ring, the center line and the ends to the drawing's tolerances.
//
// Each comparison asks whether a value is within its limit, so that a NaN would never pass.
import parallel
import ./centering { Centered }
import ./cone { CenterLine }
import ./ends { Ends, Figure, Standing }
import ./grid { Grid, quarters }
import ./shape { Parts, Shape }
import ./spots { enough_points }
import ./survey { Survey, Tally }
import ./too_long/signs { Signs }

pub type MinPoints = Int where it >= 1, "must be at least 1"

pub data Limits {
  max_dent: F64,
  max_ovalness: F64,
  max_tilt: F64? = none,  // of each end if they're measured, and otherwise of the center line
  max_length_error: F64? = none,
  max_diameter_error: F64? = none,
  min_points: MinPoints,
  spikes: Size = 0,  // how many of a patch's points may be out of tolerance, up to half of them
}

// A patch that's deeper than this is part of any dent or bulge that it touches, even if it's sound.
pub fn Limits.flank_depth(self) -> F64 { @max_dent / 2.0 }

// A quick look accepts patches that could hide a dent, and warns of them.
pub fn Limits.is_quick_look(self) -> Bool { @min_points < enough_points }

// `unknown` is for a ring that has no shape.
pub type Cause = local | oval | size | bend | unknown
pub type Side = inward | outward

pub data Fault {
  cause: Cause,
  side: Side,
  deviation: F64,  // of the point that's furthest to that side
  depth: F64?,     // from its ring's shape, if that's over the limit
}

// A thin patch has too few points or, unless it's a quick look, an empty quarter.
pub type Finding = skipped | thin | sound | faulty(Fault)

// What the smooth shape of a patch's ring comes to in that patch.
fn smooth_parts(centered: Centered, grid: Grid, patch: Size) -> Parts? {
  shape = try centered.shapes[patch / grid.sectors]
  mean = try centered.survey.patches[patch].mean()
  shape.parts_around(mean.direction, grid.sectors)
}

pub fn finding_at(
  centered: Centered,
  spots: [F64?],
  grid: Grid,
  limits: Limits,
  patch: Size,
) -> Finding {
  if not grid.is_required[patch] { return :skipped }
  if not limits.is_quick_look() and centered.survey.has_empty_quarter(grid, patch) { return :thin }
  judge_patch(
    centered.survey.patches[patch],
    smooth_parts(centered, grid, patch),
    limits,
    spots[patch],
  )
}

// A patch is as deep as its mean or its deepest spot, whichever is further from the smooth shape.
fn depth_of(tally: Tally, smooth: Parts?, spot: F64?) -> F64? {
  of_mean = (try tally.mean()).deviation - (try smooth).total()
  if spot is some(depth) and (depth.abs() > of_mean.abs() or depth.is_nan()) {
    depth
  } else {
    of_mean
  }
}

fn judge_patch(tally: Tally, smooth: Parts?, limits: Limits, spot: F64? = none) -> Finding {
  if tally.points() < limits.min_points { return :thin }

  if depth_of(tally, smooth, spot) is some(depth) and not (depth.abs() <= limits.max_dent) {
    side = side_of(depth)
    deviation = F64(if side is :outward { tally.highest } else { tally.lowest })
    return :faulty(Fault { cause: :local, side, deviation, depth: depth.abs() })
  }

  // If most of a patch's points are out, they're the wall and not spikes.
  if tally.out_of_tolerance <= min(limits.spikes, tally.acceptable) { return :sound }
  deviation = tally.worst()
  cause = if smooth is some(parts) { main_cause(deviation, parts) } else { :unknown }
  :faulty(Fault { cause, side: side_of(deviation), deviation, depth: none })
}

fn side_of(deviation: F64) -> Side {
  if deviation > 0.0 { :outward } else { :inward }
}

// Returns the part that pushes furthest in the deviation's direction.
fn main_cause(deviation: F64, parts: Parts) -> Cause {
  var cause = Cause.local, largest = (deviation - parts.total()) * deviation.sign()
  for (other, amount) in [
    (Cause.oval, parts.oval),
    (Cause.size, parts.size),
    (Cause.bend, parts.shift),
  ] {
    push = amount * deviation.sign()
    if push > largest { (cause, largest) = (other, push) }
  }

  cause
}

pub fn Limits.is_too_oval(self, shape: Shape) -> Bool { not (shape.ovalness() <= @max_ovalness) }

pub fn Limits.is_too_tilted(self, line: CenterLine) -> Bool {
  @max_tilt is some(limit) and not (line.tilt() <= limit)
}

// A figure that wasn't measured can't show anything either.
fn standing_of(measured: Figure?, limit: F64?) -> Standing {
  figure = measured else return :too_close
  if limit is some(most) { figure.against(most) } else { :within }
}

fn Limits.has_figure(self, measured: Ends?, standing: Standing) -> Bool {
  ends = measured else return false
  standing_of(ends.length, @max_length_error) == standing
    or standing_of(ends.bottom.size, @max_diameter_error) == standing
    or standing_of(ends.top.size, @max_diameter_error) == standing
    or standing_of(ends.bottom.tilt, @max_tilt) == standing
    or standing_of(ends.top.tilt, @max_tilt) == standing
}

// Whether a required patch is in a ring with no shape, so that nobody can say if it's dented.
pub fn is_unmeasured(centered: Centered, grid: Grid, patch: Size) -> Bool {
  grid.is_required[patch] and centered.shapes[patch / grid.sectors] is none
}

// How many required patches could hide a dent.
fn count_doubtful(survey: Survey, grid: Grid) -> Size {
  claim result == range_list(0, grid.size()).count(patch => is_doubtful(survey, grid, patch))

  var count = 0
  for patch, is_required in grid.is_required {
    invariant count == range_list(0, patch).count(earlier => is_doubtful(survey, grid, earlier))

    is_sparse = survey.patches[patch].points() < enough_points
    if is_required and (is_sparse or survey.has_empty_quarter(grid, patch)) { count += 1 }
  }

  count
}

pub table Verdict | exit_code: u8 {
  passed          | 0
  failed          | 1
  incomplete      | 3
}

pub data Judgment {
  findings: List<Finding>,
  flanks: List<Side?>,  // each patch's side, if it's deeper than the flank depth
  doubtful: Size,       // how many patches a quick look warns of
  too_long: Signs,
  verdict: Verdict,
}

// A gap in the scan comes before a fault, since it can move the center line, and scanning again
// costs less than rerolling.
pub fn judge(
  centered: Centered,
  spots: [F64?],
  ends: Ends?,
  grid: Grid,
  limits: Limits,
  too_long: Signs,
) -> Judgment {
  require centered.survey.patches.size == grid.size(), centered.shapes.size == grid.rings
  require spots.size == grid.size(), centered.survey.is_seen.size == grid.size() * quarters

  claim result.too_long == too_long
  claim (result.verdict is :incomplete)
    == (not too_long.are_absent() or not is_fully_scanned(centered, ends, grid, limits))
  claim (result.verdict is :passed)
    == (too_long.are_absent()
      and is_fully_scanned(centered, ends, grid, limits)
      and is_within_limits(centered, spots, ends, grid, limits))

  // The findings, from which the places are listed, name just the patches that are at fault.
  claim result.findings.size == grid.size() and every patch, finding in result.findings {
    tally = centered.survey.patches[patch]
    has_enough = has_enough_at(centered.survey, grid, limits.min_points, patch)
    (finding is :thin) == (grid.is_required[patch] and not has_enough)
      and (finding is :faulty(_))
        == (grid.is_required[patch]
          and has_enough
          and not (tally.out_of_tolerance <= limits.spikes
            and tally.out_of_tolerance <= tally.acceptable
            and is_smooth_at(centered, spots, grid, limits, patch)))
  }

  // A quick look warns of just the patches that the default minimum wouldn't accept.
  claim result.doubtful
    == if limits.min_points >= 50 {
      0
    } else {
      range_list(0, grid.size()).count(patch => is_doubtful(centered.survey, grid, patch))
    }

  findings =
    parallel.filled_by(grid.size(), patch => finding_at(centered, spots, grid, limits, patch))
  has_gap = findings.any(finding => finding is :thin)
    or any patch in 0..grid.size() { is_unmeasured(centered, grid, patch) }
    or too_long.has_any()
    or limits.has_figure(ends, :too_close)
  has_fault = findings.any(finding => finding is :faulty(_))
    or centered.shapes.any(found => found is some(shape) and limits.is_too_oval(shape))
    or (ends is none and limits.is_too_tilted(centered.line))
    or limits.has_figure(ends, :over)

  verdict: Verdict = if has_gap or not centered.is_settled {
    :incomplete
  } else if has_fault {
    :failed
  } else {
    :passed
  }

  flanks = parallel.filled_by(grid.size(), patch => {
    smooth = smooth_parts(centered, grid, patch)
    depth = try depth_of(centered.survey.patches[patch], smooth, spots[patch])
    if depth.abs() > limits.flank_depth() { some(side_of(depth)) } else { none }
  })

  doubtful = if limits.is_quick_look() { count_doubtful(centered.survey, grid) } else { 0 }
  Judgment { findings, flanks, doubtful, too_long, verdict }
}

spec fn is_fully_scanned(centered: Centered, measured: Ends?, grid: Grid, limits: Limits) -> Bool {
  survey = centered.survey
  centered.is_settled
    and if measured is some(ends) { are_decided(ends, limits) } else { true }
    and every patch in 0..grid.size() {
      if grid.is_required[patch] {
        has_enough_at(survey, grid, limits.min_points, patch)
          and centered.shapes.get(patch / grid.sectors) is some(some(_))
      }
    }
}

spec fn are_decided(ends: Ends, limits: Limits) -> Bool {
  is_decided(ends.length, limits.max_length_error)
    and is_decided(ends.bottom.size, limits.max_diameter_error)
    and is_decided(ends.top.size, limits.max_diameter_error)
    and is_decided(ends.bottom.tilt, limits.max_tilt)
    and is_decided(ends.top.tilt, limits.max_tilt)
}

// Whether a figure was measured, and its whole margin is on one side of any limit.
spec fn is_decided(measured: Figure?, limit: F64?) -> Bool {
  Figure { error, margin } = measured else return false
  most = limit else return true
  error.abs() + margin <= most or error.abs() - margin > most
}

pub spec fn are_within(ends: Ends, limits: Limits) -> Bool {
  is_within(ends.length, limits.max_length_error)
    and is_within(ends.bottom.size, limits.max_diameter_error)
    and is_within(ends.top.size, limits.max_diameter_error)
    and is_within(ends.bottom.tilt, limits.max_tilt)
    and is_within(ends.top.tilt, limits.max_tilt)
}

spec fn is_within(measured: Figure?, limit: F64?) -> Bool {
  Figure { error, margin } = measured else return false
  most = limit else return true
  error.abs() + margin <= most
}

// From a minimum of 50 on, each quarter needs a point too, unless a skipped area overlaps it.
spec fn has_enough_at(survey: Survey, grid: Grid, min_points: Int, patch: Int) -> Bool {
  survey.patches.get(patch) is some(tally)
    and tally.acceptable + tally.out_of_tolerance >= min_points
    and (min_points < 50 or every quarter in 0..quarters {
      survey.is_seen.get(patch * quarters + quarter) == true or grid.excuses(patch, quarter)
    })
}

spec fn is_doubtful(survey: Survey, grid: Grid, patch: Int) -> Bool {
  grid.is_required.get(patch) == true and not has_enough_at(survey, grid, 50, patch)
}

spec fn is_within_limits(
  centered: Centered,
  spots: [F64?],
  measured: Ends?,
  grid: Grid,
  limits: Limits,
) -> Bool {
  is_upright = if limits.max_tilt is some(limit) { centered.line.tilt() <= limit } else { true }
  is_round = every found in centered.shapes {
    if found is some(shape) { shape.ovalness() <= limits.max_ovalness }
  }

  is_smooth = every patch in 0..grid.size() {
    if grid.is_required[patch]
        and centered.survey.patches.get(patch) is some(tally)
        and centered.shapes.get(patch / grid.sectors) is some(some(shape))
        and tally.mean() is some(mean) {
      tally.out_of_tolerance <= limits.spikes
        and tally.out_of_tolerance <= tally.acceptable
        and (mean.deviation - shape.parts_around(mean.direction, grid.sectors).total()).abs()
          <= limits.max_dent
        and if spots.get(patch) is some(some(depth)) {
          depth.abs() <= limits.max_dent
        } else {
          true
        }
    }
  }

  is_round
    and is_smooth
    and if measured is some(ends) { are_within(ends, limits) } else { is_upright }
}

// Whether a patch's mean and its spot are both close enough to its ring's shape, if it has one.
spec fn is_smooth_at(
  centered: Centered,
  spots: [F64?],
  grid: Grid,
  limits: Limits,
  patch: Int,
) -> Bool {
  some(some(shape)) = centered.shapes.get(patch / grid.sectors) else return true
  tally = centered.survey.patches.get(patch) else return true
  mean = tally.mean() else return true
  (mean.deviation - shape.parts_around(mean.direction, grid.sectors).total()).abs()
      <= limits.max_dent
    and if spots.get(patch) is some(some(depth)) { depth.abs() <= limits.max_dent } else { true }
}
