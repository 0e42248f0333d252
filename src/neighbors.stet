// Passes over neighboring sections of other sizes.
//
// A search settles on any cone within a tenth of the drawing's, so that a section that was rolled
// too wide still gets a report. But if neither of its ends is of the drawing's size, its points are
// set aside, and the rest are searched for a section that is.
import random
import ./cone { CenterLine, Cone, close_reach, rough_reach }
import ./points { Block, Point }
import ./pose { Pose }
import ./position { Position }
import ./sampling { spread_sample }

const sample_size = 2048
const most_neighbors = 4

// A neighbor is 100 mm off or more, and a sample only shows its ends roughly.
const least_difference = 70.0

// The right section has a quarter of the points, or half, and a sample may show a little less.
table least_share(position: Position) -> F64 {
  :standing(_) => 0.2
  :unknown(_)  => 0.45
}

// Returns the center line to check instead, if the first that was found is a neighbor's.
//
// It's a wall's size that tells a neighbor, and a line has none. So a pose is fitted around each,
// and the answer is the line of that closer fit.
pub fn line_in_place_of(
  first: CenterLine,
  scan: [Block],
  cone: Cone,
  base: F64,
  search: fn([Block]) -> CenterLine?,
) -> CenterLine? {
  fitted = try in_place_of(pose_around(first, cone), scan, cone, :standing(base), rest => {
    pose_around(try search(rest), cone)
  })

  CenterLine.through(fitted.origin, fitted.origin + fitted.axes.up, base)
}

fn pose_around(line: CenterLine, cone: Cone) -> Pose {
  axes = line.axes()
  Pose.as_drawn(cone, line.bottom + axes.up.scale(cone.length / 2.0), axes)
}

// The same for a section that may lie any way. A mark has no say in which one is checked.
pub fn pose_in_place_of(
  first: Pose,
  scan: [Block],
  cone: Cone,
  search: fn([Block]) -> Pose?,
) -> Pose? {
  in_place_of(first, scan, cone, :unknown(none), search)
}

fn in_place_of(
  first: Pose,
  scan: [Block],
  cone: Cone,
  position: Position,
  search: fn([Block]) -> Pose?,
) -> Pose? {
  var rng = random.new(0)
  var rest = spread_sample(scan, edit rng, sample_size), rough = first
  (needed, reach) = (least_share(position) * F64(rest.size), close_reach(cone))

  // In most scans, too few points are left for another section.
  if F64(rest.count(point => first.height_on(point, reach) is none)) < needed { return none }

  for passed in 0..=most_neighbors {
    // A standing section's pose still has the drawing's size, and not its own.
    pose = if position is :standing(_) {
      rough.refined(rest, cone, rough_reach(cone))
    } else {
      rough
    }

    heights = rest.filter_map(point => pose.height_on(point, reach))
    if has_an_end_of(cone, pose, heights, position) {
      if passed == 0 { return none }
      if F64(heights.size) >= needed { return pose }
    }

    rest.retain(point => pose.height_on(point, reach) is none)
    if F64(rest.size) < needed { return none }
    rough = try search([Block.of(rest)])
  }

  none
}

// Whether either end of a wall, which has points at these heights, is of the drawing's size.
fn has_an_end_of(cone: Cone, pose: Pose, heights: [F64], position: Position) -> Bool {
  if heights.is_empty() { return false }

  // A little clutter lies on the cone further out.
  (in_order, stray) = (heights.sorted_by(height => height), heights.size / 200)
  var bottom = 2.0 * pose.radius_at(in_order[stray])
  var top = 2.0 * pose.radius_at(in_order[heights.size - 1 - stray])
  if position is :unknown(_) and (bottom > top) != (cone.bottom_diameter > cone.top_diameter) {
    swap(edit bottom, edit top)
  }

  bottom.is_near(cone.bottom_diameter, least_difference)
    or top.is_near(cone.top_diameter, least_difference)
}
