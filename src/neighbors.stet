// Passes over neighboring sections of other sizes.
//
// A search settles on any cone within a tenth of the drawing's, so that a section that was rolled
// too wide still gets a report. But if neither of its ends is of the drawing's size, its points are
// set aside, and the rest are searched for a section that is.
import random
import ./cone { Cone, close_reach, rough_reach }
import ./points { Block, Point }
import ./pose { Pose }
import ./sampling { spread_sample }

const sample_size = 2048
const most_neighbors = 4

// A neighbor is 100 mm off or more, and a sample only shows its ends roughly.
const least_difference = 70.0

// The right section has a quarter of the points, or half, and a sample may show a little less.
pub table Stance | least_share: F64 {
  upright        | 0.2
  any_way        | 0.45
}

// Returns the section to check instead, if the first that was found is a neighbor.
pub fn in_place_of(
  first: Pose,
  scan: [Block],
  cone: Cone,
  stance: Stance,
  search: fn([Block]) -> Pose?,
) -> Pose? {
  var rng = random.new(0)
  var rest = spread_sample(scan, edit rng, sample_size), rough = first
  (needed, reach) = (stance.least_share * F64(rest.size), close_reach(cone))

  // In most scans, too few points are left for another section.
  if F64(rest.count(point => first.height_on(point, reach) is none)) < needed { return none }

  for passed in 0..=most_neighbors {
    // An upright section's search only finds its center line.
    pose = if stance is :upright { rough.refined(rest, cone, rough_reach(cone)) } else { rough }
    heights = rest.filter_map(point => pose.height_on(point, reach))
    if has_an_end_of(cone, pose, heights, stance) {
      if passed == 0 { return none }
      if F64(heights.size) >= needed { return pose }
    }

    rest.retain(point => pose.height_on(point, reach) is none)
    if F64(rest.size) < needed { return none }
    rough = try search([Block.of(rest)])
  }

  none
}

// Whether either end of a wall, which has points at these heights, is of the drawing's size.
fn has_an_end_of(cone: Cone, pose: Pose, heights: [F64], stance: Stance) -> Bool {
  if heights.is_empty() { return false }

  // A little clutter lies on the cone further out.
  (in_order, stray) = (heights.sorted_by(height => height), heights.size / 200)
  var bottom = 2.0 * pose.radius_at(in_order[stray])
  var top = 2.0 * pose.radius_at(in_order[heights.size - 1 - stray])
  if stance is :any_way and (bottom > top) != (cone.bottom_diameter > cone.top_diameter) {
    swap(edit bottom, edit top)
  }

  bottom.is_near(cone.bottom_diameter, least_difference)
    or top.is_near(cone.top_diameter, least_difference)
}
