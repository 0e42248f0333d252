// Finds a section however it lies, and decides which end is the bottom and where 0 degrees is.
import ./cone { Axes, CenterLine, Cone, Zero, scan_axes }
import ./end_zones { find_rims }
import ./grid { Grid }
import ./lips { widest_gap }
import ./points { Block }
import ./pose { Pose }
import ./pose_search { find_pose }
import ./position { Mark }
import ./rims { Rim }
import ./survey { Bands }

const furthest_mark = 300.0

pub data FarMark {}

FarMark is Shown {
  fn text(self) -> LogLine {
    "--mark is over {furthest_mark} mm from both rims; it's in millimeters, whatever --unit is"
  }
}

// The line is a guess, whose ground is the bottom rim's plane.
pub data Found { line: CenterLine, bottom: Rim, top: Rim }

// Up to this height, there should be no floor or other clutter on the cone.
pub fn Found.clear_height(self) -> F64 { (@top.middle - @bottom.middle).length() + F64(widest_gap) }

// Returns none if the scan has nothing like the cone in it.
pub fn find_section(scan: [Block], cone: Cone, mark: Mark?, grid: Grid, bands: Bands) -> Found? {
  var pose = try find_pose(scan, cone)

  // The steps go by the report's sectors.
  zero = zero_of(pose, mark)
  pose.axes = CenterLine { bottom: pose.origin, ground: pose.axes, zero }.axes()

  (bottom, top) = bottom_first(try find_rims(scan, pose, grid, bands), cone, mark)
  ground = Axes.around(-bottom.outward, pose.axes.toward_0)
  Found {
    line: CenterLine.new(bottom.middle, top.middle - bottom.middle, ground, zero),
    bottom,
    top,
  }
}

fn zero_of(pose: Pose, mark: Mark?) -> Zero {
  up = pose.axes.up
  if mark is some(Mark { place }) {
    // A mark that's on the center line is on no side, and nor is one that's absurdly far away.
    if 1.0 <= (place - pose.origin).cross(up).length() < F64.infinity() { return :place(place) }
  }

  :direction(if up.z.abs() >= up.xy().length() { scan_axes.toward_0 } else { scan_axes.up })
}

fn bottom_first(rims: (Rim, Rim), cone: Cone, mark: Mark?) -> (Rim, Rim) {
  (one, other) = rims
  is_in_order = if mark is some(Mark { place }) {
    (to_one, to_other) = (one.distance_to(place), other.distance_to(place))
    if not (to_one <= furthest_mark or to_other <= furthest_mark) { fail FarMark {} }
    to_one <= to_other
  } else {
    (one.radius > other.radius) == (cone.bottom_diameter > cone.top_diameter)
  }

  if is_in_order { (one, other) } else { (other, one) }
}
