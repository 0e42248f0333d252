// Finds roughly how a section lies, in any direction, from a sample that may be half clutter.
//
// A cone is fitted through each of many sets of six points. Those that lie closest to the sample
// are then fitted to all of it that's near them, and the best one wins. Nothing here uses the
// scan's axes, so a scan that's turned gives the same pose, turned.
import parallel
import random { Rng }
import vectors { vec3 }
import ./cone { Axes, Cone, close_reach, rough_reach }
import ./equations { Equations }
import ./neighbors { pose_in_place_of }
import ./points { Block, Point }
import ./pose { Offset, Pose }
import ./sampling { spread_sample }

const sample_size = 2048
const set_size = 6
const sets_in_a_batch = 256
const batches_at_once = 4
const most_sets = 16_384

// The search goes on until this many sets should have been all wall. Most of those lead to it.
const enough_sets_on_wall = 100.0

data Candidate { pose: Pose, support: F64 }

// Returns none if no cone within a tenth of the drawing's diameters is found.
pub fn find_pose(scan: [Block], cone: Cone) -> Pose? {
  first = try best_pose(scan, cone)
  pose_in_place_of(first, scan, cone, rest => best_pose(rest, cone)) else first
}

fn best_pose(scan: [Block], cone: Cone) -> Pose? {
  var rng = random.new(0)  // The same scan always gets the same answer.
  sample = spread_sample(scan, edit rng, sample_size).filter(point => point.length().is_finite())
  if sample.size < set_size { return none }

  // Thinned like this, a small thing with many points can't outvote the wall.
  spaced = thinned(sample, (cone.radius_at(cone.length / 2.0) * cone.length).sqrt() / 25.0)
  (wide, close) = (rough_reach(cone), close_reach(cone))
  rough = try search(sample, spaced, cone, wide)

  // One cone can run roughly through two sections that lie in line, and then fits neither closely.
  on_rough = rough.support(spaced, cone, close)
  if on_rough >= 0.7 * rough.support(spaced, cone, wide) { return rough }
  closer = search(sample, spaced, cone, close) else return rough
  if closer.support(spaced, cone, close) > 1.2 * on_rough { closer } else { rough }
}

// Only the points within `reach` of a cone speak for it.
fn search(sample: [Point], spaced: [Point], cone: Cone, reach: F64) -> Pose? {
  var best: Candidate? = none, batches = 0
  while batches * sets_in_a_batch < most_sets {
    found = parallel.filled_by(
      batches_at_once,
      i => best_of_batch(sample, spaced, cone, reach, batches + i),
    )
    best = (found + [best]).filter_map(one => one).max_by(one => one.support)
    batches += batches_at_once

    share = (best?.support else 0.0) / F64(spaced.size)
    if F64(batches * sets_in_a_batch) * share.powi(set_size) >= enough_sets_on_wall { break }
  }

  best?.pose
}

fn thinned(points: [Point], spacing: F64) -> List<Point> {
  var kept = List<Point>()
  for point in points {
    if kept.all(other => (other - point).length_squared() > spacing * spacing) { kept.push(point) }
  }

  kept
}

fn best_of_batch(
  sample: [Point],
  spaced: [Point],
  cone: Cone,
  reach: F64,
  batch: Int,
) -> Candidate? {
  var rng = random.stream(0, batch), poses = List<Pose>()
  for _ in 0..sets_in_a_batch {
    set = List.filled_by(set_size, _ => sample[rng.below(sample.size)])
    if pose_through(set, cone, edit rng) is some(pose) { poses.push(pose) }
  }

  pose =
    (try poses.max_by(rough => rough.support(spaced, cone, reach))).refined(spaced, cone, reach)
  if is_like(pose, cone) {
    Candidate { pose, support: pose.support(spaced, cone, reach) }
  } else {
    none
  }
}

// Five points fix a cone of the drawing's taper, and the sixth checks it.
fn pose_through(set: [Point], cone: Cone, edit rng: Rng) -> Pose? {
  var origin = set[0]
  for point in set { origin += (point - set[0]).scale(1.0 / F64(set.size)) }

  // The points of a long section tend to lie along its center line, and a short one's across it.
  (first, second) = (set[1] - set[0], set[2] - set[0])
  axes = Axes.around(if rng.chance(0.5) { first } else { first.cross(second) }, second)
  var pose = Pose.as_drawn(cone, origin, axes)
  for _ in 0..8 {
    var equations = Equations.new<5>()
    for point in set {
      Offset { x, y, height, miss } = pose.offset(point)
      equations.add([x, y, x * height, y * height, 1.0], miss)
    }

    [shift_x, shift_y, lean_x, lean_y, size] = equations.solve()
    pose = pose.moved(vec3(shift_x, shift_y, 0.0), vec3(lean_x, lean_y, 1.0), size)
  }

  fits = set.all(point => pose.offset(point).miss.abs() <= rough_reach(cone) / 4.0)
  if fits and is_like(pose, cone) { pose } else { none }
}

// NaN is like nothing.
fn is_like(pose: Pose, cone: Cone) -> Bool {
  (bottom, top) = (cone.bottom_diameter, cone.top_diameter)
  0.9 * min(bottom, top) <= 2.0 * pose.radius <= 1.1 * max(bottom, top)
}
