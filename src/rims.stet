// Fits the plane of an end to where the wall stops in each sector.
//
// A shadow stops some sectors short, and clutter carries others on. So of many planes through three
// sectors, the one that suits most of them wins, and is then fitted to just those that agree.
import math { tau }
import parallel
import random
import vectors { Vec3, vec3 }
import ./cone { unit }
import ./equations { Equations }
import ./gauge { Reading }
import ./lips { Lip, Spacing }
import ./medians { median, select }
import ./points { Point }
import ./pose { Pose }

// A circle in the scan. If it has no step, it's just a guess, from which nothing is measured.
pub data Rim { middle: Point, outward: Vec3<F64>, radius: F64, step: F64? }

pub fn Rim.distance_to(self, place: Point) -> F64 {
  offset = place - @middle
  offset.dot(@outward).hypot(offset.cross(@outward).length() - @radius)
}

// The rim at the pose's upper end, given the lips of those sectors that have one.
pub fn Rim.of(lips: [Lip], sectors: Size, pose: Pose, tolerance: F64) -> Rim? {
  if lips.is_empty() { return none }

  // Which of a sector's points is the furthest depends on the plane, so that's fitted twice.
  quorum = (2 * sectors).ceil_div(3)
  var edges = parallel.map(lips, lip => edge_of(lip, Plane {}, pose))
  var plane = Plane { height: median(edges.map(edge => edge.z)) }, step: F64? = none
  spacings = lips.filter_map(lip => lip.spacing)
  if lips.size >= quorum and 2 * spacings.size > sectors {
    usual = Spacing {
      step: median(spacings.map(spacing => spacing.step)),
      shortfall: median(spacings.map(spacing => spacing.shortfall)),
    }

    rough = fit_plane(edges, quorum, usual)
    edges = parallel.map(lips, lip => edge_of(lip, rough, pose))
    plane = fit_plane(edges, quorum, usual)
    if plane.miss(edges, quorum) <= usual.step + tolerance / 2.0 { step = usual.step }
    plane.height += usual.shortfall
  }

  Rim {
    middle: pose.origin + pose.axes.up.scale(plane.height),
    outward: unit(pose.axes.to_scan(vec3(-plane.slope_0, -plane.slope_90, 1.0))),
    radius: pose.radius_at(plane.height) + median(lips.map(lip => lip.level)),
    step,
  }
}

// The point at which a lip ends, as seen from a plane. It's along the pose's axes, as planes are.
fn edge_of(lip: Lip, plane: Plane, pose: Pose) -> Point {
  distances = lip.readings.map(reading => plane.past(point_of(reading, pose)))
  var shuffled = copy distances
  furthest = select(edit shuffled, distances.size - 1 - lip.past_the_end)
  point_of(lip.readings[distances.find(furthest) else panic("it's one of them")], pose)
}

fn point_of(reading: Reading, pose: Pose) -> Point {
  (height, angle) = (F64(reading.height), F64(reading.direction) * tau)
  radius = pose.radius_at(height) + F64(reading.deviation)
  vec3(radius * angle.cos(), radius * angle.sin(), height)
}

data Plane { height: F64 = 0.0, slope_0: F64 = 0.0, slope_90: F64 = 0.0 }

fn Plane.past(self, point: Point) -> F64 {
  point.z - @height - @slope_0 * point.x - @slope_90 * point.y
}

fn Plane.through(points: [Point]) -> Plane {
  var equations = Equations.new<3>()
  for point in points { equations.add([1.0, point.x, point.y], point.z) }
  [height, slope_0, slope_90] = equations.solve()
  Plane { height, slope_0, slope_90 }
}

// The distance that a quorum of the points are within.
fn Plane.miss(self, points: [Point], quorum: Size) -> F64 {
  var distances = points.map(point => @past(point).abs())
  select(edit distances, quorum - 1)
}

fn fit_plane(edges: [Point], quorum: Size, spacing: Spacing) -> Plane {
  Spacing { step, shortfall } = spacing
  planes = planes_among(edges)
  closest = planes.min_by(plane => plane.miss(edges, quorum)) else panic("there are planes")
  unevenness = closest.miss(edges, quorum)
  if unevenness > step { return closest.refitted(edges, 2.0 * unevenness) }

  // The end is flat. A plane that tips into a shallow shadow can be just as close as the true one,
  // but it leaves wall past it elsewhere.
  resting = planes.min_by(plane => edges.sum(edge => {
    past = plane.past(edge)
    if past > 0.0 { 4.0 * min(past, step) } else { min(-past, step) }
  })) else panic("there are planes")

  // A sector stops this far short without any shadow. That's a whole step if the scan is in lines.
  unshadowed = max(step / 2.0, 2.6 * shortfall)
  resting.refitted(edges, max(resting.miss(edges, quorum), unshadowed))
}

fn Plane.refitted(self, points: [Point], reach: F64) -> Plane {
  Plane.through(points.filter(point => @past(point).abs() <= reach))
}

const planes_to_try = 400

fn planes_among(points: [Point]) -> List<Plane> {
  var rng = random.new(0), planes: List<Plane> = [Plane { height: points[0].z }]
  for _ in 0..planes_to_try {
    plane = Plane.through(rng.sample(points, 3))
    if plane.past(points[0]).is_finite() { planes.push(plane) }
  }

  planes
}
