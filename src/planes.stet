// Fits a plane to the edges of a flat rim, which are the points where its sectors stop.
//
// A shadow stops some sectors short, and clutter carries others on. So of many planes through three
// sectors, the one that suits most of them wins, and is then fitted to just those that agree.
import random
import ./equations { Equations }
import ./lips { Spacing }
import ./medians { select }
import ./points { Point }

pub data Plane { height: F64 = 0.0, slope_0: F64 = 0.0, slope_90: F64 = 0.0 }

pub fn Plane.past(self, point: Point) -> F64 {
  point.z - @height - @slope_0 * point.x - @slope_90 * point.y
}

fn Plane.through(points: [Point]) -> Plane {
  var equations = Equations.new<3>()
  for point in points { equations.add([1.0, point.x, point.y], point.z) }
  [height, slope_0, slope_90] = equations.solve()
  Plane { height, slope_0, slope_90 }
}

fn Plane.miss(self, points: [Point], quorum: Size) -> F64 {
  quorum_distance(points, quorum, point => @past(point))
}

// The distance that a quorum of the points are within, to either side.
pub fn quorum_distance(points: [Point], quorum: Size, past: fn(Point) -> F64) -> F64 {
  var distances = points.map(point => past(point).abs())
  select(edit distances, quorum - 1)
}

pub fn fit_plane(edges: [Point], quorum: Size, spacing: Spacing) -> Plane {
  Spacing { step, shortfall } = spacing
  planes = planes_among(edges)
  closest = planes.min_by(plane => plane.miss(edges, quorum)) else panic("there are planes")
  unevenness = closest.miss(edges, quorum)
  if unevenness > step { return closest.refitted(edges, 2.0 * unevenness) }

  // The end is flat. A plane that tips into a shallow shadow can be just as close as the true one,
  // but it leaves wall past it elsewhere. Stray points are left out, or it would rest on those.
  wall = edges.filter(edge => closest.past(edge) <= 3.0 * step)
  resting = planes.min_by(plane => wall.sum(edge => {
    past = plane.past(edge)
    if past > 0.0 { 4.0 * min(past, step) } else { min(-past, step) }
  })) else panic("there are planes")

  // A sector stops this far short without any shadow. That's a whole step if the scan is in lines.
  unshadowed = max(step / 2.0, 2.6 * shortfall)
  resting.refitted(edges, max(resting.miss(edges, quorum), unshadowed))
}

fn Plane.refitted(self, points: [Point], reach: F64) -> Plane {
  Plane.through(points.filter(point => @past(point).abs() <= reach))
}

const planes_to_try = 400

fn planes_among(points: [Point]) -> List<Plane> {
  var rng = random.new(0), planes: List<Plane> = [Plane { height: points[0].z }]
  for _ in 0..planes_to_try {
    plane = Plane.through(rng.sample(points, 3))
    if plane.past(points[0]).is_finite() { planes.push(plane) }
  }

  planes
}
