// Picks a section out of points that are nearly all clutter, by its outline as seen from above.
//
// The points are cut into level slabs, and each slab into squares. A square that has points votes
// for all that are a radius away, and the circle's center gets the most votes. This is known as a
// Hough transform. Since squares vote and not points, a densely scanned wall of the hall gains
// nothing.
import parallel
import ./cone { Cone }
import ./points { Point }

const slab_count = 16

type Square = (Int, Int)

// Returns a point from each square on each slab's best circle. `side` is a square's.
pub fn on_outlines(points: [Point], cone: Cone, base: F64, side: F64) -> List<Point> {
  thickness = cone.length / F64(slab_count)
  slabs = points.group_by(point => ((point.z - base) / thickness).to_int_clamped(0, slab_count - 1))
  parallel
    .map(slabs.entry_list(), slab => {
      on_outline(slab.value, cone.radius_at((F64(slab.key) + 0.5) * thickness), side)
    })
    .flatten()
}

fn on_outline(points: [Point], radius: F64, side: F64) -> List<Point> {
  squares = Map.of_pairs(points.filter_map(point => (try square_of(point, side), point)))
  steps = steps_to_circle(radius / side)
  var votes = Map<Square, Int>()
  for (x, y), _ in squares {
    for (right, up) in steps { votes.increment((x - right, y - up)) }
  }

  best = votes.entry_list().max_by(entry => entry.value) else return []
  (x, y) = best.key
  steps.filter_map(((right, up)) => squares.get((x + right, y + up)))
}

// Returns none for a point that's not a number, or absurdly far away.
fn square_of(point: Point, side: F64) -> Square? {
  far = 1 << 52
  (try (point.x / side).floor().to_int(-far, far), try (point.y / side).floor().to_int(-far, far))
}

// From a circle's center to each square on it.
fn steps_to_circle(radius: F64) -> List<Square> {
  reach = radius.ceil().to_int() else panic("a radius is finite")
  var steps = List<Square>()
  for right in -reach..=reach {
    for up in -reach..=reach {
      if F64(right).hypot(F64(up)).is_near(radius, 0.5) { steps.push((right, up)) }
    }
  }

  steps
}
