// How a section lies before its ends are known, and the fitting of that to points.
import vectors { Vec3, vec3 }
import ./cone { Axes, Cone, rough_reach }
import ./equations { Equations }
import ./points { Point }

// A cone with no ends. Its radius is that at the origin, and grows by `slope` for each millimeter
// up, which may be toward either end of the section.
pub data Pose { origin: Point, axes: Axes, radius: F64, slope: F64 }

// The drawing's cone, with the middle of its length at the origin.
pub fn Pose.as_drawn(cone: Cone, origin: Point, axes: Axes) -> Pose {
  Pose {
    origin,
    axes,
    radius: cone.radius_at(cone.length / 2.0),
    slope: cone.radius_at(1.0) - cone.radius_at(0.0),
  }
}

pub fn Pose.radius_at(self, height: F64) -> F64 { @radius + @slope * height }

// Where a point is. x and y are the cosine and sine of its direction, and `miss` is outward.
pub data Offset { x: F64, y: F64, height: F64, miss: F64 }

pub inline fn Pose.offset(self, point: Point) -> Offset {
  own = @axes.from_scan(point - @origin)
  radius = own.xy().length()
  Offset { x: own.x / radius, y: own.y / radius, height: own.z, miss: radius - @radius_at(own.z) }
}

// Returns none unless the point is within `reach` of the cone.
pub fn Pose.height_on(self, point: Point, reach: F64) -> F64? {
  offset = @offset(point)
  if offset.miss.abs() <= reach { offset.height } else { none }
}

// The shift and the new direction are along the pose's own axes.
pub fn Pose.moved(self, shift: Vec3<F64>, along: Vec3<F64>, growth: F64) -> Pose {
  Pose {
    origin: @origin + @axes.to_scan(shift),
    axes: Axes.around(@axes.to_scan(along), @axes.toward_0),
    radius: @radius_at(shift.z) + growth,
    slope: @slope,
  }
}

// This is Tukey's weight, from 1 on the cone to 0 at `reach`. The origin is somewhere in the
// section, so the wall is all within a length of it.
inline fn Offset.weight(self, reach: F64, cone: Cone) -> F64 {
  if not (@miss.abs() < reach and @height.abs() <= cone.length) { return 0.0 }
  (1.0 - (@miss / reach).powi(2)).powi(2)
}

// About how many of the points lie on the cone.
pub fn Pose.support(self, points: [Point], cone: Cone, reach: F64) -> F64 {
  points.sum(point => @offset(point).weight(reach, cone))
}

// Fits the taper too, to the points within a shrinking reach. An oval is fitted along with it, or
// else a short oval section would look like a round one that leans.
pub fn Pose.refined(self, points: [Point], cone: Cone, usual_reach: F64) -> Pose {
  var pose = self, oval = (0.0, 0.0)
  for share in [2.0, 2.0, 1.0, 1.0, 1.0, 0.5, 0.5, 0.5, 0.25, 0.25] {
    reach = max(share * usual_reach, min(usual_reach, rough_reach(cone) / 4.0))
    var equations = Equations.new<8>(), weights = 0.0, heights = 0.0
    for point in points {
      var offset = pose.offset(point)
      Offset { x, y, height, .. } = offset
      (wave_0, wave_45) = (x * x - y * y, 2.0 * x * y)
      offset.miss -= oval.0 * wave_0 + oval.1 * wave_45
      weight = offset.weight(reach, cone)
      if weight == 0.0 { continue }
      terms = [x, y, x * height, y * height, 1.0, height, wave_0, wave_45]
      equations.add(terms, offset.miss, weight)
      (weights, heights) = (weights + weight, heights + weight * height)
    }

    [shift_x, shift_y, lean_x, lean_y, size, slope, oval_0, oval_45] = equations.solve()
    pose = pose.moved(vec3(shift_x, shift_y, 0.0), vec3(lean_x, lean_y, 1.0), size)
    pose.slope += slope
    pose = pose.moved(vec3(0.0, 0.0, heights / weights), vec3(0.0, 0.0, 1.0), 0.0)
    oval = (oval.0 + oval_0, oval.1 + oval_45)
  }

  pose
}
