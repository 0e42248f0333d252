// The ideal cone on the drawing, and where it stands in the scan. Lengths are in millimeters.
import vectors { Vec3, vec3 }
import ./points { Point }

// Within a kilometer, no square or product overflows in single precision.
pub type Dimension = F64 where 1.0 <= it <= 1_000_000.0, "must be from 1 to 1,000,000 mm"

pub data Cone { bottom_diameter: Dimension, top_diameter: Dimension, length: Dimension }

pub fn Cone.radius_at(self, height: F64) -> F64 {
  (@bottom_diameter + (@top_diameter - @bottom_diameter) * height / @length) / 2.0
}

// How far the wall may be from the cone on a guessed line.
pub fn rough_reach(cone: Cone) -> F64 { 0.025 * max(cone.bottom_diameter, cone.top_diameter) }

// A wall is within this of a pose that was fitted to it.
pub fn close_reach(cone: Cone) -> F64 { max(rough_reach(cone) / 6.0, 15.0) }

// Unit vectors toward 0 and 90 degrees around a line, and along it.
pub data Axes { toward_0: Vec3<F64>, toward_90: Vec3<F64>, up: Vec3<F64> }

pub const scan_axes = Axes {
  toward_0: vec3(1.0, 0.0, 0.0),
  toward_90: vec3(0.0, 1.0, 0.0),
  up: vec3(0.0, 0.0, 1.0),
}

// 0 degrees is the side that `aim` points to.
pub fn Axes.around(along: Vec3<F64>, aim: Vec3<F64>) -> Axes {
  up = unit(along)
  toward_0 = unit(aim - up.scale(up.dot(aim)))
  Axes { toward_0, toward_90: up.cross(toward_0), up }
}

// A vector of the scan's, as its parts along these axes.
pub fn Axes.from_scan(self, vector: Vec3<F64>) -> Vec3<F64> {
  vec3(vector.dot(@toward_0), vector.dot(@toward_90), vector.dot(@up))
}

pub fn Axes.to_scan(self, parts: Vec3<F64>) -> Vec3<F64> {
  @toward_0.scale(parts.x) + @toward_90.scale(parts.y) + @up.scale(parts.z)
}

pub fn unit(vector: Vec3<F64>) -> Vec3<F64> { vector.scale(1.0 / vector.length()) }

// 0 degrees is the side that a direction points to, or that a place is on.
pub type Zero = direction(Vec3<F64>) | place(Point)

// The line begins at the middle of the bottom end. For each millimeter that it rises from the
// ground, it moves by lean_x and lean_y. The ground is level, unless it's the plane of an end that
// was found.
pub data CenterLine {
  bottom: Point,
  lean_x: F64 = 0.0,
  lean_y: F64 = 0.0,
  ground: Axes = scan_axes,
  zero: Zero = :direction(scan_axes.toward_0),
}

pub fn CenterLine.new(bottom: Point, along: Vec3<F64>, ground: Axes, zero: Zero) -> CenterLine {
  parts = ground.from_scan(along)
  CenterLine { bottom, lean_x: parts.x / parts.z, lean_y: parts.y / parts.z, ground, zero }
}

// A line on level ground, whose z is `base`. If the two points would make it lean by 45 degrees or
// more, as when they're the same, it's upright instead.
pub fn CenterLine.through(a: Point, b: Point, base: F64) -> CenterLine {
  step = b - a
  if step.x.hypot(step.y) >= step.z.abs() { return CenterLine { bottom: vec3(a.x, a.y, base) } }

  (lean_x, lean_y) = (step.x / step.z, step.y / step.z)
  bottom = vec3(a.x - lean_x * (a.z - base), a.y - lean_y * (a.z - base), base)
  CenterLine { bottom, lean_x, lean_y }
}

pub fn CenterLine.axes(self) -> Axes {
  aim = match @zero {
    :direction(direction) => direction
    :place(place) => place - @bottom
  }

  Axes.around(@ground.to_scan(vec3(@lean_x, @lean_y, 1.0)), aim)
}

// The lean from square to the ground, in millimeters for each meter.
pub fn CenterLine.tilt(self) -> F64 { 1000.0 * @lean_x.hypot(@lean_y) }

pub fn CenterLine.tilt_direction_degrees(self) -> F64 {
  @lean_y.atan2(@lean_x).to_degrees().floor_mod(360.0)
}
