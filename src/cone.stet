// The ideal cone on the drawing, and where it stands in the scan. Lengths are in millimeters.
import vectors { Vec3, vec3 }
import ./points { Point }

// Within a kilometer, no square or product overflows in single precision.
pub type Dimension = F64 where 1.0 <= it <= 1_000_000.0, "must be from 1 to 1,000,000 mm"

pub data Cone { bottom_diameter: Dimension, top_diameter: Dimension, length: Dimension }

pub fn Cone.radius_at(self, height: F64) -> F64 {
  (@bottom_diameter + (@top_diameter - @bottom_diameter) * height / @length) / 2.0
}

// The line begins at the middle of the bottom end. For each millimeter that it rises along the
// scan's z axis, it moves by lean_x and lean_y.
pub data CenterLine { bottom: Point, lean_x: F64 = 0.0, lean_y: F64 = 0.0 }

// Unit vectors toward 0 and 90 degrees around a center line, and along it.
pub data Axes { toward_0: Vec3<F64>, toward_90: Vec3<F64>, up: Vec3<F64> }

// 0 degrees is the side that the scan's x axis points to, and 90 is the side of its y axis.
pub fn CenterLine.axes(self) -> Axes {
  up = unit(vec3(@lean_x, @lean_y, 1.0))
  toward_0 = unit(vec3(1.0, 0.0, 0.0) - up.scale(up.x))
  Axes { toward_0, toward_90: up.cross(toward_0), up }
}

fn unit(vector: Vec3<F64>) -> Vec3<F64> { vector.scale(1.0 / vector.length()) }

// The lean from the scan's z axis, in millimeters for each meter.
pub fn CenterLine.tilt(self) -> F64 { 1000.0 * @lean_x.hypot(@lean_y) }

pub fn CenterLine.tilt_direction_degrees(self) -> F64 {
  @lean_y.atan2(@lean_x).to_degrees().floor_mod(360.0)
}
