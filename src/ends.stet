// Measures a found section's length, and the size and the tilt of each end.
import ./centering { Centered }
import ./cone { Axes, Cone }
import ./finding { Found }
import ./grid { End, Grid }
import ./points { Point }
import ./rims { Rim }

// How far something is from the drawing. The truth is within `margin` of that.
pub data Figure { error: F64, margin: F64 = 0.0 }

pub type Standing = within | too_close | over

// A NaN is too close.
pub fn Figure.against(self, limit: F64) -> Standing {
  if @error.abs() + @margin <= limit { return :within }
  if @error.abs() - @margin > limit { :over } else { :too_close }
}

// The size is in millimeters of diameter, and the tilt in millimeters for each meter.
pub data EndFigures { size: Figure?, tilt: Figure?, longest_degrees: F64 }

// A figure is none if it wasn't measured.
pub data Ends {
  top_middle: Point,
  top_height: F64,
  length: Figure?,
  bottom: EndFigures,
  top: EndFigures,
}

pub fn measure_ends(found: Found, centered: Centered, cone: Cone, grid: Grid) -> Ends {
  (bottom, axes, top) = (centered.line.bottom, centered.line.axes(), found.top)
  top_height = (top.middle - bottom).dot(top.outward) / axes.up.dot(top.outward)
  Ends {
    top_middle: bottom + axes.up.scale(top_height),
    top_height,
    length: length_of(found, top_height - cone.length),
    bottom: figures_of(found.bottom, axes, cone.bottom_diameter, size_at(:bottom, centered, grid)),
    top: figures_of(top, axes, cone.top_diameter, size_at(:top, centered, grid)),
  }
}

fn length_of(found: Found, error: F64) -> Figure? {
  Figure { error, margin: try found.bottom.step + try found.top.step }
}

fn size_at(end: End, centered: Centered, grid: Grid) -> Figure? {
  centered.shapes[grid.checked_ring_nearest(end)].map(shape => Figure { error: 2.0 * shape.size })
}

fn figures_of(rim: Rim, axes: Axes, diameter: F64, size: Figure?) -> EndFigures {
  // An end faces away from the side where it reaches furthest.
  facing = axes.from_scan(rim.outward)
  tilt = 1000.0 * facing.xy().length() / facing.z.abs()
  EndFigures {
    size,
    tilt: rim.step.map(step => Figure { error: tilt, margin: 1000.0 * 2.0 * step / diameter }),
    longest_degrees: (-facing.y).atan2(-facing.x).to_degrees().floor_mod(360.0),
  }
}

test "a figure is within its limit, or over it, only if its whole margin is" {
  figure = Figure { error: each(12.0, -12.0), margin: 2.0 }
  expect figure.against(14.0) == :within and figure.against(13.9) == :too_close
  expect figure.against(10.0) == :too_close and figure.against(9.9) == :over
  expect Figure { error: F64.nan() }.against(1.0) == :too_close
}
