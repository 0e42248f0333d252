// Makes scans of sections whose faults are known, without any of the geometry that's being tested.
import random { Rng }
import vectors { vec3 }
import ./cone { Cone }
import ./grid { End }
import ./points { Block, Point }

pub const can = Cone { bottom_diameter: 4000.0, top_diameter: 3900.0, length: 3000.0 }

// How a section stands, and how it's scanned.
pub data Setup {
  cone: Cone = can,
  bottom: Point = vec3(700.0, -1200.0, 0.0),
  tilt_degrees: F64 = 0.0,
  toward_degrees: F64 = 0.0,
  // There's one point at a random place in each cell of a lattice of this size.
  rows: Int = 48,
  columns: Int = 144,
  noise_bound: F64 = 0.0,  // the most that a point is off by, and not a standard deviation
  seed: Int = 1,
}

pub fn cos(degrees: F64) -> F64 { degrees.to_radians().cos() }
pub fn sin(degrees: F64) -> F64 { degrees.to_radians().sin() }

// Moves a point from the section's own coordinates to the scan's, by Rodrigues' rotation formula.
pub fn Setup.place(self, point: Point) -> Point {
  hinge = vec3(-sin(@toward_degrees), cos(@toward_degrees), 0.0)
  along_hinge = hinge.scale(hinge.dot(point) * (1.0 - cos(@tilt_degrees)))
  @bottom
    + point.scale(cos(@tilt_degrees))
    + hinge.cross(point).scale(sin(@tilt_degrees))
    + along_hinge
}

// `wall` gives the deviation at a height and an angle in degrees, or none where the wall is hidden.
pub fn Setup.points(self, wall: fn(F64, F64) -> F64?) -> List<Point> {
  var rng = random.new(@seed), points = List<Point>()
  for row in 0..@rows {
    for column in 0..@columns {
      share = (F64(row) + rng.float()) / F64(@rows)
      degrees = (F64(column) + rng.float()) * 360.0 / F64(@columns)
      deviation = wall(share * @cone.length, degrees) else continue
      diameter = (1.0 - share) * @cone.bottom_diameter + share * @cone.top_diameter
      radius = diameter / 2.0 + deviation + @noise_bound * (2.0 * rng.float() - 1.0)
      points.push(@place(vec3(radius * cos(degrees), radius * sin(degrees), share * @cone.length)))
    }
  }

  points
}

// Falls from its middle to its rim as a raised cosine. With a negative depth, it's a bulge.
pub data Dent { depth: F64, height: F64, degrees: F64, length: F64, span_degrees: F64 }

pub fn Dent.deviation(self, height: F64, degrees: F64) -> F64 {
  aside = (degrees - @degrees + 180.0).floor_mod(360.0) - 180.0
  to_rim = 2.0 * ((height - @height) / @length).hypot(aside / @span_degrees)
  if to_rim < 1.0 { -@depth * (1.0 + cos(180.0 * to_rim)) / 2.0 } else { 0.0 }
}

// Points all over the room, and on its floor.
pub fn Setup.clutter(self, count: Size) -> List<Point> {
  var rng = random.new(@seed + 1)
  List.filled_by(count, index => {
    (x, y) = (4.0 * rng.float() - 2.0, 4.0 * rng.float() - 2.0)
    z = if index % 2 == 0 { 0.0 } else { rng.float() * @cone.length }
    @bottom + vec3(x * @cone.bottom_diameter, y * @cone.bottom_diameter, z)
  })
}

// Points on the four walls of a hall that's five diameters wide.
pub fn Setup.hall(self, count: Size) -> List<Point> {
  var rng = random.new(@seed + 2)
  List.filled_by(count, index => {
    (along, across) = (5.0 * rng.float() - 2.5, if index % 2 == 0 { 2.5 } else { -2.5 })
    (x, y) = if index % 4 < 2 { (along, across) } else { (across, along) }
    @bottom + vec3(x * @cone.bottom_diameter, y * @cone.bottom_diameter, rng.float() * @cone.length)
  })
}

pub fn blocks(points: [Point]) -> List<Block> { points.chunks(1000).map(run => Block.of(run)) }

// It goes `times` around a rim, reaches `height` either way, and has a crest at `degrees`.
pub data Wave { times: Int, height: F64, degrees: F64 = 0.0 }

pub fn height_of(waves: [Wave], degrees: F64) -> F64 {
  waves.sum(wave => wave.height * cos(F64(wave.times) * (degrees - wave.degrees)))
}

// A mix of waves that go `fewest` to four times around, and together reach `height` either way.
// In half of the mixes the troughs coincide, which looks much like a flat rim with a shadow.
pub fn draw_waves(edit rng: Rng, height: F64, fewest: Int = 2) -> List<Wave> {
  (surely, trough, is_dip) = (fewest + rng.below(5 - fewest), 360.0 * rng.float(), rng.chance(0.5))
  var waves = List<Wave>()
  for times in fewest..=4 {
    if times != surely and rng.chance(0.4) { continue }
    degrees = if is_dip { trough + 180.0 / F64(times) } else { 360.0 * rng.float() }
    waves.push(Wave { times, height: 1.0 - rng.float(), degrees })
  }

  var furthest = 0.0
  for degrees in 0..360 {
    furthest = max(furthest, height_of(waves, F64(degrees)).abs())
  }

  waves.map(wave => Wave { ..wave, height: wave.height * height / furthest })
}

// How far an end's plane is from square, in mm/m, and where it reaches furthest.
pub data Cut { tilt: F64 = 0.0, degrees: F64 = 0.0, waves: List<Wave> = [] }

// How far past the middle of its end the rim reaches.
pub fn Cut.reach(self, radius: F64, degrees: F64) -> F64 {
  @tilt / 1000.0 * radius * cos(degrees - @degrees) + height_of(@waves, degrees)
}

// A section whose ends are known. It follows the setup's cone, though it may be of another length.
pub data Piece {
  setup: Setup,
  too_long: F64 = 0.0,
  bottom: Cut = Cut {},
  top: Cut = Cut {},
  line_phase: F64? = none,  // A line scanner's points are all this far up their cells, from 0 to 1.
}

pub fn Piece.length(self) -> F64 { @setup.cone.length + @too_long }

// Takes `wall` as Setup.points does. The noise is in every direction.
pub fn Piece.points(self, wall: fn(F64, F64) -> F64?) -> List<Point> {
  Setup { cone, rows, columns, noise_bound, seed, .. } = @setup
  var rng = random.new(seed), points = List<Point>()
  for row in -rows / 4..2 * rows {
    for column in 0..columns {
      up = rng.float()
      height = (F64(row) + (@line_phase else up)) * cone.length / F64(rows)
      degrees = (F64(column) + rng.float()) * 360.0 / F64(columns)
      ideal = cone.radius_at(height)
      if not (-@bottom.reach(ideal, degrees) <= height <= @length() + @top.reach(ideal, degrees)) {
        continue
      }

      radius = ideal + (wall(height, degrees) else continue)
      error = vec3(rng.float() - 0.5, rng.float() - 0.5, rng.float() - 0.5).scale(2.0 * noise_bound)
      points.push(@setup.place(vec3(radius * cos(degrees), radius * sin(degrees), height) + error))
    }
  }

  points
}

// Points on the flat face of one end, from 0 degrees on. The plate is inside the scanned surface,
// or outside it if its thickness is negative. They have no noise.
pub fn Piece.face(
  self,
  end: End,
  plate: F64,
  count: Size,
  span_degrees: F64 = 360.0,
) -> List<Point> {
  var rng = random.stream(@setup.seed, Int(end))
  List.filled_by(count, _ => {
    degrees = span_degrees * rng.float()
    radius = @setup.cone.radius_at(if end is :top { @length() } else { 0.0 }) - plate * rng.float()
    height = match end {
      :bottom => -@bottom.reach(radius, degrees)
      :top => @length() + @top.reach(radius, degrees)
    }

    @setup.place(vec3(radius * cos(degrees), radius * sin(degrees), height))
  })
}

// `noise` is the standard deviation in every direction.
pub fn with_noise(points: [Point], noise: F64, seed: Int = 0) -> List<Point> {
  var rng = random.new(seed)
  points.map(point => point + vec3(rng.normal(), rng.normal(), rng.normal()).scale(noise))
}

// A square that's a little wider than the section, across its center line at this height.
pub fn Setup.floor(self, height: F64, count: Size) -> List<Point> {
  var rng = random.new(@seed + 3)
  side = 1.5 * @cone.bottom_diameter
  List.filled_by(
    count,
    _ => @place(vec3(side * (rng.float() - 0.5), side * (rng.float() - 0.5), height)),
  )
}
