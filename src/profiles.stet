// Tells a rim's waves from its shadows, and finds the plane that they're around.
//
// The plane that suits most of a wavy rim is the wrong one, since it takes a trough for a shadow.
// So the edges are fitted both as a flat rim and as a wavy one, and the likelier is kept.
import ./equations { Equations }
import ./lips { Spacing }
import ./planes { Plane, fit_plane, quorum_distance }
import ./points { Point }

// These are in millimeters from the plane. Waves of 3 mm need some room for noise.
const highest_wave = 3.5
const shallowest_shadow = 10.0

const plane_terms = 3
const wave_terms = 6

// With fewer edges than this, waves would fit almost anything.
const fewest_edges = 12

// Waves go two to four times around, so the plane is the whole rim's best by least squares.
pub data Profile { plane: Plane = Plane {}, waves: [F64; wave_terms] = [0.0; wave_terms] }

pub fn Profile.past(self, point: Point) -> F64 { @plane.past(point) - @wave_at(point) }

pub fn Profile.miss(self, points: [Point], quorum: Size) -> F64 {
  quorum_distance(points, quorum, point => @past(point))
}

pub fn fit_profile(edges: [Point], quorum: Size, spacing: Spacing) -> Profile {
  flat = Profile { plane: fit_plane(edges, quorum, spacing) }
  if edges.all(edge => flat.past(edge).abs() <= spacing.shortfall) { return flat }

  wavy = fit_waves(edges, quorum, spacing.step, flat.plane) else return flat
  if is_likelier(wavy, flat, edges, quorum, spacing) { wavy } else { flat }
}

// It starts from all that could be rim, since waves can't be guessed across a stretch that's left
// out. Then it drops the edges that stand out, which are stray points and narrow shadows.
fn fit_waves(edges: [Point], quorum: Size, step: F64, rough: Plane) -> Profile? {
  // A plane that rests on the crests can be almost four waves from a trough.
  near = edges.filter(edge => rough.past(edge).abs() <= 4.0 * highest_wave + 2.0 * step)
  var profile = try Profile.through(near)
  for _ in 0..6 {
    reach = max(step, 3.0 * profile.miss(edges, quorum))
    profile = Profile.through(edges.filter(edge => profile.past(edge).abs() <= reach)) else break
  }

  profile
}

fn is_likelier(
  wavy: Profile,
  flat: Profile,
  edges: [Point],
  quorum: Size,
  spacing: Spacing,
) -> Bool {
  // Edges scatter by their shortfall, and a scan's last lines can look like waves of a whole step.
  Spacing { step, shortfall } = spacing
  furthest = max(highest_wave + shortfall, step)
  if not edges.all(edge => wavy.wave_at(edge).abs() <= furthest) { return false }

  // More terms fit noise better too, by much if there are few edges.
  handicap = F64(edges.size - plane_terms) / F64(edges.size - plane_terms - wave_terms)

  // Waves would follow a shadow's sloping flank, so they get no say beside one if the rest is flat.
  (unevenness, scatter) = (flat.miss(edges, quorum), handicap * wavy.miss(edges, quorum))
  is_flat = unevenness <= max(shortfall, 2.0 * scatter)
  too_deep = edges.count(edge => wavy.plane.past(edge) < -highest_wave - step / 2.0)
  if is_flat and 32 * too_deep > edges.size { return false }

  most = max(step, 3.0 * min(unevenness, scatter))
  misfit(edges.map(edge => handicap * wavy.past(edge)), most)
    < misfit(past_plane_or_shadow(flat.plane, edges, shortfall), most)
}

// The deepest quarter of the edges may be measured from a shadow, if that's nearer than the plane.
fn past_plane_or_shadow(plane: Plane, edges: [Point], shortfall: F64) -> List<F64> {
  var distances = edges.map(edge => plane.past(edge)).sorted_by(past => past)
  for edit past in distances[..edges.size / 4] {
    past = min(past.abs(), max(past + shallowest_shadow - shortfall, 0.0))
  }

  distances
}

// No distance counts for more than `most`, or clutter would decide.
fn misfit(distances: [F64], most: F64) -> F64 {
  distances.sum(distance => min(distance.abs(), most).powi(2)).sqrt()
}

fn Profile.through(points: [Point]) -> Profile? {
  if points.size < fewest_edges { return none }

  var equations = Equations.new<9>()
  for point in points {
    [a, b, c, d, e, f] = unit_waves(point)
    equations.add([1.0, point.x, point.y, a, b, c, d, e, f], point.z)
  }

  [height, slope_0, slope_90, a, b, c, d, e, f] = equations.solve()
  Profile { plane: Plane { height, slope_0, slope_90 }, waves: [a, b, c, d, e, f] }
}

fn Profile.wave_at(self, point: Point) -> F64 {
  var height = 0.0
  for index, wave in unit_waves(point) { height += @waves[index] * wave }
  height
}

// The cosine and the sine of twice, three times and four times the point's direction.
fn unit_waves(point: Point) -> [F64; wave_terms] {
  radius = point.xy().length() + F64.smallest_normal()  // The center line itself has no waves.
  (x, y) = (point.x / radius, point.y / radius)
  (x2, y2) = (x * x - y * y, 2.0 * x * y)
  [x2, y2, x2 * x - y2 * y, x2 * y + y2 * x, x2 * x2 - y2 * y2, 2.0 * x2 * y2]
}
