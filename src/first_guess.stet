// Finds roughly where the center line is, from a sample of a scan that may be largely clutter.
//
// Three points at about the same height make a circle, and the centers of two circles make a line.
// Of many such lines, the one whose cone lies closest to the sample wins. This is known as RANSAC.
//
// That takes three points in a row on the wall. So if most of the sample is clutter, it's tried
// again on just the section's outline in a larger one.
import random
import vectors { vec3 }
import ./cone { CenterLine, Cone, rough_reach }
import ./gauge { Gauge }
import ./grid { Grid }
import ./medians { median }
import ./neighbors { line_in_place_of }
import ./outlines { on_outlines }
import ./points { Block, Point }
import ./sampling { spread_sample }
import ./survey { Bands, survey_scan }

const sample_size = 4096
const large_sample_size = 65_536
const lines_to_try = 128

// `base` is the z of the bottom end. Returns none if no circles of about the cone's size are found.
pub fn guess_center_line(scan: [Block], cone: Cone, base: F64) -> CenterLine? {
  first = try likeliest_line(scan, cone, base)
  line_in_place_of(first, scan, cone, base, rest => likeliest_line(rest, cone, base)) else first
}

fn likeliest_line(scan: [Block], cone: Cone, base: F64) -> CenterLine? {
  var rng = random.new(0)  // The same scan always gets the same answer.
  sample = between_ends(spread_sample(scan, edit rng, sample_size), cone, base)
  quick = best_line(sample, cone, base, edit rng)
  good_enough = F64(sample.size) * rough_reach(cone) / 2.0  // as when half of it is clutter
  if quick is some(line) and misfit(Block.of(sample), cone, line) <= good_enough { return line }

  large = between_ends(spread_sample(scan, edit rng, large_sample_size), cone, base)
  outlines = on_outlines(large, cone, base, rough_reach(cone))
  outlined = best_line(outlines, cone, base, edit rng) else return quick

  // Any clutter has a best outline, so it has to stand out, and by more than the quick guess does.
  to_beat = quick.map(line => contrast(large, cone, line)) else 0.0
  if contrast(large, cone, outlined) > max(to_beat, 0.0) { outlined } else { quick }
}

fn between_ends(points: [Point], cone: Cone, base: F64) -> List<Point> {
  points.filter(point => base <= point.z <= base + cone.length)
}

fn best_line(take sample: List<Point>, cone: Cone, base: F64, edit rng: random.Rng) -> CenterLine? {
  // A scanner's own order would put three neighbors together, and they make a poor circle.
  rng.shuffle(edit sample)
  sample.sort_by(point => point.z)
  centers = sample.chunks(3).filter_map(three => center_of(three, cone, base))

  var lines = List<CenterLine>()
  for _ in 0..lines_to_try {
    lines.push(CenterLine.through(try rng.choice(centers), try rng.choice(centers), base))
  }

  block = Block.of(sample)
  lines.min_by(line => misfit(block, cone, line))
}

// The center of the level circle through three points, if its radius is within a tenth of the
// cone's.
fn center_of(three: [Point], cone: Cone, base: F64) -> Point? {
  [first, second, third] = three else return none
  (b, c) = (second - first, third - first)
  (b_squared, c_squared) = (b.x * b.x + b.y * b.y, c.x * c.x + c.y * c.y)
  divisor = 2.0 * (b.x * c.y - b.y * c.x)
  x = (c.y * b_squared - b.y * c_squared) / divisor
  y = (b.x * c_squared - c.x * b_squared) / divisor

  // Points in a straight line give an infinite radius or NaN, which isn't near anything.
  expected = cone.radius_at(second.z - base)
  if not x.hypot(y).is_near(expected, expected / 10.0) { return none }
  vec3(first.x + x, first.y + y, second.z)
}

// Adds up the points' distances from the cone. All clutter counts the same, however far away it is.
fn misfit(sample: Block, cone: Cone, line: CenterLine) -> F64 {
  readings = Gauge.new(cone, line).measure(sample)
  reach = rough_reach(cone)
  var sum = 0.0
  for index in 0..readings.size() {
    sum += F64(readings.at(index).deviation.abs()).min_ignoring_nan(reach)
  }

  sum
}

// This is positive if most parts of the cone have over twice as many points near them as just
// beside them. Clutter either crowds only a few parts, or is as thick beside them.
fn contrast(sample: [Point], cone: Cone, line: CenterLine) -> F64 {
  grid = Grid.new(cone.length, max(cone.length / 4.0, 1.0), 12) catch _ {
    panic("any length has so coarse a grid")
  }

  bands = Bands { tolerance: rough_reach(cone), stray: 2.0 * rough_reach(cone) }
  survey = survey_scan([Block.of(sample)], Gauge.new(cone, line), grid, bands)
  median(survey.patches.map(tally => F64(tally.acceptable - 2 * tally.out_of_tolerance)))
}
