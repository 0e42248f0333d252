// Maps how far each cell of the wall is from the smooth shape at its height.
//
// Size, bend and ovalness can change from a ring's bottom to its top. That cancels in a patch's
// mean, but not in a cell's, so each strip gets a shape of its own. Where they change enough within
// one strip to pass for noise, each cell is also held to the shape at the height of its own points.
import math { tau }
import ./cells { Strip, cells_across }
import ./medians { median, median_in_place, noise_of }
import ./shape { Shape, fit_ring, smooth_enough }
import ./survey { Mean }
import ./wide_dents/fitters { Fitter }

// A depth is positive outward, and NaN in a cell with no points.
pub type Relief { pub readonly shape: Shape, pub readonly strips: List<List<F32>> }

// Maps one ring. Its shape stays as it's given, unless that was bent by wide dents or waves.
pub fn Relief.new(strips: [Strip], shape: Shape) -> Relief {
  var maps = map_strips(strips, shape)
  if slope_of(maps.map(map => map.change)) is some(slope) {
    maps = map_strips(strips.map(strip => leveled(strip, slope)), shape)
  }

  changes = maps.filter_map(map => map.change)
  var on_average = Shape {}
  for change in changes {
    on_average = on_average.plus(change.shape, 1.0 / F64(changes.size))
  }

  // Noise can pass for a shallow dent in a strip, so half of them have to agree.
  agreeing =
    changes.count(change => change.had_dents_or_waves and is_beyond_noise(on_average, change.noise))
  was_bent = 2 * agreeing >= strips.size
  var depths = List<List<F32>>()
  for map in take maps { depths.push(take map.depths) }
  Relief { shape: if was_bent { shape.plus(on_average) } else { shape }, strips: depths }
}

data StripMap { depths: List<F32>, change: Change? }

fn map_strips(strips: [Strip], shape: Shape) -> List<StripMap> {
  var rests = strips.map(strip => Rest.new(strip, shape))
  sampled = List.filled_by(strips.size, i => Samples.of(strips[i], rests[i].deviations))
  seen = sampled.filter_map(samples => samples)
  fitter =
    Fitter.for_ring(seen.map(samples => samples.means[..]), seen.map(samples => samples.variance))

  List.filled_by(strips.size, i => map_strip(strips[i], edit rests[i], sampled[i], fitter))
}

fn map_strip(strip: Strip, edit rest: Rest, sampled: Samples?, fitter: Fitter) -> StripMap {
  change = if sampled is some(samples) { change_in(samples, fitter) } else { none }
  if (change?.shape else fitter.fallback_shape()) is some(own) { rest.take_out(own) }
  fitter.allow_for_crest(strip.directions, edit rest.deviations)

  var depths = List.filled(strip.width, F32.nan())
  for cell, column in strip.columns { depths[column] = F32(rest.deviations[cell]) }
  StripMap { depths, change }
}

// What's left of a strip's deviations, with the cosine and the sine of each one's direction.
data Rest { deviations: List<F64>, xs: List<F64>, ys: List<F64> }

fn Rest.new(strip: Strip, shape: Shape) -> Rest {
  (xs, ys) = cosines_and_sines(strip.directions)
  var rest = Rest { deviations: strip.deviations, xs, ys }
  rest.take_out(shape)
  rest
}

fn Rest.take_out(edit self, shape: Shape) { take_out(shape, @xs, @ys, edit @deviations) }

// How the shape changes from one strip to the next, or none if that's lost in the noise. Medians
// keep out a step in the wall, and the strips that bent into a dent.
fn slope_of(changes: [Change?]) -> Shape? {
  var steps = List<Shape>(), noises = List<F64>()
  for i in 1..changes.size {
    (some(below), some(above)) = (changes[i - 1], changes[i]) else continue
    steps.push(above.shape.plus(below.shape, -1.0))
    noises.push(above.noise)
  }

  if 2 * steps.size < cells_across { return none }
  slope = Shape {
    size: median(steps.map(step => step.size)),
    shift_0: median(steps.map(step => step.shift_0)),
    shift_90: median(steps.map(step => step.shift_90)),
    oval_0: median(steps.map(step => step.oval_0)),
    oval_45: median(steps.map(step => step.oval_45)),
  }

  furthest =
    slope.size.abs() + slope.shift_0.hypot(slope.shift_90) + slope.oval_0.hypot(slope.oval_45)
  if furthest > max(median(noises), least_slope) { slope } else { none }
}

// In millimeters for each strip. Less than this doesn't show in a depth that has two decimals.
const least_slope = 0.01

// The strip as it would be if all of its points were halfway up it.
fn leveled(strip: Strip, slope: Shape) -> Strip {
  deviations = List.filled_by(strip.deviations.size, i => {
    strip.deviations[i] - (F64(strip.rises[i]) - 0.5) * slope.at(strip.directions[i])
  })

  Strip { ..strip, deviations }
}

fn is_beyond_noise(shape: Shape, noise: F64) -> Bool {
  any step in 0..36 {
    shape.at(F64(step) / 36.0).abs() > max(noise, smooth_enough / 2.0)
  }
}

simd fn cosines_and_sines(directions: [F64]) -> (List<F64>, List<F64>) {
  (directions.map(turns => (turns * tau).cos()), directions.map(turns => (turns * tau).sin()))
}

simd fn take_out(shape: Shape, xs: [F64], ys: [F64], edit deviations: [F64]) {
  require xs.size == deviations.size, ys.size == deviations.size

  for i, edit deviation in deviations { deviation -= shape.toward(xs[i], ys[i]) }
}

// The noise is a cell's, and the variance is that of a sample's noise.
data Samples { means: List<Mean>, noise: F64, variance: F64 }

// This many show a wide dent's form well, and more would only take longer.
const most_samples = 96

// Returns none if too little of the strip was seen.
fn Samples.of(strip: Strip, deviations: [F64]) -> Samples? {
  var cells_seen = List.filled(strip.width / cells_across, u8(0))
  for column in strip.columns { cells_seen[column / cells_across] += 1 }
  if 2 * cells_seen.count(cells => cells >= 2) <= cells_seen.size { return none }

  // Each sample is the median of three cells or more, so that a lone point has no say.
  stride = deviations.size.ceil_div(most_samples)
  reach = max(stride / 2, 1)
  var run = List.filled(2 * reach + 1, 0.0)
  means = List.filled_by(deviations.size.ceil_div(stride), index => {
    start = index * stride - reach
    if deviations.slice(start, start + run.size) is some(cells) {
      run.copy_from(cells)
    } else {
      for i, edit cell in run { cell = deviations[(start + i).floor_mod(deviations.size)] }
    }

    Mean { deviation: median_in_place(edit run), direction: strip.directions[index * stride] }
  })

  noise = noise_of(deviations)
  Samples { means, noise, variance: noise * noise / F64(stride) }
}

// What a strip's shape has more than its ring's, once any wide dents or waves are taken out.
data Change { shape: Shape, had_dents_or_waves: Bool, noise: F64 }

fn change_in(samples: Samples, fitter: Fitter) -> Change? {
  Samples { means, noise, variance } = samples
  smoothed = fitter.smoothed(means, variance)
  Change {
    had_dents_or_waves: smoothed is not none,
    noise,
    shape: try fit_ring((smoothed else means).map(sample => some(sample))),
  }
}
