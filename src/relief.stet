// Maps how far each cell of the wall is from the smooth shape at its height.
//
// Size, bend and ovalness can change from a ring's bottom to its top. That cancels in a patch's
// mean, but not in a cell's, so each strip gets a shape of its own.
import math { tau }
import ./cells { Strip, cells_across }
import ./medians { median_in_place, noise_of }
import ./shape { Shape, fit_ring, smooth_enough }
import ./survey { Mean }
import ./wide_dents { without_wide_dents }

// A depth is positive outward, and NaN in a cell with no points.
pub type Relief { pub readonly shape: Shape, pub readonly strips: List<List<F32>> }

// Maps one ring. Its shape stays as it's given, unless that was bent by a wide dent.
pub fn Relief.new(strips: [Strip], shape: Shape) -> Relief {
  var depths = List<List<F32>>(), changes = List<Change>()
  for strip in strips {
    (xs, ys) = cosines_and_sines(strip.directions)
    var rest = copy strip.deviations
    take_out(shape, xs, ys, edit rest)
    if change_in(strip, rest) is some(change) {
      take_out(change.shape, xs, ys, edit rest)
      changes.push(change)
    }

    var row = List.filled(strip.width, F32.nan())
    for i, column in strip.columns { row[column] = F32(rest[i]) }
    depths.push(row)
  }

  var on_average = Shape {}
  for change in changes {
    on_average = on_average.plus(change.shape, 1.0 / F64(changes.size))
  }

  // Noise can pass for a shallow dent in a strip, so half of them have to agree.
  agreeing =
    changes.count(change => change.has_wide_dents and is_beyond_noise(on_average, change.noise))
  was_bent = 2 * agreeing >= strips.size
  Relief { shape: if was_bent { shape.plus(on_average) } else { shape }, strips: depths }
}

fn is_beyond_noise(shape: Shape, noise: F64) -> Bool {
  any step in 0..36 {
    shape.at(F64(step) / 36.0).abs() > max(noise, smooth_enough / 2.0)
  }
}

simd fn cosines_and_sines(directions: [F64]) -> (List<F64>, List<F64>) {
  (directions.map(turns => (turns * tau).cos()), directions.map(turns => (turns * tau).sin()))
}

simd fn take_out(shape: Shape, xs: [F64], ys: [F64], edit deviations: [F64]) {
  require xs.size == deviations.size, ys.size == deviations.size

  for i, edit deviation in deviations { deviation -= shape.toward(xs[i], ys[i]) }
}

// What a strip's shape has more than its ring's.
data Change { shape: Shape, has_wide_dents: Bool, noise: F64 }

// This many show a wide dent's form well, and more would only take longer.
const most_samples = 96

// Returns none if too little of the strip was seen.
fn change_in(strip: Strip, deviations: [F64]) -> Change? {
  var cells_seen = List.filled(strip.width / cells_across, u8(0))
  for column in strip.columns { cells_seen[column / cells_across] += 1 }
  if 2 * cells_seen.count(cells => cells >= 2) <= cells_seen.size { return none }

  // Each sample is the median of three cells or more, so that a lone point has no say.
  stride = deviations.size.ceil_div(most_samples)
  reach = max(stride / 2, 1)
  var run = List.filled(2 * reach + 1, 0.0)
  samples = List.filled_by(deviations.size.ceil_div(stride), index => {
    start = index * stride - reach
    if deviations.slice(start, start + run.size) is some(cells) {
      run.copy_from(cells)
    } else {
      for i, edit cell in run { cell = deviations[(start + i).floor_mod(deviations.size)] }
    }

    Mean { deviation: median_in_place(edit run), direction: strip.directions[index * stride] }
  })

  noise = noise_of(deviations)
  undented = without_wide_dents(samples, variance: noise * noise / F64(stride))
  Change {
    has_wide_dents: undented is not none,
    noise,
    shape: try fit_ring((undented else samples).map(sample => some(sample))),
  }
}
