// Takes wide, smooth dents out of one strip's samples.
//
// They're fitted together with the strip's shape, by least squares, adding the one that explains
// the most each time.
import math { tau }
import ./bump_search { Search }
import ./bumps { most_dents }
import ../survey { Mean }

// Returns none unless a few dents explain what a shape can't. The samples are in order of
// direction, and `variance` is that of their noise.
pub fn without_wide_dents(samples: [Mean], variance: F64) -> List<Mean>? {
  var fit = StripFit { rest: Curve.smooth(samples.map(sample => sample.deviation)) }
  fit.add(Curve.smooth(List.filled(samples.size, 1.0)))
  for times in 1..=2 { fit.add_wave(samples, times) }
  undented_misfit = fit.misfit()

  // Enough dents could also mimic a wall with three or four gentle lobes, and would be far deeper.
  var lobed = copy fit
  for times in 3..=4 { lobed.add_wave(samples, times) }

  var dents: List<F64>? = none, search = Search.new(samples.map(sample => sample.direction))
  for count in 1..=most_dents {
    // Noise gains this much now and then, but only with a dent about as shallow as itself.
    least_gain = 12.0 * variance
    best = if count == 1 {
      search.best(fit.newest<6>(), least_gain)
    } else {
      search.best(fit.newest<2>(), least_gain)
    }

    bump = best else break
    values = samples.map(sample => bump.at(sample.direction))
    fit.add(Curve { values, from_dents: values })

    // The more dents there are, the better they have to fit.
    beyond_noise = fit.misfit() - F64(samples.size) * variance
    explains_most = beyond_noise <= 0.15 * undented_misfit / F64(count)
    beats_lobes = fit.misfit() + 10.0 * F64(count - 1) * variance < lobed.misfit()
    if explains_most and beats_lobes { dents = fit.rest.from_dents.map(taken_out => -taken_out) }
  }

  found = try dents
  List.filled_by(samples.size, i => Mean {
    ..samples[i],
    deviation: samples[i].deviation - found[i],
  })
}

// A value for each sample, and the part of it that comes from bumps.
data Curve { values: List<F64>, from_dents: List<F64> }

fn Curve.smooth(take values: List<F64>) -> Curve {
  Curve { from_dents: List.filled(values.size, 0.0), values }
}

fn Curve.remove_part_along(edit self, unit: Curve) {
  share = dot(@values, unit.values)
  for i, edit value in @values { value -= share * unit.values[i] }
  for i, edit value in @from_dents { value -= share * unit.from_dents[i] }
}

// Least squares by the Gram-Schmidt process. `units` are the curves that were added, made
// orthonormal, and `rest` is what they leave of the samples.
data StripFit { units: List<Curve> = [], rest: Curve }

fn StripFit.misfit(self) -> F64 { dot(@rest.values, @rest.values) }

fn StripFit.add(edit self, take curve: Curve) {
  for unit in @units { curve.remove_part_along(unit) }
  length = dot(curve.values, curve.values).sqrt()
  for edit value in curve.values { value /= length }
  for edit value in curve.from_dents { value /= length }
  @rest.remove_part_along(curve)
  @units.push(curve)
}

// Adds a wave that rises and falls this many times in a turn, starting anywhere.
fn StripFit.add_wave(edit self, samples: [Mean], times: Int) {
  angles = samples.map(sample => F64(times) * tau * sample.direction)
  @add(Curve.smooth(angles.map(angle => angle.cos())))
  @add(Curve.smooth(angles.map(angle => angle.sin())))
}

// For each sample, this has the last n - 1 units and then the rest.
fn StripFit.newest<n>(self) -> List<[F64; n]> {
  var samples = @rest.values.map(value => [value; n])
  for k, unit in @units.last_items(n - 1) {
    for i, edit sample in samples { sample[k] = unit.values[i] }
  }

  samples
}

fn dot(a: [F64], b: [F64]) -> F64 {
  var sum = 0.0
  for i, value in a { sum += value * b[i] }
  sum
}
