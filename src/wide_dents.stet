// Takes wide, smooth dents out of the deviations around a section, before a shape is fitted.
//
// A shape bends into such a dent, by over half its depth if the dent is shallow or beside a door.
// No sample then misses the shape by much, so weighting them doesn't help. Instead, dents are
// fitted together with the shape, by least squares, adding the one that explains the most each
// time.
import math { tau }
import ./survey { Mean }

const most_dents = 4

// In degrees. A bump of 50 is almost exactly a raised cosine of 45.
const bump_widths: [F64; 7] = [50.0, 44.0, 38.0, 32.0, 24.0, 18.0, 12.0]

// Returns none unless a few dents explain what a shape can't. The samples are in order of
// direction, and `variance` is that of their noise.
pub fn without_wide_dents(samples: [Mean], variance: F64) -> List<Mean>? {
  var fit = Fit { rest: Curve.smooth(samples.map(sample => sample.deviation)) }
  fit.add(Curve.smooth(List.filled(samples.size, 1.0)))
  for times in 1..=2 { fit.add_wave(samples, times) }
  undented_misfit = fit.misfit()

  // Enough dents could also mimic a wall with three or four gentle lobes, and would be far deeper.
  var lobed = copy fit
  for times in 3..=4 { lobed.add_wave(samples, times) }

  var dents: List<F64>? = none
  for count in 1..=most_dents {
    // Noise gains this much now and then, but only with a dent about as shallow as itself.
    bump = fit.best_bump(samples, least_gain: 12.0 * variance) else break
    values = samples.map(sample => bump.at(sample.direction))
    fit.add(Curve { values, from_dents: values })

    // The more dents there are, the better they have to fit.
    beyond_noise = fit.misfit() - F64(samples.size) * variance
    explains_most = beyond_noise <= 0.15 * undented_misfit / F64(count)
    beats_lobes = fit.misfit() + 10.0 * F64(count - 1) * variance < lobed.misfit()
    if explains_most and beats_lobes { dents = fit.rest.from_dents.map(taken_out => -taken_out) }
  }

  found = try dents
  List.filled_by(samples.size, i => Mean {
    ..samples[i],
    deviation: samples[i].deviation - found[i],
  })
}

// A dent's cross section, 1 mm deep. Both fields are in turns.
data Bump { middle: F64, reach: F64 }

fn Bump.at(self, direction: F64) -> F64 {
  away = (direction - @middle).abs()
  to_rim = min(away, 1.0 - away) / @reach
  if to_rim < 1.0 { (1.0 - to_rim * to_rim).powi(3) } else { 0.0 }
}

// A value for each sample, and the part of it that comes from bumps.
data Curve { values: List<F64>, from_dents: List<F64> }

fn Curve.smooth(take values: List<F64>) -> Curve {
  Curve { from_dents: List.filled(values.size, 0.0), values }
}

fn Curve.remove_part_along(edit self, unit: Curve) {
  share = dot(@values, unit.values)
  for i, edit value in @values { value -= share * unit.values[i] }
  for i, edit value in @from_dents { value -= share * unit.from_dents[i] }
}

// Least squares by the Gram-Schmidt process. `units` are the curves that were added, made
// orthonormal, and `rest` is what they leave of the samples.
data Fit { units: List<Curve> = [], rest: Curve }

fn Fit.misfit(self) -> F64 { dot(@rest.values, @rest.values) }

fn Fit.add(edit self, take curve: Curve) {
  for unit in @units { curve.remove_part_along(unit) }
  length = dot(curve.values, curve.values).sqrt()
  for edit value in curve.values { value /= length }
  for edit value in curve.from_dents { value /= length }
  @rest.remove_part_along(curve)
  @units.push(curve)
}

// Adds a wave that rises and falls this many times in a turn, starting anywhere.
fn Fit.add_wave(edit self, samples: [Mean], times: Int) {
  angles = samples.map(sample => F64(times) * tau * sample.direction)
  @add(Curve.smooth(angles.map(angle => angle.cos())))
  @add(Curve.smooth(angles.map(angle => angle.sin())))
}

fn Fit.best_bump(self, samples: [Mean], least_gain: F64) -> Bump? {
  var best: Bump? = none, best_gain = least_gain
  for width in bump_widths {
    // They're tried a sixteenth of their width apart.
    places = (16.0 * 360.0 / width).round().to_int() else panic("a width is positive")
    for place in 0..places {
      bump = Bump { middle: F64(place) / F64(places), reach: width / 720.0 }
      if @gain(samples, bump) is some(gain) and gain > best_gain {
        (best, best_gain) = (bump, gain)
      }
    }
  }

  best
}

// How much less the misfit would be with a bump added. Returns none if too little of the bump is
// among the samples to tell its depth.
fn Fit.gain(self, samples: [Mean], bump: Bump) -> F64? {
  start = (bump.middle - 0.99 * bump.reach).floor_mod(1.0)
  first = samples.partition_point(sample => sample.direction < start)
  var peak = 0.0, square = 0.0, along_rest = 0.0, along_units = [0.0; 5 + most_dents]
  for step in first..first + samples.size {
    i = if step < samples.size { step } else { step - samples.size }
    value = bump.at(samples[i].direction)
    if value == 0.0 { break }
    peak = max(peak, value)
    square += value * value
    along_rest += value * @rest.values[i]
    for k, unit in @units { along_units[k] += value * unit.values[i] }
  }

  new_part = square - dot(along_units, along_units)
  if peak < 0.5 or new_part < 0.02 * square { none } else { along_rest * along_rest / new_part }
}

fn dot(a: [F64], b: [F64]) -> F64 {
  var sum = 0.0
  for i, value in a { sum += value * b[i] }
  sum
}
