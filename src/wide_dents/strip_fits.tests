import random
import ./bumps { Bump }
import ../helpers { samples_around }
import ../made_up { Dent, cos }

fn smooth(degrees: F64) -> F64 { 1.0 + 2.0 * cos(degrees - 50.0) + 3.0 * cos(2.0 * degrees) }

const wide = Dent { depth: 10.0, height: 0.0, degrees: 0.0, length: 1.0, span_degrees: 45.0 }

fn most_left_of(dents: [Dent], door: Int) -> F64 {
  samples = samples_around(
    door,
    4,
    degrees => smooth(degrees) + dents.sum(dent => dent.deviation(0.0, degrees)),
  )
  rest = without_wide_dents(samples, 0.01) else panic("the dents are found")
  rest.map(mean => (mean.deviation - smooth(360.0 * mean.direction)).abs()).max()
    else panic("there are samples")
}

test "a wide dent is taken out, even where half of it is in a door" {
  door = each(0, 40, 120)
  expect most_left_of([Dent { ..wide, degrees: F64(door + each(0, 11, 23, 100)) }], door) < 1.0
}

test "two dents that face each other aren't left to look like an oval" {
  expect most_left_of([wide, Dent { ..wide, degrees: 180.0 }], 0) < 1.0
}

test "gentle lobes aren't taken for deep dents" {
  (door, lobes, start) = (each(0, 40, 80, 120), each(3.0, 4.0), each(0.0, 20.0, 45.0))
  samples =
    samples_around(door, 4, degrees => smooth(degrees) + 2.0 * cos(lobes * (degrees - start)))
  expect without_wide_dents(samples, each(0.01, 0.5)) is none
}

// The plain version of the search tries one bump at a time, and remembers nothing.
fn StripFit.best_bump(self, samples: [Mean], least_gain: F64) -> Bump? {
  var best: Bump? = none, best_gain = least_gain
  for width in [50.0, 44.0, 38.0, 32.0, 24.0, 18.0, 12.0] {
    // They're tried a sixteenth of their width apart.
    count = (16.0 * 360.0 / width).round().to_int() else panic("a width is positive")
    for index in 0..count {
      bump = Bump { middle: F64(index) / F64(count), reach: width / 2.0 / 360.0 }
      if @gain(samples, bump) is some(gain) and gain > best_gain {
        (best, best_gain) = (bump, gain)
      }
    }
  }

  best
}

// How much less the misfit would be with a bump added. Returns none if too little of the bump is
// among the samples to tell its depth.
fn StripFit.gain(self, samples: [Mean], bump: Bump) -> F64? {
  start = (bump.middle - 0.99 * bump.reach).floor_mod(1.0)
  first = samples.partition_point(sample => sample.direction < start)
  var peak = 0.0, square = 0.0, along_rest = 0.0, along_units = [0.0; 5 + most_dents]
  for step in first..first + samples.size {
    i = if step < samples.size { step } else { step - samples.size }
    value = plain_value(bump, samples[i].direction)
    if value == 0.0 { break }
    peak = max(peak, value)
    square += value * value
    along_rest += value * @rest.values[i]
    for k, unit in @units { along_units[k] += value * unit.values[i] }
  }

  new_part = square - dot(along_units, along_units)
  if peak < 0.5 or new_part < 0.02 * square { none } else { along_rest * along_rest / new_part }
}

fn plain_value(bump: Bump, direction: F64) -> F64 {
  away = (direction - bump.middle).abs()
  to_rim = min(away, 1.0 - away) / bump.reach
  if to_rim < 1.0 { (1.0 - to_rim * to_rim).powi(3) } else { 0.0 }
}

test "the search finds the same bumps as the plain version, with the same gains" {
  var rng = random.new(each(0..60))
  (door_start, door) = (rng.float(), rng.float() / 2.0)
  drawn = List.filled_by(rng.between(26, 96), _ => rng.float()) + [0.0, 1.0]
  samples = drawn
    .filter(direction => (direction - door_start).floor_mod(1.0) > door)
    .sorted_by(direction => direction)
    .map(direction => Mean { deviation: rng.normal(), direction })

  var fit = StripFit { rest: Curve.smooth(samples.map(sample => sample.deviation)) }
  var search = Search.new(samples.map(sample => sample.direction))
  fit.add(Curve.smooth(List.filled(samples.size, 1.0)))
  for _ in 0..6 {
    bump = fit.best_bump(samples, 0.0) else panic("noise has bumps")
    gain = fit.gain(samples, bump) else panic("it was the best")
    expect search.best(fit.newest<2>(), gain) is none
    expect search.best(fit.newest<1>(), gain.nextafter(0.0)) == bump
    expect search.best(fit.newest<1>(), 0.0) == bump
    fit.add(Curve.smooth(samples.map(sample => bump.at(sample.direction))))
  }
}
