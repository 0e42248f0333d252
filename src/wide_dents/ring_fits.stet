// Fits a few smooth dents to a circuit, along with the wall that they're in, by least squares.
import ./bumps { Bump, bump_curve, most_dents, reach_of }
import ./circuits { Circuit, Waviness, add, circuit_of, directions, dot, spokes }
import ../equations { Equations }
import ../survey { Mean }

// The height is in millimeters, and negative for a dent.
pub data FittedDent { bump: Bump, height: F64 }

// The widest is a dent of 45 degrees, which a strip's samples widen a little.
const least_reach = reach_of(10.0)
const most_reach = reach_of(52.0)

// `rest` is what the dents and the wall leave, and the misfit is its sum of squares.
pub data RingFit {
  deviations: Circuit,
  waviness: Waviness,
  dents: List<FittedDent>,
  rest: Circuit,
  misfit: F64,
}

pub simd fn RingFit.new(
  deviations: Circuit,
  waviness: Waviness,
  take dents: List<FittedDent> = [],
) -> RingFit {
  rest = waviness.rest_of(without(dents, deviations))
  RingFit { deviations, waviness, dents, rest, misfit: dot(rest, rest) }
}

inline fn without(dents: [FittedDent], deviations: Circuit) -> Circuit {
  var undented = deviations
  for dent in dents { add(edit undented, curves_of(dent.bump)[0], -dent.height) }
  undented
}

// The deviations as they would be with no dents and no waves.
pub fn RingFit.smoothed(self) -> List<Mean> {
  undented = without(@dents, @deviations)
  from_oval = Waviness.oval.rest_of(undented)
  List.filled_by(spokes, spoke => Mean {
    deviation: F64(undented[spoke] - from_oval[spoke] + @rest[spoke]),
    direction: directions[spoke],
  })
}

// How far the wall's waves are from its oval, in a direction from 0 to 1.
pub fn RingFit.wave_at(self, direction: F64) -> F64 {
  spoke = (direction * F64(spokes)).round().to_int_clamped(0, spokes) % spokes
  F64(Waviness.oval.rest_of(without(@dents, @deviations))[spoke] - @rest[spoke])
}

const turns: Circuit = circuit_of(spoke => directions[spoke])

// A bump, and how it changes as its middle moves and its reach grows, each by that reach.
simd fn curves_of(bump: Bump) -> [Circuit; 3] {
  var values = [F32(0); spokes], moving = [F32(0); spokes], growing = [F32(0); spokes]
  (middle, per_turn) = (F32(bump.middle), F32(1.0 / bump.reach))
  for spoke in 0..spokes {
    away = turns[spoke] - middle
    to_rim = (away - away.round_half_even()) * per_turn
    (height, fall) = bump_curve(to_rim)
    (values[spoke], moving[spoke], growing[spoke]) = (height, fall, fall * to_rim)
  }

  [values, moving, growing]
}

// Puts a dent at each of the spokes that are furthest from some oval, as wide as it is there.
pub fn guess_dents(distances: Circuit, count: Size) -> List<FittedDent> {
  var left = copy distances
  List.filled_by(count, _ => {
    middle = left.find_max_by(distance => distance.abs()) else panic("there are spokes")
    height = left[middle]
    var width = 1
    for step in [1, spokes - 1] {
      for away in 1..spokes / 4 {
        if left[(middle + away * step) % spokes] * height <= height * height / 2.0 { break }
        width += 1
      }
    }

    bump = Bump {
      middle: directions[middle],
      reach: (1.1 * F64(width) / F64(spokes)).clamp(least_reach, most_reach),
    }

    add(edit left, curves_of(bump)[0], F64(-height))
    FittedDent { bump, height: F64(height) }
  })
}

// Two to four are usual.
const most_steps = 8

// Starts from these dents, and adjusts their heights, middles and widths together, by the
// Levenberg-Marquardt method.
pub fn RingFit.with_dents(self, dents: [FittedDent], widest: F64 = most_reach) -> RingFit {
  var fit = RingFit.new(@deviations, @waviness, dents), damping = 0.001
  for _ in 0..most_steps {
    next = fit.stepped(damping, widest)
    if not (next.misfit <= fit.misfit) {
      damping *= 30.0
      continue
    }

    has_settled = next.misfit >= 0.97 * fit.misfit
    fit = next
    if has_settled { break }
  }

  fit
}

simd fn RingFit.stepped(self, damping: F64, widest: F64) -> RingFit {
  var curves = [[F32(0); spokes]; 3 * most_dents]
  for i, dent in @dents {
    for k, curve in curves_of(dent.bump) { curves[3 * i + k] = @waviness.rest_of(curve) }

    // A width that's pushing against a limit stays as it is.
    is_growing = dot(curves[3 * i + 2], @rest) * dent.height > 0.0
    if dent.bump.reach == if is_growing { widest } else { least_reach } {
      curves[3 * i + 2].fill(0.0)
    }
  }

  var rows = [[0.0; 3 * most_dents]; 3 * most_dents], sums = [0.0; 3 * most_dents]
  for i, curve in curves[..3 * @dents.size] {
    sums[i] = dot(curve, @rest)
    for j in 0..=i {
      rows[i][j] = dot(curve, curves[j])
      rows[j][i] = rows[i][j]
    }
  }

  for i, edit row in rows { row[i] += damping }
  changes = Equations { rows, sums }.solve()
  RingFit.new(@deviations, @waviness, List.filled_by(@dents.size, i => {
    FittedDent { bump: Bump { middle, reach }, height: last_height } = @dents[i]
    height = last_height + changes[3 * i]
    (move, growth) = (changes[3 * i + 1] / height, changes[3 * i + 2] / height)
    if not (move + growth).is_finite() { return @dents[i] }
    bump = Bump {
      middle: (middle + reach * move.clamp(-0.5, 0.5)).floor_mod(1.0),
      reach: (reach * (1.0 + growth.clamp(-0.5, 0.5))).clamp(least_reach, widest),
    }

    FittedDent { bump, height }
  }))
}
