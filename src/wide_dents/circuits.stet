// Holds deviations at spokes, which are evenly spaced directions all the way around a section.
//
// Waves that go around a different number of times then have nothing in common, so each can be
// fitted by itself.
import math { tau }
import ../survey { Mean }

pub const spokes = 96

// A value for each spoke, from 0 degrees on.
pub type Circuit = [F32; spokes]

// In turns.
pub const directions: List<F64> = List.filled_by(spokes, spoke => F64(spoke) / F64(spokes))

pub fn circuit_of(value_at: fn(Size) -> F64) -> Circuit {
  var circuit = [F32(0); spokes]
  for spoke, edit value in circuit { value = F32(value_at(spoke)) }
  circuit
}

// In turns. Samples that are further apart than this don't show the wall between them.
const widest_gap = 16.0 / 360.0

// Returns the deviation at each spoke that the samples show. They're in order of direction.
pub fn at_spokes(samples: [Mean]) -> List<F64?> {
  (first, last) = (samples[0], samples[samples.size - 1])
  var next: Size = 0
  directions.map(direction => {
    while next < samples.size and samples[next].direction <= direction { next += 1 }
    before = samples.get(next - 1) else Mean { ..last, direction: last.direction - 1.0 }
    after = samples.get(next) else Mean { ..first, direction: first.direction + 1.0 }
    gap = after.direction - before.direction
    if gap > widest_gap { return none }
    before.deviation + (after.deviation - before.deviation) * (direction - before.direction) / gap
  })
}

pub inline fn dot(a: Circuit, b: Circuit) -> F64 {
  var sums = [F32(0); 8]
  for row in 0..spokes / 8 {
    for k in 0..8 { sums[k] += a[8 * row + k] * b[8 * row + k] }
  }

  F64(((sums[0] + sums[4]) + (sums[2] + sums[6])) + ((sums[1] + sums[5]) + (sums[3] + sums[7])))
}

pub inline fn add(edit circuit: Circuit, other: Circuit, times: F64) {
  for spoke in 0..spokes { circuit[spoke] += F32(times) * other[spoke] }
}

// These are orthonormal. After a constant, there are two for each number of times around.
pub const waves: List<Circuit> = List.filled_by(13, index => circuit_of(spoke => {
  angle = F64((index + 1) / 2) * tau * directions[spoke]
  wave = if index % 2 == 0 { angle.cos() } else { angle.sin() }
  wave * (F64(min(index + 1, 2)) / F64(spokes)).sqrt()
}))

// What a wall would be like without its dents. These go up to two, four and six times around.
pub table Waviness | wave_count: Size {
  oval             | 5
  wavy             | 9
  rippled          | 13
}

// What's left of some deviations, once the wall of this waviness that fits them best is subtracted.
pub simd fn Waviness.rest_of(self, deviations: Circuit) -> Circuit {
  var rest = deviations
  for wave in waves[..@wave_count] { add(edit rest, wave, -dot(deviations, wave)) }
  rest
}
