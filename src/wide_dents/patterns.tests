import random
import ../helpers { samples_around }
import ../made_up { Dent, Wave, cos, height_of }

const oval = Shape { size: 1.0, shift_0: 2.0, shift_90: -1.0, oval_0: 3.0, oval_45: 0.5 }

fn dent_at(degrees: F64, depth: F64, span_degrees: F64 = 45.0) -> Dent {
  Dent { depth, height: 0.0, degrees, length: 1.0, span_degrees }
}

fn on_oval(door: Int, wall: fn(F64) -> F64) -> List<Mean> {
  samples_around(door, 2, degrees => oval.at(degrees / 360.0) + wall(degrees))
}

fn pattern_of(samples: [Mean]) -> Pattern? { Pattern.of([samples], [0.0]) }

fn is_on_oval(samples: [Mean]) -> Bool {
  samples.all(sample => sample.deviation.is_near(oval.at(sample.direction), 0.3))
}

test "four dents or bulges side by side are taken out, whichever way each of them faces" {
  (sides, apart) = (each(0..16), each(45.0, 53.0, 60.0, 90.0))
  dents = List.filled_by(4, i => {
    dent_at(7.0 * F64(sides) + apart * F64(i), if ((sides >> i) & 1) == 0 { 5.5 } else { -5.5 })
  })

  samples = on_oval(0, degrees => dents.sum(dent => dent.deviation(0.0, degrees)))
  pattern = pattern_of(samples) else panic("the dents are found")
  expect is_on_oval(pattern.taken_out_of(samples))
  expect is_on_oval(pattern.taken_out_of(samples[70..]))
}

test "ripples that go five to eight times around aren't taken for dents" {
  var rng = random.new(each(0..40))
  waves = [rng.between(3, 4), rng.between(5, 8)].map(times => {
    Wave { times, height: 1.0 + rng.float(), degrees: 360.0 * rng.float() }
  })

  expect pattern_of(on_oval(0, degrees => height_of(waves, degrees))) is none
}

test "a lone dent isn't taken for waves, however wide it is" {
  dent = dent_at(100.0, 6.0, each(20.0, 45.0, 70.0, 90.0, 120.0))
  expect pattern_of(on_oval(0, degrees => dent.deviation(0.0, degrees))) is none
}

test "a ring with a door has no pattern" {
  expect pattern_of(on_oval(0, degrees => cos(3.0 * degrees))) is not none
  expect pattern_of(on_oval(40, degrees => cos(3.0 * degrees))) is none
}
