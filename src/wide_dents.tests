import ./made_up { Dent, cos }

// A sample for every 4 degrees, apart from a door that begins at 0.
fn around(door: Int, deviation_at: fn(F64) -> F64) -> List<Mean> {
  List.filled_by((360 - door) / 4, i => {
    degrees = F64(door + 4 * i)
    Mean { deviation: deviation_at(degrees), direction: degrees / 360.0 }
  })
}

fn smooth(degrees: F64) -> F64 { 1.0 + 2.0 * cos(degrees - 50.0) + 3.0 * cos(2.0 * degrees) }

const wide = Dent { depth: 10.0, height: 0.0, degrees: 0.0, length: 1.0, span_degrees: 45.0 }

fn most_left_of(dents: [Dent], door: Int) -> F64 {
  samples =
    around(door, degrees => smooth(degrees) + dents.sum(dent => dent.deviation(0.0, degrees)))
  rest = without_wide_dents(samples, 0.01) else panic("the dents are found")
  rest.map(mean => (mean.deviation - smooth(360.0 * mean.direction)).abs()).max()
    else panic("there are samples")
}

test "a wide dent is taken out, even where half of it is in a door" {
  door = each(0, 40, 120)
  expect most_left_of([Dent { ..wide, degrees: F64(door + each(0, 11, 23, 100)) }], door) < 1.0
}

test "two dents that face each other aren't left to look like an oval" {
  expect most_left_of([wide, Dent { ..wide, degrees: 180.0 }], 0) < 1.0
}

test "gentle lobes aren't taken for deep dents" {
  (door, lobes, start) = (each(0, 40, 80, 120), each(3.0, 4.0), each(0.0, 20.0, 45.0))
  samples = around(door, degrees => smooth(degrees) + 2.0 * cos(lobes * (degrees - start)))
  expect without_wide_dents(samples, each(0.01, 0.5)) is none
}
