import vectors { vec3 }
import ./made_up { Cut, Wave, cos, sin }

const spacing = Spacing { step: 0.5, shortfall: 0.1 }

fn edges_of(end_at: fn(F64) -> F64) -> List<Point> {
  List.filled_by(72, sector => {
    degrees = 5.0 * F64(sector) + 1.0
    vec3(1000.0 * cos(degrees), 1000.0 * sin(degrees), end_at(degrees))
  })
}

// The plane rises by 3 mm/m toward 0 degrees.
fn expect_plane(edges: [Point]) {
  Plane { height, slope_0, slope_90 } = fit_profile(edges, 48, spacing).plane
  expect height.abs() < 1e-6 and (slope_0 - 0.003).hypot(slope_90) < 1e-9
}

test "waves that go twice or more around add no tilt and no height" {
  cut = Cut { tilt: 3.0, waves: [Wave { times: each(2..9), height: each(0.5, 3.0) }] }
  expect_plane(edges_of(degrees => cut.reach(1000.0, degrees)))
}

test "a roller's narrow shadow doesn't move a wavy rim" {
  cut = Cut { tilt: 3.0, waves: [Wave { times: each(2..5), height: 2.0 }] }
  (from, depth) = (20.0 * F64(each(0..9)), each(10.0, 200.0))
  expect_plane(edges_of(degrees => {
    cut.reach(1000.0, degrees) - if from < degrees < from + 15.0 { depth } else { 0.0 }
  }))
}

test "edges in too few directions to show waves are a flat rim" {
  four = edges_of(degrees => 3.0 * cos(degrees)).chunks(18).map(run => run[0])
  expect_plane(List.filled_by(72, index => four[index % 4]))
}

test "a point on the center line has a distance too" {
  expect Profile {}.past(vec3(0.0, 0.0, 7.0)) == 7.0
}
