import ./cone { scan_axes }
import ./lips { Spacing }
import ./made_up { cos }

const tube = Pose { origin: vec3(0.0, 0.0, 0.0), axes: scan_axes, radius: 1000.0, slope: 0.0 }

// The wall stops 1 mm short of a plane that rises by 10 mm/m toward 0 degrees, plus `change`.
fn rim_of(change: fn(Int) -> F64?) -> Rim {
  lips = List.filled_by(12, sector => {
    degrees = 30.0 * F64(sector) + 11.0
    height = F32(499.0 + 10.0 * cos(degrees) + (change(sector) else return none))
    Lip {
      readings: [Reading { height, direction: F32(degrees / 360.0), deviation: 0.0 }],
      level: 0.0,
      past_the_end: 0,
      spacing: Spacing { step: 2.0, shortfall: 1.0 },
    }
  })

  Rim.of(lips.filter_map(lip => lip), 12, tube, 8.0) else panic("there are lips")
}

test "a shadow over a quarter of the rim, and clutter in a sector, don't move it" {
  (first, shadow) = (each(0..12), each(none, some(-3.0), some(-400.0)))
  rim = rim_of(sector => match (sector + first) % 12 {
    0..=2 => shadow
    7 => 60.0
    else => 0.0
  })

  expect rim.step == 2.0 and (rim.middle - vec3(0.0, 0.0, 500.0)).length() < 0.001
  expect (rim.outward - unit(vec3(-0.01, 0.0, 1.0))).length() < 1e-6
}

test "a rim that's half in shadow isn't measured" {
  shadow = each(none, some(-100.0))
  expect rim_of(sector => if sector < 6 { shadow } else { 0.0 }).step is none
}

test "a distance is from the rim, and not from its plane or its middle" {
  rim = Rim { middle: vec3(0.0, 0.0, 9.0), outward: scan_axes.up, radius: 1000.0, step: none }
  expect rim.distance_to(vec3(0.0, 700.0, 409.0)) == 500.0 and rim.distance_to(rim.middle) == 1000.0
}
