import random { Rng }

// `deviation` is given a height and a direction.
fn between(
  edit rng: Rng,
  low: F64,
  high: F64,
  count: Size,
  deviation: fn(F64, F64) -> F64,
) -> List<Reading> {
  List.filled_by(count, _ => {
    (height, direction) = (low + (high - low) * rng.float(), rng.float())
    Reading {
      height: F32(height),
      direction: F32(direction),
      deviation: F32(deviation(height, direction)),
    }
  })
}

fn anywhere(direction: F64) -> F64 { (direction * 1e6).floor_mod(200.0) - 100.0 }

fn reach_of(take readings: List<Reading>) -> F32 {
  readings.sort_by(reading => reading.height)
  var trail = Trail.start(readings, 1.0) else panic("there's a wall")
  trail.follow(readings, 1.0)
  trail.reach
}

test "a trail doesn't go on to a floor, a cloud, a stand, a cradle or a few points on the cone" {
  var rng = random.new(each(0..8))
  wall = between(edit rng, 0.0, 1000.0, 4000, (_, _) => 0.0)
  clutter = match each(0..5) {
    0 => between(edit rng, 1150.0, 1150.5, 1000, (_, direction) => anywhere(direction))
    1 => between(edit rng, 1150.0, 3000.0, 1000, (_, direction) => anywhere(direction))
    2 => between(edit rng, 1150.0, 1400.0, 1000, (_, _) => 40.0)
    3 => between(edit rng, 1150.0, 1400.0, 2000, (_, _) => 0.0).filter(one => one.direction < 0.3)
    else =>
      between(edit rng, 1150.0, 2000.0, 80, (_, _) => 0.0).flat_map(one => List.filled(9, one))
  }

  expect 980.0 < reach_of(wall + clutter) <= 1000.0
}

test "it crosses a band of shadow to a little more wall, though that has left the cone" {
  var rng = random.new(each(0..8))
  (band, flare) = (each(100.0, 400.0, 5000.0), each(0.0, 50.0))
  wall = between(edit rng, 0.0, 1000.0, 4000, (height, _) => flare * (height / 1000.0).powi(6))
  beyond = between(edit rng, 1000.0 + band, 1030.0 + band, 120, (_, _) => flare)
  expect F64(reach_of(wall + beyond)) > 1010.0 + band
}

test "a cloud has no trail" {
  var rng = random.new(1)
  cloud = between(edit rng, 0.0, 1000.0, each(0, 1, 4000), (_, direction) => anywhere(direction))
  expect Trail.start(cloud.sorted_by(reading => reading.height), 1.0) is none
}
