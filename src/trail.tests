import random { Rng }

// `deviation` is given a height and a direction.
fn between(
  edit rng: Rng,
  low: F64,
  high: F64,
  count: Size,
  deviation: fn(F64, F64) -> F64,
) -> List<Reading> {
  List.filled_by(count, _ => {
    (height, direction) = (low + (high - low) * rng.float(), rng.float())
    Reading {
      height: F32(height),
      direction: F32(direction),
      deviation: F32(deviation(height, direction)),
    }
  })
}

fn anywhere(direction: F64) -> F64 { (direction * 1e6).floor_mod(200.0) - 100.0 }

fn reach_of(take readings: List<Reading>, thinning: F32 = 1.0) -> F32 {
  readings.sort_by(reading => reading.height)
  var trail = Trail.start(readings, thinning) else panic("there's a wall")
  trail.follow(readings, thinning)
  trail.reach
}

test "a trail doesn't go on to a floor, a cloud, a stand, a cradle or a few points on the cone" {
  var rng = random.new(each(0..8))
  wall = between(edit rng, 0.0, 1000.0, 4000, (_, _) => 0.0)
  clutter = match each(0..5) {
    0 => between(edit rng, 1150.0, 1150.5, 1000, (_, direction) => anywhere(direction))
    1 => between(edit rng, 1150.0, 3000.0, 1000, (_, direction) => anywhere(direction))
    2 => between(edit rng, 1150.0, 1400.0, 1000, (_, _) => 40.0)
    3 => between(edit rng, 1150.0, 1400.0, 2000, (_, _) => 0.0).filter(one => one.direction < 0.3)
    else =>
      between(edit rng, 1150.0, 2000.0, 80, (_, _) => 0.0).flat_map(one => List.filled(9, one))
  }

  expect 980.0 < reach_of(wall + clutter) <= 1000.0
}

test "a trail crosses a band of shadow to a little more wall, though that has left the cone" {
  var rng = random.new(each(0..8))
  (band, flare) = (each(100.0, 400.0, 5000.0), each(0.0, 50.0))
  wall = between(edit rng, 0.0, 1000.0, 4000, (height, _) => flare * (height / 1000.0).powi(6))
  beyond = between(edit rng, 1000.0 + band, 1030.0 + band, 120, (_, _) => flare)
  expect F64(reach_of(wall + beyond)) >= 1000.0 + band
}

// In a sample, one stretch can span the gap.
test "the first points of a floor don't finish the last stretch of wall" {
  var rng = random.new(each(0..100))
  wall = between(edit rng, 0.0, 1000.0, 500, (_, _) => 0.0)
  floor = between(edit rng, 1150.0, 1150.5, 200, (_, direction) => anywhere(direction))
  expect 800.0 < reach_of(wall + floor, 50.0) <= 1000.0
}

test "a trail doesn't creep across a floor that's at a slight slope" {
  var rng = random.new(each(0..4))
  wall = between(edit rng, 0.0, 1000.0, 20_000, (_, _) => 0.0)
  floor = List.filled_by(10_000, _ => {
    (direction, deviation) = (F32(rng.float()), F32(-100.0 * rng.float()))
    height = 1500.0 + (300.0 + deviation) * (360.0 * direction).to_radians().cos() / 100.0
    Reading { height, direction, deviation }
  })

  expect 980.0 < reach_of(wall + floor) <= 1000.0
}

test "a wall may have drifted 15 mm behind 2 m of shadow" {
  var rng = random.new(1)
  wall = between(edit rng, 0.0, 1000.0, 4000, (_, _) => 0.0)
  expect reach_of(wall + between(edit rng, 3000.0, 3030.0, 120, (_, _) => 15.0)) > 3000.0
}

test "a trail starts on the wall, though a stand has more points" {
  var rng = random.new(1)
  wall = between(edit rng, 0.0, 1000.0, 2000, (_, _) => 0.0)
  expect 950.0 < reach_of(wall + between(edit rng, 1150.0, 2000.0, 2500, (_, _) => -70.0)) <= 1000.0
}

test "a cloud has no trail" {
  var rng = random.new(1)
  cloud = between(edit rng, 0.0, 1000.0, each(0, 1, 4000), (_, direction) => anywhere(direction))
  expect Trail.start(cloud.sorted_by(reading => reading.height), 1.0) is none
}
