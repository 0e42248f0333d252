import random

// Each height gets a line of 96 points, all the way around.
fn lines(heights: [Int], deviation: F32 = 0.0) -> List<Reading> {
  heights.flat_map(height => List.filled_by(96, i => {
    Reading { height: F32(height), direction: (F32(i) + 0.5) / 96.0, deviation }
  }))
}

fn every_ten(low: Int, high: Int) -> List<Int> {
  List.filled_by((high - low) / 10 + 1, i => low + 10 * i)
}

// Takes the whole way around for one sector.
fn lip_of(take readings: List<Reading>, stray: F64 = 100.0) -> Lip {
  readings.sort_by(reading => reading.height)
  var trail = Trail.start(readings, 1.0) else panic("there's a wall")
  trail.follow(readings, 1.0)
  Lip.of(readings, trail, stray) else panic("there's a wall")
}

fn Lip.end(self) -> F32 { @readings[@readings.size - 1 - @past_the_end].height }

test "the step is the widest gap in the last 250 mm, and a shadow doesn't move the end" {
  (band_end, step) = each((810, 10.0), (820, 70.0), (990, 70.0))
  lip = lip_of(lines(every_ten(0, band_end - 70) + every_ten(band_end, 1000)))
  expect lip.end() == 1000.0 and lip.spacing == Spacing { step, shortfall: 5.0 }
}

test "one line has no step" {
  lip = lip_of(lines([0, 300, 600, 900]))
  expect lip.end() == 900.0 and lip.spacing is none
}

test "a collar that's within --stray is wall, unless it stands apart" {
  wall = lines(every_ten(0, 1000))
  expect lip_of(wall + lines(every_ten(1010, 1080), 30.0)).end() == 1080.0
  expect lip_of(wall + lines(every_ten(1010, 1080), 30.0), stray: 20.0).end() == 1000.0
  expect lip_of(wall + lines(every_ten(1030, 1080), 30.0)).end() == 1000.0
}

test "noise doesn't lengthen a densely scanned wall" {
  var rng = random.new(each(0..3))
  lip = lip_of(List.filled_by(20_000, _ => Reading {
    height: F32(400.0 * rng.float() + 2.0 * rng.normal()),
    direction: F32(rng.float()),
    deviation: F32(2.0 * rng.normal()),
  }))

  expect lip.readings.any(reading => reading.height > 403.0) and lip.end().is_near(400.0, 1.0)
}

test "wall beyond a band of shadow may be of a slightly different size" {
  expect lip_of(lines(every_ten(0, 700)) + lines(every_ten(970, 1000), 3.0)).end() == 1000.0
}

test "a floor that runs alongside the wall doesn't carry it on" {
  floor = lines(every_ten(0, 1500), 60.0).filter(reading => reading.direction < 0.1)
  expect lip_of(lines(every_ten(0, 1000)) + floor).end() == 1000.0
}
