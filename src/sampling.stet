// Picks a few points that stand for a whole scan.
import random
import ./points { Block, Point, point_count }

// Takes one point at random from each of many equal stretches of the scan.
pub fn spread_sample(scan: [Block], edit rng: random.Rng, size: Size) -> List<Point> {
  total = point_count(scan)
  count = min(total, size)
  var sample = List<Point>(), block = 0, passed = 0
  for stretch in 0..count {
    index = rng.between(total * stretch / count, total * (stretch + 1) / count - 1)
    while index >= passed + scan[block].size() {
      passed += scan[block].size()
      block += 1
    }

    sample.push(scan[block].point(index - passed))
  }

  sample
}

test "a small scan is sampled whole, across empty blocks" {
  points = List.filled_by(5, i => Point { x: F64(i), y: 0.0, z: 0.0 })
  var rng = random.new(0)
  empty = Block.of([])
  scan = [empty, Block.of(points[..2]), empty, empty, Block.of(points[2..])]
  expect spread_sample(scan, edit rng, 4096) == points
}
