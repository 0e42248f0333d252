// What the tests of several modules share, apart from the scans in made_up.tests.
import random { Rng }
import ./cone { Cone }
import ./grid { Grid }
import ./inspection { Plan }
import ./points { Block, Point }
import ./position { Position }
import ./survey { Bands, Mean }
import ./verdict { Limits }

pub fn plan_of(
  cone: Cone,
  take grid: Grid,
  limits: Limits,
  position: Position = :standing(0.0),
  tolerance: F64 = 8.0,
  stray: F64 = 100.0,
) -> Plan {
  Plan { cone, position, grid, bands: Bands { tolerance, stray }, limits }
}

// In degrees. A standing section may lean this far.
pub type Tilt = Int where 0 <= it <= 10

pub fn one_of<T: Copy>(edit rng: Rng, items: [T]) -> T { items[rng.below(items.size)] }

pub fn points_of(blocks: [Block]) -> List<Point> {
  blocks.flat_map(block => List.filled_by(block.size(), index => block.point(index)))
}

// A sample for every `step` degrees, apart from a door that's `door` degrees wide and begins at 0.
pub fn samples_around(door: Int, step: Int, deviation_at: fn(F64) -> F64) -> List<Mean> {
  List.filled_by((360 - door) / step, i => {
    degrees = F64(door + step * i)
    Mean { deviation: deviation_at(degrees), direction: degrees / 360.0 }
  })
}
