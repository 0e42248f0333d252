// Looks for a ring's height of wall past the drawing's ends, off the cone or behind a shadow.
//
// A floor can have any number of points on the cone, so it's their height that counts. The space
// past each end is cut into wedges, and each wedge into thin slices that are wall or aren't.
import masks
import parallel
import ../cone { Cone }
import ../gauge { Gauge }
import ../grid { Grid }
import ../points { Block }
import ../rows { lanes, load_row }

const tallest_shadow = 500.0

// Wall may be 50 mm off the cone, and this leaves room for noise.
const furthest_off: F32 = 55.0

// Wall has about `patch_points` in the area of a patch, or more.
pub fn has_wall_past_an_end(
  scan: [Block],
  cone: Cone,
  gauge: Gauge,
  grid: Grid,
  stray: F64,
  patch_points: Int,
) -> Bool {
  space = Space.new(cone, grid, stray)
  part_size = max(scan.size / 8 + 1, 64)  // Each part takes memory, so a small scan has few.
  parts = parallel.map(scan.chunks(part_size).list(), blocks => space.count(blocks, gauge))
  ring_points = F64(patch_points * grid.sectors) / F64(space.wedges)
  heights = parallel.filled_by(2 * space.wedges, wedge => {
    var slices = List.filled(space.slices, Counts {})
    for part in parts {
      for step, counts in part.chunk(wedge, space.slices) { slices[step].add(counts) }
    }

    wall_height(slices, space.slices_in_a_ring, ring_points)
  })

  // Blocks and stands are as tall as wall, but don't go most of the way around.
  heights.chunks(space.wedges).any(around => {
    3 * around.count(height => height >= F64(space.slices_in_a_ring)) >= 2 * around.size
  })
}

// How many points are near enough to the cone to be wall, and how many lie to each side of those.
data Counts { near: u32 = 0, inside: u32 = 0, outside: u32 = 0 }

fn Counts.add(edit self, other: Counts) {
  @near += other.near
  @inside += other.inside
  @outside += other.outside
}

// A floor or dust lies on both sides of the cone, and the plate's other face on only one.
fn Counts.is_clutter(self) -> Bool { 6 * Int(min(@inside, @outside)) >= @near }

// What's watched past each end. The bottom's wedges come first, and each has `slices` of its own.
data Space {
  length: F32,
  reach: F32,
  wedges: u32,
  slices: u32,
  slices_in_a_ring: Size,
  slice_height: F32,
}

fn Space.new(cone: Cone, grid: Grid, stray: F64) -> Space {
  slices_in_a_ring = grid.ring_height().to_int_clamped(1, 32)
  slice_height = grid.ring_height() / F64(slices_in_a_ring)
  in_shadow = (tallest_shadow / slice_height).ceil().to_int() else panic("a ring has a height")
  Space {
    length: F32(cone.length),
    reach: min(F32(stray), furthest_off),
    wedges: u32(min(2 * grid.sectors, 72)),
    slices: u32(in_shadow + 2 * slices_in_a_ring),
    slices_in_a_ring,
    slice_height: F32(slice_height),
  }
}

simd fn Space.count(self, blocks: [Block], gauge: Gauge) -> List<Counts> {
  var slices = List.filled(2 * @wedges * @slices + 1, Counts {})
  gauge.each_row(blocks, (readings, row) => {
    (heights, deviations) = (load_row(readings.heights, row), load_row(readings.deviations, row))
    var wanted = masks.bitmask_x16(k => {
      (deviations[k].abs() <= 2.0 * furthest_off) & ((heights[k] < 0.0) | (heights[k] > @length))
    })

    if wanted == 0 { return }
    directions = load_row(readings.directions, row)
    var found = [u32(0); lanes]
    for k in 0..lanes { found[k] = @slice_at(heights[k], directions[k]) }

    while wanted != 0 {
      k = wanted.trailing_zeros()
      wanted &= wanted - 1
      edit slice = slices[found[k]]
      slice.near += u32(Int(deviations[k].abs() <= @reach))
      slice.inside += u32(Int(deviations[k] < -furthest_off))
      slice.outside += u32(Int(deviations[k] > furthest_off))
    }
  })

  slices
}

// What's too far out gets a spare slice after all the others. They're too few for anything to wrap.
inline fn Space.slice_at(self, height: F32, direction: F32) -> u32 {
  past = if height < 0.0 { -height } else { height - @length }
  step = u32((past / @slice_height).to_int_clamped(0, 1 << 24))
  wedge = min(u32((direction * F32(@wedges)).to_int_clamped(0, 1 << 24)), @wedges -% 1)
  first = (if height < 0.0 { wedge } else { wedge +% @wedges }) *% @slices
  if step < @slices { first +% step } else { 2 *% @wedges *% @slices }
}

// The most slices that one wedge's wall may fill. It's in each quarter of a ring that's no clutter
// and has half of its share of points.
fn wall_height(slices: [Counts], in_a_ring: Size, ring_points: F64) -> F64 {
  quarter = in_a_ring.ceil_div(4)
  var wall = List<Int>()
  for start in 0..=slices.size - quarter {
    var total = Counts {}
    for counts in slices[start..start + quarter] { total.add(counts) }
    if total.is_clutter() or 8.0 * F64(total.near) < ring_points { continue }
    for step in start..start + quarter {
      if slices[step].near > 0 and step > (wall.last() else -1) { wall.push(step) }
    }
  }

  // A scanner's lines are under half a ring apart, so a wider gap is a shadow.
  var height = 0.0, first = 0
  for index, step in wall {
    if wall.get(index + 1) is some(next) and 2 * (next - step - 1) < in_a_ring { continue }
    height += stretch_height(wall[first..index + 1])
    first = index + 1
  }

  height
}

// Wall may go on unseen for a usual gap at each end of a stretch, and a little more, since
// noise narrows the gaps between lines. A lone line has none.
fn stretch_height(steps: [Int]) -> F64 {
  span = F64(steps[steps.size - 1] - steps[0])
  if span == 0.0 { return 1.0 }
  squares = List.filled_by(steps.size - 1, i => F64(steps[i + 1] - steps[i]).powi(2))
  gap = 1.15 * squares.sum() / span
  min(gap, F64(steps[0])) + span + 1.0 + gap
}
