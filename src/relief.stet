// Maps how far each cell of the wall is from the smooth shape at its height.
//
// Size, bend and ovalness can change from a ring's bottom to its top. That cancels in a patch's
// mean, but not in a cell's, so each strip gets a shape of its own.
import ./cells { Strip, cells_across }
import ./medians { median, noise_of }
import ./shape { Shape, fit_ring, smooth_enough }
import ./survey { Mean }
import ./wide_dents { without_wide_dents }

// A depth is positive outward, and none in a cell with no points.
pub type Relief { pub readonly shape: Shape, pub readonly strips: List<List<F32?>> }

// Maps one ring. Its shape stays as it's given, unless that was bent by a wide dent.
pub fn Relief.new(strips: [Strip], shape: Shape) -> Relief {
  var depths = List<List<F32?>>(), changes = List<Change>()
  for strip in strips {
    from_ring = minus(strip.means(), shape)
    change = change_in(from_ring)
    from_strip = if change is some(found) { minus(from_ring, found.shape) } else { from_ring }
    depths.push(from_strip.map(cell => cell.map(mean => F32(mean.deviation))))
    if change is some(found) { changes.push(found) }
  }

  var on_average = Shape {}
  for change in changes {
    on_average = on_average.plus(change.shape, 1.0 / F64(changes.size))
  }

  // Noise can pass for a shallow dent in a strip, so half of them have to agree.
  agreeing =
    changes.count(change => change.has_wide_dents and is_beyond_noise(on_average, change.noise))
  was_bent = 2 * agreeing >= strips.size
  Relief { shape: if was_bent { shape.plus(on_average) } else { shape }, strips: depths }
}

fn is_beyond_noise(shape: Shape, noise: F64) -> Bool {
  any step in 0..36 {
    shape.at(F64(step) / 36.0).abs() > max(noise, smooth_enough / 2.0)
  }
}

fn minus(cells: [Mean?], shape: Shape) -> List<Mean?> {
  cells.map(cell => cell.map(mean => {
    Mean { ..mean, deviation: mean.deviation - shape.at(mean.direction) }
  }))
}

// What a strip's shape has more than its ring's.
data Change { shape: Shape, has_wide_dents: Bool, noise: F64 }

// This many show a wide dent's form well, and more would only take longer.
const most_samples = 96

// Returns none if too little of the strip was seen.
fn change_in(cells: [Mean?]) -> Change? {
  patches_seen =
    cells.chunks(cells_across).map(run => Int(run.count(cell => cell is not none) >= 2))
  if 2 * patches_seen.sum() <= patches_seen.size { return none }

  // Each sample is the median of three cells or more, so that a lone point has no say.
  seen = cells.filter_map(cell => cell)
  stride = seen.size.ceil_div(most_samples)
  reach = max(stride / 2, 1)
  samples = List.filled_by(seen.size.ceil_div(stride), index => {
    middle = index * stride
    run = List.filled_by(
      2 * reach + 1,
      i => seen[(middle - reach + i).floor_mod(seen.size)].deviation,
    )
    Mean { deviation: median(run), direction: seen[middle].direction }
  })

  noise = noise_of(seen.map(mean => mean.deviation))
  undented = without_wide_dents(samples, variance: noise * noise / F64(stride))
  Change {
    has_wide_dents: undented is not none,
    noise,
    shape: try fit_ring((undented else samples).map(sample => some(sample))),
  }
}
