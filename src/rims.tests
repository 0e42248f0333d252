import random { Rng }
import ./cone { scan_axes }
import ./lips { Spacing }
import ./made_up { Cut, cos, draw_waves, sin }

const tube = Pose { origin: vec3(0.0, 0.0, 0.0), axes: scan_axes, radius: 1000.0, slope: 0.0 }

// The wall stops 1 mm short of a plane that rises by 10 mm/m toward 0 degrees, plus `change`.
fn rim_of(change: fn(Int) -> F64?) -> Rim {
  lips = List.filled_by(12, sector => {
    degrees = 30.0 * F64(sector) + 11.0
    height = F32(499.0 + 10.0 * cos(degrees) + (change(sector) else return none))
    Lip {
      readings: [Reading { height, direction: F32(degrees / 360.0), deviation: 0.0 }],
      level: 0.0,
      past_the_end: 0,
      spacing: Spacing { step: 2.0, shortfall: 1.0 },
    }
  })

  Rim.of(lips.filter_map(lip => lip), 12, tube, 8.0) else panic("there are lips")
}

test "a shadow over a quarter of the rim, and clutter in a sector, don't move it" {
  (first, shadow) = (each(0..12), each(none, some(-3.0), some(-400.0)))
  rim = rim_of(sector => match (sector + first) % 12 {
    0..=2 => shadow
    7 => 60.0
    else => 0.0
  })

  expect rim.step == 2.0 and (rim.middle - vec3(0.0, 0.0, 500.0)).length() < 0.001
  expect (rim.outward - unit(vec3(-0.01, 0.0, 1.0))).length() < 1e-6
}

test "a rim doesn't rest on stray points in three sectors" {
  rim = rim_of(sector => if sector % 4 == 0 { 30.0 } else { 0.0 })
  expect rim.step == 2.0 and (rim.middle - vec3(0.0, 0.0, 500.0)).length() < 0.001
}

test "a rim that's half in shadow isn't measured" {
  shadow = each(none, some(-100.0))
  expect rim_of(sector => if sector < 6 { shadow } else { 0.0 }).step is none
}

// Scans the last of the wall, in lines or at random, with a step from 0.1 to 25 mm.
fn draw_lips(edit rng: Rng, sectors: Size, end_at: fn(F64) -> F64) -> List<Lip> {
  (step, is_in_lines) = (0.1 * 250.0.pow(rng.float()), rng.chance(0.5))
  gap = if is_in_lines { step } else { step / 6.0 }
  spacing = Spacing { step, shortfall: if is_in_lines { gap / 2.0 } else { gap } }
  (phase, width) = (rng.float(), 360.0 / F64(sectors))
  List.filled_by(sectors, sector => {
    (first, last) = (end_at(F64(sector) * width), end_at(F64(sector + 1) * width))
    var height = (((max(first, last) + 1.0) / gap).ceil() + phase) * gap, readings = List<Reading>()
    while readings.is_empty() or height > min(first, last) - step {
      height -= if is_in_lines { gap } else { -gap * (1.0 - rng.float()).ln() }
      for _ in 0..if is_in_lines { 3 } else { 1 } {
        degrees = (F64(sector) + rng.float()) * width
        if height > end_at(degrees) { continue }
        noisy = F32(height + 0.02 * step * rng.normal())
        readings.push(Reading { height: noisy, direction: F32(degrees / 360.0), deviation: 0.0 })
      }
    }

    Lip { readings, level: 0.0, past_the_end: 0, spacing }
  })
}

fn draw_cut(edit rng: Rng, wave_height: F64) -> Cut {
  Cut {
    tilt: 12.0 * rng.float().powi(2) * F64(rng.below(2)),
    degrees: 360.0 * rng.float(),
    waves: draw_waves(edit rng, wave_height),
  }
}

// On this tube, a tilt's margin in mm/m is the step. The tolerance is less than the waves.
fn expect_plane(lips: [Lip], cut: Cut) {
  rim = Rim.of(lips, lips.size, tube, 1.0) else panic("there are lips")
  lean = vec3(cos(cut.degrees), sin(cut.degrees), 0.0).scale(cut.tilt / 1000.0)
  expect rim.step is some(step)
    and rim.middle.length() <= step
    and 1000.0 * (rim.outward - unit(scan_axes.up - lean)).length() <= step
}

test "a rim that waves by up to 3 mm is measured, and its own plane is within the margins" {
  set_time_limit(120s)
  var rng = random.new(each(0..400))
  cut = draw_cut(edit rng, min(6.0 * rng.float(), 3.0))
  expect_plane(
    draw_lips(edit rng, [72, 72, 73, 180][rng.below(4)], degrees => cut.reach(1000.0, degrees)),
    cut,
  )
}

test "a shadow that's 10 mm deep or more, over up to a quarter of a flat rim, is no wave" {
  set_time_limit(120s)
  var rng = random.new(each(0..400))
  cut = draw_cut(edit rng, 0.0)
  (from, span) = (360.0 * rng.float(), min(180.0 * rng.float(), 90.0))
  depth = max(40.0 * rng.float().powi(3), 10.0)
  lips = draw_lips(edit rng, [36, 72, 72, 180][rng.below(4)], degrees => {
    cut.reach(1000.0, degrees) - if (degrees - from).floor_mod(360.0) < span { depth } else { 0.0 }
  })

  expect_plane(lips, cut)
}

test "stray points just past a tenth of the sectors don't move a rim, flat or wavy" {
  set_time_limit(120s)
  var rng = random.new(each(0..200))
  cut = draw_cut(edit rng, 3.0 * rng.float() * F64(rng.below(2)))
  var lips = draw_lips(edit rng, 72, degrees => cut.reach(1000.0, degrees))
  for _ in 0..7 {
    edit readings = lips[rng.below(72)].readings
    readings.push(Reading { ..readings[0], height: readings[0].height + F32(100.0 * rng.float()) })
  }

  expect_plane(lips, cut)
}

test "a distance is from the rim, and not from its plane or its middle" {
  rim = Rim { middle: vec3(0.0, 0.0, 9.0), outward: scan_axes.up, radius: 1000.0, step: none }
  expect rim.distance_to(vec3(0.0, 700.0, 409.0)) == 500.0 and rim.distance_to(rim.middle) == 1000.0
}
