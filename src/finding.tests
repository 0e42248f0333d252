import vectors { vec3 }
import ./made_up { Setup, blocks, can }
import ./points { Point }

const usual = Setup { rows: 60, columns: 72 }

fn find(setup: Setup, mark: Point? = none, others: [Point] = []) -> Found {
  (grid, bands) = (Grid.new(can.length, 500.0, 12), Bands { tolerance: 8.0, stray: 100.0 })
  placed = mark.map(place => Mark { place: setup.place(place) })
  find_section(blocks(setup.points((_, _) => 0.0) + others), setup.cone, placed, grid, bands)
    else panic("there's a cone")
}

test "the taper says which end is the bottom, and 0 degrees is +x or the highest side" {
  cone = each(can, Cone { ..can, top_diameter: 4033.0 })
  tilt = each(0.0, 44.0, 46.0, 90.0, 134.0, 136.0, 180.0)
  setup = Setup { ..usual, cone, tilt_degrees: tilt, toward_degrees: 90.0 }
  line = find(setup).line
  expect (line.bottom - setup.bottom).length() < 10.0

  // It's tipped toward +y, so its own -y side comes up.
  side = if 45.0 < tilt < 135.0 { vec3(0.0, -1.0, 0.0) } else { vec3(1.0, 0.0, 0.0) }
  expect (line.axes().toward_0 - (setup.place(side) - setup.bottom)).length() < 1e-4
  expect (line.axes().up - (setup.place(scan_axes.up) - setup.bottom)).length() < 1e-4
}

test "an inner flange doesn't make the wider end look like the narrower" {
  flange =
    usual.floor(0.0, 20_000).filter(point => 1850.0 < (point - usual.bottom).length() < 1950.0)
  expect (find(usual, others: flange).line.bottom - usual.bottom).length() < 10.0
}

test "the end that's nearer a mark is the bottom, whatever the taper says" {
  setup = Setup { ..usual, tilt_degrees: each(0.0, 100.0) }
  (height, end) = each((280.0, 0.0), (-280.0, 0.0), (3100.0, 3000.0))
  line = find(setup, vec3(0.0, 2000.0, height)).line
  expect (line.bottom - setup.place(vec3(0.0, 0.0, end))).length() < 10.0
  expect (line.axes().toward_0 - (setup.place(scan_axes.toward_90) - setup.bottom)).length() < 1e-4
}

test "a mark that's over 300 mm from both rims is refused" {
  (radius, height) =
    each((2000.0, 320.0), (2305.0, 0.0), (2220.0, -220.0), (0.0, 0.0), (1e300, 0.0))
  expect find(usual, vec3(radius, 0.0, height)) fails FarMark {}
}
