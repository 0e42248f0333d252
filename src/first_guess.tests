import ./helpers { Tilt }
import ./made_up { Setup, blocks, can, cos }

test "the guess is close, though the section leans and most points are clutter" (
  tilt: Tilt,
  toward: u16,
  seed: u16,
) {
  set_time_limit(120s)
  setup = Setup {
    tilt_degrees: F64(tilt),
    toward_degrees: F64(toward),
    rows: 10,
    columns: 50,
    seed,
  }

  points = setup.points((_, degrees) => 10.0 * cos(2.0 * degrees)) + setup.clutter(600)
  line = guess_center_line(blocks(points), can, 0.0) else panic("there's a cone")

  top = setup.place(vec3(0.0, 0.0, can.length))
  expect (line.bottom - setup.bottom).length() < rough_reach(can)
  expect (line.bottom + vec3(line.lean_x, line.lean_y, 1.0).scale(top.z) - top).length()
    < rough_reach(can)
}

test "there's no guess without a cone of about the right size, at the right height" {
  scan = blocks(Setup {}.points((_, _) => 0.0))
  expect guess_center_line([], can, 0.0) is none
  expect guess_center_line([Block.of([vec3(1.0, 2.0, 3.0); 9])], can, 0.0) is none
  expect guess_center_line(scan, can, 5000.0) is none
  expect guess_center_line(scan, Cone { ..can, bottom_diameter: 2000.0, top_diameter: 1950.0 }, 0.0)
    is none
}

test "an outline that's only part of a cone of another size is no guess" {
  scan = blocks(Setup {}.points((_, _) => 0.0))
  share = each(0.001, 0.8)
  cone = Cone { ..can, bottom_diameter: 4000.0 * share, top_diameter: 3900.0 * share }
  expect guess_center_line(scan, cone, 0.0) is none
}
