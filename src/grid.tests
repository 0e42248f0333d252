test "the rings are equal, and no taller than was asked for" {
  grid = Grid.new(1100.0, 250.0, 12, end_margin: 20.0)
  expect grid.rings == 5 and grid.size() == 60
  expect grid.height_at(0.0) == 20.0 and grid.height_at(5.0).is_near(1080.0, 1e-9)
  expect Grid.new(100.0, 250.0, 12).rings == 2
}

fn patch_in_small_grid(height: F32, direction: F32) -> Size? {
  grid = Grid.new(1040.0, 250.0, 12, end_margin: 20.0) catch _ { panic("the grid is valid") }
  grid.patch_at(height, direction)
}

test patch_in_small_grid {
  20.0, 0.0      => 0
  269.0, 0.09    => 1
  271.0, 0.5     => 18
  1020.0, 1.0    => 47
  19.9, 0.0      => none
  1020.1, 0.0    => none
  F32.nan(), 0.0 => none
}

fn skipped_patches(areas: [Str]) -> List<Int> {
  grid = Grid.new(1000.0, 250.0, 12, skipped: areas.filter_map(text => Area.read(text)))
  List.filled_by(grid.size(), patch => patch).filter(patch => not grid.is_required[patch])
}

test "a patch is skipped if its middle is in an area" {
  expect skipped_patches(["200..600,10..50"]) == [12, 13]
  expect skipped_patches(["0..250,330..30", "800..5000,90..120"]) == [0, 11, 39]
  expect skipped_patches(["0..100,0..360"]) == []
}

fn quarter_in_small_grid(height: F32, direction: F32) -> u32 {
  grid = Grid.new(1044.0, 256.0, 16, end_margin: 10.0) catch _ { panic("the grid is valid") }
  grid.quarter_at(height, direction)
}

test quarter_in_small_grid {
  10.0, 0.0      => 0
  137.9, 0.031   => 0
  137.9, 0.03125 => 1
  138.0, 0.031   => 2
  265.9, 0.062   => 3
  266.0, 0.0625  => 0
  1034.0, 1.0    => 3
}

// Returns each patch and quarter. The patches are 250 mm by 30 degrees.
fn excused_quarters(areas: [Str]) -> List<(Int, Int)> {
  grid = Grid.new(1000.0, 250.0, 12, skipped: areas.filter_map(text => Area.read(text)))
  all = List.filled_by(grid.size() * quarters, i => (i / quarters, i % quarters))
  all.filter(((patch, quarter)) => grid.excuses(patch, quarter))
}

test "a quarter is excused if an area overlaps it, and a shared edge is no overlap" {
  expect excused_quarters(["125..250,30..45"]) == [(1, 2)]
  expect excused_quarters(["125..250.01,29.99..45"]) == [(0, 3), (1, 2), (12, 1), (13, 0)]
  expect excused_quarters(["10..11,20..21", "999..5000,0..1"]) == [(0, 1), (36, 2)]
  expect excused_quarters(["0..125,345..15"]) == [(0, 0), (11, 1)]
  expect excused_quarters(["0..125,345..0"]) == [(11, 1)]
  expect excused_quarters(["0..125,360..15"]) == [(0, 0)]
  expect excused_quarters([each("-50..0,0..360", "1000..1100,0..360", "0..100,7..7")]) == []
}

test "a shared edge that rounding has moved excuses no quarter" {
  half_ring = each(1..20)
  (low, high) = (503 + 1001 * (half_ring - 1), 503 + 1001 * half_ring)  // in tenths
  area = Area { low: F64(low) / 10.0, high: F64(high) / 10.0, from: 7.2, to: 10.8 }
  grid = Grid.new(2102.6, 201.0, 50, end_margin: 50.3, skipped: [area])
  excused = List.filled_by(grid.size() * quarters, i => grid.excuses(i / quarters, i % quarters))
  expect excused.count(is_excused => is_excused) == 1
}

test "an area has to make sense" {
  expect Area.read("0..2.5,340..20") == Area { low: 0.0, high: 2.5, from: 340.0, to: 20.0 }
  expect Area.read(each("", "0..9", "9..0,0..9", "0..9,-5..9", "0..9,0..361", "0..9,a..9")) is none
}

test "a grid has to have something to check, and fit in memory" {
  expect Grid.new(1000.0, 250.0, 12, end_margin: 500.0) fails :no_wall
  expect skipped_patches(["0..1000,0..360"]) fails :all_skipped
  expect Grid.new(1_000_000.0, 1.0, 12) fails :too_fine
}
