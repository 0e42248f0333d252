// Past each end of the drawing, a zone as tall as a ring is watched for more wall. It begins three
// quarters of a ring out, clear of the floor, so a wall that's a ring too long fills a quarter of
// it. A survey counts the points there that are within tolerance, since it passes them anyway.
import ../grid { End, Grid }

pub inline fn is_in_overhang_zone(grid: Grid, end: End, height: F32) -> Bool {
  reaches_overhang_zone(grid, end, height) & (grid.rings_past(end, height) <= 1.75)
}

pub inline fn reaches_overhang_zone(grid: Grid, end: End, height: F32) -> Bool {
  0.75 < grid.rings_past(end, height)
}
