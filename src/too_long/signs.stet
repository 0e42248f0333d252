// Decides whether a section is too long, which means that wall goes on unchecked past an end.
//
// There are three signs of that. Each catches wall that the others miss, so any one is enough.
import ../centering { Centered }
import ../cone { Cone }
import ../ends { Ends }
import ../gauge { Gauge }
import ../grid { End, Grid }
import ../points { Block }
import ../spots { enough_points }
import ../survey { Bands, Survey }
import ./overhang_zones { reaches_overhang_zone }
import ./wall_search { has_wall_past_an_end }

pub data Signs {
  // An overhang zone has many points on the cone. Only this notices wall that's seen over less than
  // two thirds of the way around, or a little under a ring of it. It misses wall that's out of
  // tolerance or in shadow there, and without --find a dense floor can set it off.
  has_overhang: Bool = false,

  // Without --find, a search found a ring's height of wall, most of the way around. It may be off
  // the cone or behind a shadow, and a floor is too flat to count.
  has_wall_past: Bool = false,

  // With --find, the length is over a ring too long. That takes the search's place, and needs only
  // a strip of wall at the far end.
  is_measured_long: Bool = false,
}

pub fn Signs.has_any(self) -> Bool { @has_overhang or @has_wall_past or @is_measured_long }

pub spec fn Signs.are_absent(self) -> Bool { self == Signs {} }

// Only a section that had to be found has `ends`.
pub fn look_for_signs(
  scan: [Block],
  cone: Cone,
  centered: Centered,
  ends: Ends?,
  grid: Grid,
  bands: Bands,
  min_points: Int,
) -> Signs {
  claim result.has_overhang == (not are_zones_clear(centered.survey, ends, grid, min_points))
  claim result.is_measured_long
    == (ends is some(Ends { length: some(length), .. }) and length.error > grid.ring_height())
  claim match ends {
    none => any goes_past_an_end(seen, _, at, _, _, _) returned goes_past {
      identical(seen, scan) and identical(at, centered) and result.has_wall_past == goes_past
    }
    some(_) => not result.has_wall_past
  }

  Signs {
    has_overhang: has_overhang(centered.survey, ends, grid, min_points),
    has_wall_past: ends is none and goes_past_an_end(scan, cone, centered, grid, bands, min_points),
    is_measured_long: is_over_a_ring_too_long(ends, grid),
  }
}

// Whether an end's overhang zone has as many points as a wall that's a ring too long would put
// there.
pub fn has_overhang(survey: Survey, ends: Ends?, grid: Grid, min_points: Int) -> Bool {
  End.all.any(end => {
    may_overhang(ends, grid, end)
      and 4 * survey.overhang(end) / grid.sectors > points_per_patch(survey, grid, min_points, end)
  })
}

// Whatever lies past an end that was found is clutter, however densely it's scanned.
fn may_overhang(measured: Ends?, grid: Grid, end: End) -> Bool {
  ends = measured else return true
  end is :top and reaches_overhang_zone(grid, :top, F32(ends.top_height))
}

// Wall past an end has to be well scanned, or at a quick look, as well as the checked wall is.
pub fn goes_past_an_end(
  scan: [Block],
  cone: Cone,
  centered: Centered,
  grid: Grid,
  bands: Bands,
  min_points: Int,
) -> Bool {
  var points = enough_points
  for end in End.all {
    points = min(points, points_per_patch(centered.survey, grid, min_points, end))
  }

  // This saves most scans another pass.
  if 2 * centered.survey.beyond_ends < points * grid.sectors { return false }
  has_wall_past_an_end(scan, cone, Gauge.new(cone, centered.line), grid, bands.stray, points)
}

fn is_over_a_ring_too_long(measured: Ends?, grid: Grid) -> Bool {
  measured is some(ends) and ends.length is some(length) and length.error > grid.ring_height()
}

// How many points a patch of wall gets at one end, going by the nearest required patches. The
// end by the scanner can get a hundred times as many as the other. An end that's hardly scanned is
// taken to get the minimum, so that a little clutter doesn't pass for wall there.
fn points_per_patch(survey: Survey, grid: Grid, min_points: Int, end: End) -> Int {
  ring = grid.checked_ring_nearest(end)
  points = survey.patches.chunk(ring, grid.sectors).sum(tally => tally.points())
  patches = grid.is_required.chunk(ring, grid.sectors).count(is_required => is_required)
  max(points / patches, min_points)
}

spec fn are_zones_clear(survey: Survey, measured: Ends?, grid: Grid, min_points: Int) -> Bool {
  is_clear_below =
    4 * survey.bottom_overhang / grid.sectors <= points_per_patch(survey, grid, min_points, :bottom)
  is_clear_above =
    4 * survey.top_overhang / grid.sectors <= points_per_patch(survey, grid, min_points, :top)
  if measured is some(ends) {
    is_clear_above or not reaches_overhang_zone(grid, :top, F32(ends.top_height))
  } else {
    is_clear_below and is_clear_above
  }
}
