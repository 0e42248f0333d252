// Divides the unrolled wall into patches: rings from the bottom up, and sectors around each ring.
import ./cone { Dimension }
import ./rows { at_most }

// Each part of a survey tallies every patch, so this keeps the tallies within about 400 MB.
const max_patches = 1_000_000

// With fewer sectors, a ring's ovalness can't be told from a dent.
pub type Sectors = Int where 12 <= it <= 3600, "must be from 12 to 3,600"

// A part of the wall, such as a door. It runs counterclockwise from `from` to `to` degrees, and may
// cross 0.
pub data Area { low: F64, high: F64, from: F64, to: F64 }

Area is Shown {
  fn text(self) -> Text { "{@low}..{@high},{@from}..{@to}" }
}

pub Area is FromText {
  misfit = "must be rising heights and then degrees, as in 500..2800,340..20"

  fn read(text: Str) -> Area? {
    (heights, degrees) = text.cut(',')
    (low, high) = try read_range(heights)
    (from, to) = try read_range(try degrees)
    if not (low < high and 0.0 <= from <= 360.0 and 0.0 <= to <= 360.0) { return none }
    Area { low, high, from, to }
  }
}

fn read_range(text: Str) -> (F64, F64)? {
  (start, end) = text.cut_text("..")
  (try start.to_float(), try (try end).to_float())
}

fn Area.has(self, height: F64, degrees: F64) -> Bool {
  is_around = if @from <= @to {
    @from <= degrees <= @to
  } else {
    degrees >= @from or degrees <= @to
  }

  is_around and @low <= height <= @high
}

// Edges that are this close, in millimeters or degrees, are one edge that was rounded in two ways.
const same_edge = 1e-6

// Whether the area has more than an edge in common with one that doesn't cross 0 degrees.
fn Area.overlaps(self, other: Area) -> Bool {
  is_around = if @from <= @to {
    ranges_overlap(@from, @to, other.from, other.to)
  } else {
    ranges_overlap(@from, 360.0, other.from, other.to)
      or ranges_overlap(0.0, @to, other.from, other.to)
  }

  is_around and ranges_overlap(@low, @high, other.low, other.high)
}

fn ranges_overlap(start: F64, end: F64, other_start: F64, other_end: F64) -> Bool {
  min(end, other_end) - max(start, other_start) > same_edge
}

// A patch's middle height and middle direction cut it into quarters. The lower two come first, and
// each pair runs counterclockwise.
pub const quarters = 4

// Patches are numbered ring by ring, from the bottom.
pub type Grid {
  pub readonly rings: Int where 2 <= it <= max_patches,
  pub readonly sectors: Sectors,
  // A patch that isn't required is skipped, and its points are excluded.
  pub readonly is_required: List<Bool>,
  skipped: List<Area>,
  low: F64,
  rings_per_millimeter: F64,
  // These are rounded inward, to compare heights with.
  first_height: F32,
  last_height: F32,
  length: F64,
} where is_required.size == rings * sectors

pub table GridProblem | message: LogLine {
  no_wall             | "--end-margin leaves none of the wall to check"
  too_fine            | "--ring-height and --sectors make more than 1,000,000 patches"
  all_skipped         | "--skip leaves none of the wall to check"
}

// The rings are of equal height, and none is taller than `ring_height`. There are at least two,
// since it takes two to show a tilt. A patch is skipped if its middle is in one of the areas.
pub fn Grid.new(
  length: Dimension,
  ring_height: Dimension,
  sectors: Sectors,
  end_margin: F64 = 0.0,
  skipped: [Area] = [],
) -> Grid fails GridProblem {
  span = length - 2.0 * end_margin
  if not (span >= 1.0) { fail :no_wall }
  rings = max((span / ring_height).ceil(), 2.0).to_int(2, max_patches / sectors) else fail :too_fine

  is_required = List.filled_by(rings * sectors, patch => {
    height = end_margin + (F64(patch / sectors) + 0.5) * span / F64(rings)
    degrees = (F64(patch % sectors) + 0.5) * 360.0 / F64(sectors)
    not skipped.any(area => area.has(height, degrees))
  })

  if not is_required.has(true) { fail :all_skipped }
  Grid {
    rings,
    sectors,
    is_required,
    skipped,
    low: end_margin,
    rings_per_millimeter: F64(rings) / span,
    first_height: -at_most(-end_margin),
    last_height: at_most(length - end_margin),
    length,
  }
}

pub fn Grid.size(self) -> Size { @is_required.size }

pub fn Grid.ring_height(self) -> F64 { 1.0 / @rings_per_millimeter }

// The height that's this many rings above the bottom of the first.
pub fn Grid.height_at(self, rings: F64) -> F64 { @low + rings / @rings_per_millimeter }

pub inline fn Grid.rings_below(self, height: F32) -> F64 {
  (F64(height) - @low) * @rings_per_millimeter
}

pub fn Grid.degrees_at(self, sectors: F64) -> F64 { sectors * 360.0 / F64(@sectors) }

pub type End = bottom | top

pub fn Grid.checked_ring_nearest(self, end: End) -> Size {
  nearest = match end {
    :bottom => @is_required.find_where(is_required => is_required)
    :top => @is_required.find_last_where(is_required => is_required)
  }

  (nearest else panic("a grid has a required patch")) / @sectors
}

// How far a height is past an end of the drawing, in rings.
pub inline fn Grid.rings_past(self, end: End, height: F32) -> F64 {
  past = if end is :bottom { -F64(height) } else { F64(height) - @length }
  past * @rings_per_millimeter
}

pub inline fn Grid.has_height(self, height: F32) -> Bool {
  (@first_height <= height) & (height <= @last_height)
}

// The very top belongs to the last ring. Only a clamp to constants can be vectorized.
pub inline fn Grid.ring_at(self, height: F32) -> u32 {
  min(u32(@rings_below(height).to_int_clamped(0, max_patches)), u32(@rings - 1))
}

// The direction is in turns, and a whole turn belongs to the last sector.
pub inline fn Grid.sector_at(self, direction: F32) -> u32 {
  min(u32((direction * F32(@sectors)).to_int_clamped(0, max_patches)), u32(@sectors - 1))
}

// Returns none beyond the first or the last ring.
pub inline fn Grid.patch_at(self, height: F32, direction: F32) -> Size? {
  claim if result is some(patch) { patch < @size() }

  if not @has_height(height) { return none }
  Int(@ring_at(height)) * @sectors + @sector_at(direction)
}

// Which quarter of its patch a place is in. The middle lines belong to the later quarters.
pub inline fn Grid.quarter_at(self, height: F32, direction: F32) -> u32 {
  is_upper = @rings_below(height) - F64(@ring_at(height)) >= 0.5
  is_further = direction * F32(@sectors) - F32(@sector_at(direction)) >= 0.5
  (if is_upper { 2 } else { 0 }) + (if is_further { 1 } else { 0 })
}

// Whether a skipped area overlaps a quarter of a patch, which then needs no points.
pub fn Grid.excuses(self, patch: Size, quarter: Size) -> Bool {
  ring = F64(patch / @sectors) + 0.5 * F64(quarter / 2)
  sector = F64(patch % @sectors) + 0.5 * F64(quarter % 2)
  own = Area {
    low: @height_at(ring),
    high: @height_at(ring + 0.5),
    from: @degrees_at(sector),
    to: @degrees_at(sector + 0.5),
  }

  @skipped.any(area => area.overlaps(own))
}
