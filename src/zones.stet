// Shares the wall out in tiles, so that each core can fill cells that no other core touches.
//
// The rings are divided into 32 zones, and so are the sectors. A survey notes the zones that each
// group of 64 points reaches, and a core then only measures the groups that reach its tile.
import ./grid { Grid }

// A set of zones, with a bit for each.
pub type Zones = u32

// The zone of one of `count` rings or sectors. This multiplies, since SIMD can't divide, and only
// an index beyond the count could wrap.
pub inline fn zone_of(index: u32, count: Size) -> Zones {
  scaled = index *% u32((1 << 31).ceil_div(count))
  u32(1) << Int(min(scaled >> 26, 31))
}

pub data Reach { up: Zones = 0, around: Zones = 0 }

// Some zones, which lie in the rings or the sectors from `first` up to `end`.
pub data Span { zones: Zones, first: Size, end: Size }

pub fn Span.size(self) -> Size { @end - @first }

pub data Tile { rings: Span, sectors: Span }

pub inline fn Tile.is_reached(self, reach: Reach) -> Bool {
  ((reach.up & @rings.zones) != 0) & ((reach.around & @sectors.zones) != 0)
}

// There's a tile for each span of rings and each span of sectors.
pub data Tiling { up: List<Span>, around: List<Span> }

// Small tiles stay in a cache, but a group is measured again for each tile that it reaches. So the
// wall is cut along the scanner's sweeps, or just in four if the points are in no order.
const cuts = [(32, 1), (1, 32), (16, 1), (1, 16), (8, 1), (1, 8), (4, 1)]

// `reaches` has those of the scan's groups, block by block.
pub fn Tiling.new(is_wanted: [Bool], reaches: [List<Reach>], grid: Grid) -> Tiling {
  (up, around) = (wanted_zones(is_wanted), wanted_zones(List.filled(grid.sectors, true)))
  tilings =
    cuts.map(((high, wide)) => Tiling { up: joined(up, high), around: joined(around, wide) })

  sample = reaches.chunks(reaches.size / 200 + 1).map(blocks => blocks[0]).flatten()
  visits = tilings.map(tiling => tiling.visits(sample))
  fewest = visits.min() else panic("there are cuts")
  tilings[visits.find_where(count => count <= fewest + fewest / 5) else panic("the fewest will do")]
}

// Returns a span for each zone that has something wanted.
fn wanted_zones(is_wanted: [Bool]) -> List<Span> {
  wanted = List.filled_by(is_wanted.size, index => u32(index)).filter(index => is_wanted[index])
  wanted.chunks_by(index => zone_of(index, is_wanted.size)).map(run => {
    Span { zones: zone_of(run[0], is_wanted.size), first: run[0], end: run[run.size - 1] + 1 }
  })
}

fn joined(spans: [Span], most: Size) -> List<Span> {
  count = min(most, spans.size)
  List.filled_by(count, index => {
    run = spans[spans.size * index / count..spans.size * (index + 1) / count]
    var whole = run[0]
    for span in run {
      (whole.zones, whole.end) = (whole.zones | span.zones, span.end)
    }

    whole
  })
}

fn Tiling.visits(self, groups: [Reach]) -> Int {
  @up.sum(rings => @around.sum(sectors => {
    groups.count(reach => Tile { rings, sectors }.is_reached(reach))
  }))
}
