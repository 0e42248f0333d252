// Shares the wall out in tiles, so that each core can fill cells that no other core touches.
//
// The rings are divided into 32 zones, and so are the sectors. A survey notes the zones that each
// group of 64 points reaches, and a core then only measures the groups that reach its tile.
import ./grid { Grid }

// A set of zones, with a bit for each.
pub type Zones = u32

// Divides some rings or sectors into zones by multiplying, since SIMD can't divide integers.
pub type Zoning { scale: u32 }

pub fn Zoning.new(count: Size) -> Zoning { Zoning { scale: u32((1 << 31).ceil_div(count)) } }

// Only an index that's beyond the count could wrap.
pub inline fn Zoning.zone(self, index: u32) -> Zones {
  u32(1) << Int(min((index *% @scale) >> 26, 31))
}

pub data Reach { up: Zones = 0, around: Zones = 0 }

pub fn Reach.of_all(groups: [Reach]) -> Reach {
  var whole = Reach {}
  for group in groups {
    whole = Reach { up: whole.up | group.up, around: whole.around | group.around }
  }

  whole
}

// Some zones, which lie in the rings or the sectors from `first` up to `end`.
pub data Span { zones: Zones, first: Size, end: Size }

pub fn Span.size(self) -> Size { @end - @first }

pub data Tile { rings: Span, sectors: Span }

inline fn Tile.is_reached(self, reach: Reach) -> Bool {
  ((reach.up & @rings.zones) != 0) & ((reach.around & @sectors.zones) != 0)
}

// Neighboring groups of one block, which all reach a tile.
pub data Visit { block: Size, first_group: Size, end_group: Size }

// `reaches` has those of the scan's groups block by block, and `of_blocks` those of whole blocks.
pub fn Tile.visits(self, reaches: [List<Reach>], of_blocks: [Reach]) -> List<Visit> {
  var blocks = List<Size>(), visits = List<Visit>()
  for block, reach in of_blocks {
    if @is_reached(reach) { blocks.push(block) }
  }

  for index, block in blocks {
    if blocks.get(index + 4) is some(later) {
      for group in 0..reaches[later].size by 8 { reaches[later].prefetch(group) }
    }

    var group = 0
    while reaches[block][group..].find_where(reach => @is_reached(reach)) is some(passed) {
      rest = reaches[block][group + passed..]
      count = rest.find_where(reach => not @is_reached(reach)) else rest.size
      visits.push(Visit { block, first_group: group + passed, end_group: group + passed + count })
      group += passed + count
    }
  }

  visits
}

// There's a tile for each span of rings and each span of sectors.
pub data Tiling { up: List<Span>, around: List<Span> }

// If one span of rings has enough tiles for all cores, taking one at a time saves memory.
pub fn Tiling.spans_at_once(self) -> Size {
  if @around.size >= 8 { 1 } else { 32 }
}

// The cells of this many patches take a megabyte, which stays in a core's cache.
const patches_in_a_tile = 1400

// Tiles should be small, but a group is measured again for each tile that it reaches. So the wall
// is mostly cut along the scanner's sweeps, or just in four if the points are in no order.
pub fn Tiling.new(is_wanted: [Bool], reaches: [List<Reach>], grid: Grid) -> Tiling {
  (up, around) = (wanted_zones(is_wanted), wanted_zones(List.filled(grid.sectors, true)))
  across = min(grid.size().ceil_div(32 * patches_in_a_tile), 4)
  cuts = [(32, across), (across, 32), (32, 1), (1, 32), (8, 1), (1, 8), (4, 1)]
  tilings =
    cuts.map(((high, wide)) => Tiling { up: joined(up, high), around: joined(around, wide) })

  sample = reaches.chunks(reaches.size / 200 + 1).map(blocks => blocks[0]).flatten()
  costs = tilings.map(tiling => tiling.cost(sample))
  fewest = costs.min() else panic("there are cuts")
  tilings[costs.find_where(cost => cost <= fewest + fewest / 3) else panic("the fewest will do")]
}

// Returns a span for each zone that has something wanted.
fn wanted_zones(is_wanted: [Bool]) -> List<Span> {
  wanted = List.filled_by(is_wanted.size, index => u32(index)).filter(index => is_wanted[index])
  zoning = Zoning.new(is_wanted.size)
  wanted.chunks_by(index => zoning.zone(index)).map(run => {
    Span { zones: zoning.zone(run[0]), first: run[0], end: run[run.size - 1] + 1 }
  })
}

fn joined(spans: [Span], most: Size) -> List<Span> {
  count = min(most, spans.size)
  List.filled_by(count, index => {
    run = spans[spans.size * index / count..spans.size * (index + 1) / count]
    var whole = run[0]
    for span in run {
      (whole.zones, whole.end) = (whole.zones | span.zones, span.end)
    }

    whole
  })
}

// How many groups would be measured.
fn Tiling.cost(self, groups: [Reach]) -> Int {
  @up.sum(rings => @around.sum(sectors => {
    groups.count(reach => Tile { rings, sectors }.is_reached(reach))
  }))
}
