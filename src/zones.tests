fn is_covered_once(spans: [Span], index: Size, count: Size) -> Bool {
  spans.filter(span => span.first <= index < span.end) is [only]
    and (only.zones & Zoning.new(count).zone(u32(index))) != 0
}

const all_zones = u32.max_value()

table Order | reach: Reach                               | tiles: (Int, Int) {
  around    | Reach { up: 1, around: all_zones }         | (32, 1)
  up        | Reach { up: all_zones, around: 1 }         | (1, 32)
  shuffled  | Reach { up: all_zones, around: all_zones } | (4, 1)
}

test "each wanted patch is in just one tile, which has its zones" (picks: List<u32>, order: Order) {
  (length, sectors) = each((2.0, 12), (31.0, 33), (481.0, 72))
  grid = Grid.new(length, 1.0, sectors)
  var is_wanted = List.filled(grid.rings, false)
  for pick in picks { is_wanted[pick % grid.rings] = true }

  tiling = Tiling.new(is_wanted, [[order.reach]], grid)
  for pick in picks {
    expect is_covered_once(tiling.up, pick % grid.rings, grid.rings)
  }

  for sector in 0..sectors { expect is_covered_once(tiling.around, sector, sectors) }
}

test "the zones span the tallest grid" {
  expect Zoning.new(83_333).zone(0) == 1 and Zoning.new(83_333).zone(83_332) == 1 << 31
}

test "the wall is cut along the sweeps" (order: Order) {
  tiling = Tiling.new([true; 96], [[order.reach]], Grid.new(96.0, 1.0, 72))
  expect (tiling.up.size, tiling.around.size) == order.tiles
}
