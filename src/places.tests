import ./verdict { Cause, Fault, Side }

fn fault(cause: Cause, side: Side) -> Finding {
  :faulty(Fault { cause, side, deviation: 9.0, depth: none })
}

table Mark | letter: u8 | finding: Finding {
  sound    | '.'        | :sound
  skipped  | ' '        | :skipped
  thin     | '?'        | :thin
  dent     | 'D'        | fault(:local, :inward)
  bulge    | 'B'        | fault(:local, :outward)
  oval     | 'O'        | fault(:oval, :outward)
}

// The first row is the bottom ring. Each result has an Extent's fields, in order.
fn extents(rows: [Str]) -> List<(Int, Int, Int, Int)> {
  grid = Grid.new(F64(rows.size), 1.0, 12)
  findings = rows.join("").bytes
    .filter_map(letter => Mark.all.first_where(mark => mark.letter == letter)?.finding)
  find_places(findings, grid).map(place => {
    extent = place.extent(grid)
    (extent.first_ring, extent.rings, extent.first_sector, extent.sectors)
  })
}

test "a place may cross 0 degrees, or go all the way around" {
  expect extents(["D..........D", "..........D."]) == [(0, 2, 10, 3)]
  expect extents(["............", "????????????"]) == [(1, 1, 0, 12)]
}

test "different faults are different places, and the top doesn't touch the bottom" {
  expect extents(["..DBOO .....", "............", "..D........."])
    == [(0, 1, 2, 1), (0, 1, 3, 1), (0, 1, 4, 2), (2, 1, 2, 1)]
}

test "every thin or faulty patch is in exactly one place, and within its extent" (
  marks: [Mark; 48],
) {
  grid = Grid.new(4.0, 1.0, 12)
  places = find_places(marks.map(mark => mark.finding), grid)
  listed = places.flat_map(place => place.patches)
  for patch, mark in marks {
    expect listed.count(other => other == patch) == if mark is :sound | :skipped { 0 } else { 1 }
  }

  for place in places {
    extent = place.extent(grid)
    for patch in place.patches {
      expect marks[patch] == marks[place.patches[0]]
      expect 0 <= patch / 12 - extent.first_ring < extent.rings
      expect (patch - extent.first_sector).floor_mod(12) < extent.sectors
    }
  }
}
