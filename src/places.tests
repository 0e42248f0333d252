import ./verdict { Cause, Fault }

fn fault(cause: Cause, side: Side) -> Finding {
  :faulty(Fault { cause, side, deviation: 9.0, depth: none })
}

table Mark | letter: u8 | finding: Finding        | flank: Side? {
  sound    | '.'        | :sound                  | none
  low      | '-'        | :sound                  | some(:inward)
  high     | '+'        | :sound                  | some(:outward)
  skipped  | ' '        | :skipped                | none
  thin     | '?'        | :thin                   | none
  dent     | 'D'        | fault(:local, :inward)  | some(:inward)
  bulge    | 'B'        | fault(:local, :outward) | some(:outward)
  oval     | 'O'        | fault(:oval, :outward)  | some(:outward)
}

fn places_of(marks: [Mark], grid: Grid) -> List<Place> {
  find_places(marks.map(mark => mark.finding), marks.map(mark => mark.flank), grid)
}

// The first row is the bottom ring. Each result has an Extent's fields, in order.
fn extents(rows: [Str]) -> List<(Int, Int, Int, Int)> {
  grid = Grid.new(F64(rows.size), 1.0, 12)
  marks =
    rows.join("").bytes.filter_map(letter => Mark.all.first_where(mark => mark.letter == letter))
  places_of(marks, grid).map(place => {
    extent = place.extent(grid)
    (extent.first_ring, extent.rings, extent.first_sector, extent.sectors)
  })
}

test "a place may cross 0 degrees, or go all the way around" {
  expect extents(["D..........D", "..........D."]) == [(0, 2, 10, 3)]
  expect extents(["............", "????????????"]) == [(1, 1, 0, 12)]
}

test "different faults are different places, and the top doesn't touch the bottom" {
  expect extents(["..DBOO .....", "............", "..D........."])
    == [(0, 1, 2, 1), (0, 1, 3, 1), (0, 1, 4, 2), (2, 1, 2, 1)]
}

test "flanks join the parts of a dent or a bulge, and add nothing else to it" {
  expect extents(["-D-........-", "..........-.", ".........D-."]) == [(0, 3, 9, 5)]
  expect extents(["..B+B.......", "............"]) == [(0, 1, 2, 3)]
  expect extents([each("..D+D.......", "..D-.-D.....", "..O+O......."), "............"]).size == 2
}

test "a dent goes on behind one skipped patch, but not behind a door" {
  expect extents(["..D D..D  D.", "............"]) == [(0, 1, 2, 3), (0, 1, 7, 1), (0, 1, 10, 1)]
}

test "every thin or faulty patch is in exactly one place, and within its extent" (
  marks: [Mark; 48],
) {
  grid = Grid.new(4.0, 1.0, 12)
  places = places_of(marks, grid)
  listed = places.flat_map(place => place.patches)
  for patch, mark in marks {
    expect listed.count(other => other == patch)
      == if mark.finding is :sound | :skipped { 0 } else { 1 }
  }

  for place in places {
    extent = place.extent(grid)
    for patch in place.patches {
      expect marks[patch] == marks[place.patches[0]]
      expect 0 <= patch / 12 - extent.first_ring < extent.rings
      expect (patch - extent.first_sector).floor_mod(12) < extent.sectors
    }
  }
}
