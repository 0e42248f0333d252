// Gathers neighboring patches with the same finding into places that someone can walk up to.
import ./grid { Grid }
import ./verdict { Finding }

// Patches that touch at an edge or a corner, even across 0 degrees.
pub type Place { pub readonly patches: List<Size> } where patches.size > 0

// A run of rings, and a run of sectors that may pass the last sector and go on from the first.
pub data Extent { first_ring: Int, rings: Int, first_sector: Int, sectors: Int }

// Each patch that's thin or faulty is in exactly one place. They come in order from the bottom.
pub fn find_places(findings: [Finding], grid: Grid) -> List<Place> {
  require findings.size == grid.size()

  var places = List<Place>(), is_placed = List.filled(findings.size, false)
  for start, finding in findings {
    if finding is :sound | :skipped or is_placed[start] { continue }

    // The list is also the queue of patches whose neighbors haven't been looked at.
    var patches: List<Size> = [start], next = 0
    is_placed[start] = true
    while next < patches.size {
      for neighbor in neighbors(patches[next], grid) {
        if is_placed[neighbor] or not is_alike(findings[neighbor], finding) { continue }
        is_placed[neighbor] = true
        patches.push(neighbor)
      }

      next += 1
    }

    places.push(Place { patches })
  }

  places
}

fn is_alike(a: Finding, b: Finding) -> Bool {
  match (a, b) {
    (:thin, :thin) => true
    (:faulty(one), :faulty(other)) => one.cause == other.cause and one.side == other.side
    else => false
  }
}

// The result includes the patch itself.
fn neighbors(patch: Size, grid: Grid) -> List<Size> {
  (ring, sector) = (patch / grid.sectors, patch % grid.sectors)
  var found = List<Size>()
  for near_ring in max(ring - 1, 0)..min(ring + 2, grid.rings) {
    for step in -1..=1 {
      found.push(near_ring * grid.sectors + (sector + step).floor_mod(grid.sectors))
    }
  }

  found
}

pub fn Place.extent(self, grid: Grid) -> Extent {
  rings = Set.of(@patches.map(patch => patch / grid.sectors))
  sectors = Set.of(@patches.map(patch => patch % grid.sectors))

  // The patches touch, so their sectors make one run. It has no start if it goes all the way
  // around.
  start =
    sectors.keys().first_where(sector => not sectors.has((sector - 1).floor_mod(grid.sectors)))
  Extent {
    first_ring: @patches[0] / grid.sectors,
    rings: rings.size,
    first_sector: start else 0,
    sectors: sectors.size,
  }
}
