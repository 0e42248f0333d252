// Gathers neighboring patches with the same finding into places that someone can walk up to.
import ./grid { Grid }
import ./verdict { Fault, Finding, Side }

// Patches that touch at an edge or a corner, even across 0 degrees. Those of a dent or a bulge may
// also be joined by its flanks, or one that's barely over the limit would be listed in pieces.
pub type Place { pub readonly patches: List<Size> } where patches.size > 0

// A run of rings, and a run of sectors that may pass the last sector and go on from the first.
pub data Extent { first_ring: Int, rings: Int, first_sector: Int, sectors: Int }

// Each patch that's thin or faulty is in exactly one place. They come in order from the bottom.
pub fn find_places(findings: [Finding], flanks: [Side?], grid: Grid) -> List<Place> {
  require findings.size == grid.size(), flanks.size == grid.size()

  var places = List<Place>(), is_placed = List.filled(findings.size, false)
  var is_crossed = List.filled(findings.size, false)
  for start, finding in findings {
    if finding is :sound | :skipped or is_placed[start] { continue }
    side = dented_side(finding)

    // The queue has the patches whose neighbors haven't been looked at.
    var patches: List<Size> = [start], queue: List<Size> = [start]
    is_placed[start] = true
    while queue.pop() is some(patch) {
      for neighbor in neighbors(patch, grid) {
        if not is_placed[neighbor] and is_alike(findings[neighbor], finding) {
          is_placed[neighbor] = true
          patches.push(neighbor)
          queue.push(neighbor)
        } else if not is_crossed[neighbor] and side is not none and flanks[neighbor] == side {
          is_crossed[neighbor] = true
          queue.push(neighbor)
        } else if side is not none
            and findings[neighbor] is :skipped
            and findings[patch] is not :skipped {
          queue.push(neighbor)  // A dent can go on behind a skipped seam that's one patch wide.
        }
      }
    }

    places.push(Place { patches })
  }

  places
}

fn is_alike(a: Finding, b: Finding) -> Bool {
  match (a, b) {
    (:thin, :thin) => true
    (:faulty(one), :faulty(other)) => one.cause == other.cause and one.side == other.side
    else => false
  }
}

// Returns none for anything but a dent or a bulge.
fn dented_side(finding: Finding) -> Side? {
  if finding is :faulty(Fault { cause: :local, side, .. }) { side } else { none }
}

// The result includes the patch itself.
fn neighbors(patch: Size, grid: Grid) -> List<Size> {
  (ring, sector) = (patch / grid.sectors, patch % grid.sectors)
  var found = List<Size>()
  for near_ring in max(ring - 1, 0)..min(ring + 2, grid.rings) {
    for step in -1..=1 {
      found.push(near_ring * grid.sectors + (sector + step).floor_mod(grid.sectors))
    }
  }

  found
}

pub fn Place.extent(self, grid: Grid) -> Extent {
  first_ring = @patches[0] / grid.sectors
  last_patch = @patches.max() else panic("a place has patches")
  sectors = Set.of(@patches.map(patch => patch % grid.sectors)).keys().sorted()

  // The run begins after the widest gap between the sectors.
  gaps = List.filled_by(sectors.size, i => {
    (sectors[i] - sectors[(i - 1).floor_mod(sectors.size)] - 1).floor_mod(grid.sectors)
  })

  start = gaps.find_max_by(gap => gap) else panic("a place has patches")
  Extent {
    first_ring,
    rings: last_patch / grid.sectors + 1 - first_ring,
    first_sector: sectors[start],
    sectors: grid.sectors - gaps[start],
  }
}
