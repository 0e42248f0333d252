// Gathers neighboring patches with the same finding into places that someone can walk up to.
import ./grid { Grid }
import ./verdict { Fault, Finding, Side }

// Patches that touch at an edge or a corner, even across 0 degrees. Those of a dent or a bulge may
// also be joined by its flanks, or one that's barely over the limit would be listed in pieces.
pub type Place { pub readonly patches: List<Size> } where patches.size > 0
  claim every patch in @patches { @patches[0] <= patch }

// A run of rings, and a run of sectors that may pass the last sector and go on from the first.
pub data Extent { first_ring: Int, rings: Int, first_sector: Int, sectors: Int }

// How often a patch is in the places.
pub spec fn times_listed(places: [Place], patch: Int) -> Int {
  places.sum(place => place.patches.count(other => other == patch))
}

// Whether the patches all have the same sort of finding as the first.
pub spec fn are_alike(patches: [Size], findings: [Finding]) -> Bool {
  every patch in patches {
    patch < findings.size
      and patches[0] < findings.size
      and is_alike(findings[patch], findings[patches[0]])
  }
}

// The places come in order from the bottom.
pub fn find_places(findings: [Finding], flanks: [Side?], grid: Grid) -> List<Place> {
  require findings.size == grid.size(), flanks.size == grid.size()

  // Each patch that's thin or faulty is in exactly one place, and no other patch is in any.
  claim every patch, finding in findings {
    times_listed(result, patch) == Int(finding is :thin | :faulty(_))
  }

  claim every place in result { are_alike(place.patches, findings) }

  var places = List<Place>(), is_placed = List.filled(findings.size, false)
  var is_crossed = List.filled(findings.size, false)
  for start, finding in findings {
    invariant are_placed_before(start, is_placed, findings)
    invariant every patch in 0..findings.size {
      times_listed(places, patch) == Int(is_placed[patch])
    }

    if finding is :sound | :skipped or is_placed[start] { continue }
    side = dented_side(finding)

    // The queue has the patches whose neighbors haven't been looked at.
    var patches: List<Size> = [start], queue: List<Size> = [start]
    is_placed[start] = true
    while queue.pop() is some(patch) {
      invariant are_placed_before(start + 1, is_placed, findings)
      invariant is_growing(patches, start, places, is_placed, findings)

      for neighbor in neighbors(patch, grid) {
        invariant are_placed_before(start + 1, is_placed, findings)
        invariant is_growing(patches, start, places, is_placed, findings)

        if not is_placed[neighbor] and is_alike(findings[neighbor], finding) {
          is_placed[neighbor] = true
          patches.push(neighbor)
          queue.push(neighbor)
        } else if not is_crossed[neighbor] and side is not none and flanks[neighbor] == side {
          is_crossed[neighbor] = true
          queue.push(neighbor)
        } else if side is not none
            and findings[neighbor] is :skipped
            and findings[patch] is not :skipped {
          queue.push(neighbor)  // A dent can go on behind a skipped seam that's one patch wide.
        }
      }
    }

    places.push(Place { patches })
  }

  places
}

// Whether only thin and faulty patches are placed, and all of those before `end` are.
spec fn are_placed_before(end: Int, is_placed: [Bool], findings: [Finding]) -> Bool {
  is_placed.size == findings.size and every patch, finding in findings {
    if finding is :thin | :faulty(_) {
      is_placed[patch] or patch >= end
    } else {
      not is_placed[patch]
    }
  }
}

// Whether `patches` can become the place that begins at `start`, after the others.
spec fn is_growing(
  patches: [Size],
  start: Int,
  others: [Place],
  is_placed: [Bool],
  findings: [Finding],
) -> Bool {
  patches.size > 0
    and patches[0] == start
    and (every patch in patches { start <= patch })
    and are_alike(patches, findings)
    and every patch in 0..is_placed.size {
      times_listed(others, patch) + patches.count(other => other == patch) == Int(is_placed[patch])
    }
}

fn is_alike(a: Finding, b: Finding) -> Bool {
  match (a, b) {
    (:thin, :thin) => true
    (:faulty(one), :faulty(other)) => one.cause == other.cause and one.side == other.side
    else => false
  }
}

// Returns none for anything but a dent or a bulge.
fn dented_side(finding: Finding) -> Side? {
  if finding is :faulty(Fault { cause: :local, side, .. }) { side } else { none }
}

// The result includes the patch itself.
fn neighbors(patch: Size, grid: Grid) -> List<Size> {
  (ring, sector) = (patch / grid.sectors, patch % grid.sectors)
  var found = List<Size>()
  for near_ring in max(ring - 1, 0)..min(ring + 2, grid.rings) {
    for step in -1..=1 {
      found.push(near_ring * grid.sectors + (sector + step).floor_mod(grid.sectors))
    }
  }

  found
}

// How far counterclockwise one sector is from another.
spec fn sectors_after(first: Int, sector: Int, grid: Grid) -> Int {
  if sector >= first { sector - first } else { sector + grid.sectors - first }
}

pub fn Place.extent(self, grid: Grid) -> Extent {
  // The extent takes in all of the place's patches.
  claim every patch in @patches {
    0 <= patch / grid.sectors - result.first_ring < result.rings
      and sectors_after(result.first_sector, patch % grid.sectors, grid) < result.sectors
  }

  first_ring = @patches[0] / grid.sectors
  last_patch = @patches.max() else panic("a place has patches")
  sectors = Set.of(@patches.map(patch => patch % grid.sectors)).keys().sorted()
  prove every patch in @patches { sectors.has(patch % grid.sectors) }
  prove every sector in sectors { 0 <= sector < grid.sectors }

  // The run begins after the widest gap between the sectors.
  gaps = List.filled_by(sectors.size, i => {
    (sectors[i] - sectors[(i - 1).floor_mod(sectors.size)] - 1).floor_mod(grid.sectors)
  })

  start = gaps.find_max_by(gap => gap) else panic("a place has patches")
  spec last = sectors[if start == 0 { sectors.size - 1 } else { start - 1 }]
  prove gaps[start] == (sectors[start] - last - 1).floor_mod(grid.sectors)
  prove gaps[start] == sectors[start] - last - 1 + if start == 0 { grid.sectors } else { 0 }
  prove every sector in sectors {
    sectors_after(sectors[start], sector, grid) < grid.sectors - gaps[start]
  }

  Extent {
    first_ring,
    rings: last_patch / grid.sectors + 1 - first_ring,
    first_sector: sectors[start],
    sectors: grid.sectors - gaps[start],
  }
}
