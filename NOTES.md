# Notes

## Open questions about the spec
- **What is tilt measured against?** The spec doesn't say. Here the scan's z axis is the direction
  that the section should stand in, and the middle of its bottom end is at z = `--base`. So a scan
  has to be aligned to the bottom flange first, or its tilt is only that of the scanner. Tilt fails a
  section only if `--max-tilt` is given.
- **Should the length be held to a tolerance?** Here it isn't. A section that's short or long by more
  than about a ring's height is reported as incomplete, and a smaller error isn't noticed.
- **Which patches are required?** Here all are, unless the inspector skips an area such as a door.

## Rules that must always hold
1. A section never passes while a required patch has too few scanned points.
2. Every point is counted exactly once: as acceptable, out of tolerance or excluded.
3. The SIMD deviations agree with a plain version, to within a millionth of the bottom radius plus
   the point's distance from the middle of the bottom end.
4. A section never passes with a dent, an oval ring or a patch that's beyond its tolerance, and a
   fully scanned section that's within them all does pass.
5. Tilt, ovalness and dents aren't mistaken for each other.
6. Every faulty patch is in exactly one of the places listed for rerolling.
7. A line of the scan that can't be read stops the check. It's never skipped or guessed at.

## Other rules
- A scan is incomplete if a required patch has too few points, a ring with a required patch has points
  in less than two thirds of its patches, the center line doesn't settle, or more than a ring's worth
  of points carry on along the cone past its ends.
- An incomplete scan is reported as that even if it also shows faults. They're still listed.
- The center line has settled once it would move by less than 1/200 of the tolerance, or 1/10 if its
  moves have stopped shrinking. It gets 20 rounds.
- A scan with no circles within a tenth of the drawing's diameter is refused as bad input.
- One point out of tolerance fails its patch, unless `--spikes` allows it. A point that's exactly at a
  limit is within it.
- A patch that's out of tolerance is named for the largest of its causes: local, ovalness, size or
  bend. A local one is a dent or a bulge, even if it's a single point.
- A patch is skipped whole if its middle is in a `--skip` area.
- Rings are of equal height, there are at least two, and the map labels each with its lower edge.
- A point with a coordinate of `nan` or `inf` is counted as excluded.
- The separators within a line have to be the same, so that decimal commas are refused.
- `--stray` has to be at least twice `--tolerance` and `--max-dent`.
- Diameters and lengths are from 1 mm to 1 km. There are 12 to 3,600 sectors, and at most a million
  patches.
