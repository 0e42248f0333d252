# Notes

## Open questions about the spec
- **What is tilt measured against?** The spec doesn't say. Here the scan's z axis is the direction
  that the section should stand in, and the middle of its bottom end is at z = `--base`. So a scan
  has to be aligned to the bottom flange first, or its tilt is only that of the scanner. Tilt fails a
  section only if `--max-tilt` is given.
- **Should the length be held to a tolerance?** Here it isn't. A section that's short or long by more
  than about a ring's height is reported as incomplete, and a smaller error isn't noticed.
- **Which patches are required?** Here all are, unless the inspector skips an area such as a door.

## Rules that must always hold
1. A section never passes while a required patch has too few scanned points.
2. Every point is counted exactly once: as acceptable, out of tolerance or excluded.
3. The SIMD deviations agree with a plain version, to within a millionth of the bottom radius plus
   the point's distance from the middle of the bottom end.
4. A section never passes with a dent, an oval ring or a patch that's beyond its tolerance, and a
   fully scanned section that's within them all does pass.
5. Tilt, ovalness and dents aren't mistaken for each other.
6. Every faulty patch is in exactly one of the places listed for rerolling.
7. A line of the scan that can't be read stops the check. It's never skipped or guessed at.
