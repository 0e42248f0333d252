# Notes

## Open questions about the spec
- **Should a wrong diameter always be refused?** Noise or clutter can put three points on a circle of
  the drawing's size, and the report then says to scan again. With 0.5 mm of noise, that happens to
  about half of the scans whose drawing is 15% off, and now and then if it's doubled. A stricter test
  could also refuse a scan of just part of the right section, which gets a report today.
- **Which rule wins when a dent is hardly deeper than the noise?** Rules 5 and 8 then pull apart. Here
  a spot has to stand out from the noise to count. With 1 mm of noise, a few dents in a hundred that
  are 2 mm deep and two patches across are judged by their patches' means alone, and can pass.
- **Is a dent that touches a skipped area "well-scanned" in rule 8?** If so, the rule isn't always met.
  Part of such a dent may be hidden, and the oval beside it is less certain. Ten of 160,000 made-up
  dents, all of that kind, read 70% to 80% of their depth, so one that's up to about 40% over
  `--max-dent` can pass.
- **Is a groove all the way around, or a flat over a third of the way, a dent?** Here they count as
  size and ovalness, so at 7 mm deep both pass `--max-dent 4 --tolerance 8`. To catch them, the wall
  would also have to be held to a straightedge along its length.
- **Do a patch's points have to be spread over it?** Here they're only counted. Four points that are
  each written ten times are enough. So is the rim of a patch whose other nine tenths are 150 mm in,
  since those are taken for clutter. Asking for a spread would fail some line scanners' scans.
- **Should a spike that's allowed be left out of its patch's mean?** Here it isn't, so one that's 90 mm
  out among 17 points is a 5 mm bulge, even with `--spikes 1`. Leaving such points out would also make
  a small, real dent read shallower.
- **Should a last line with no line end be refused?** Here it's read, since some programs write one. If
  the file was cut short within that line's z, the point is misplaced, and can be listed as a dent.
- **What if a scan has two sections of the same size?** Here the one with more points is usually
  checked, and the other is excluded. Only the report's center line says which. The scan could be
  refused, or an option could say where to look.

## Rules that must always hold
1. A section never passes while a required patch has too few scanned points.
2. Every point is counted exactly once: as acceptable, out of tolerance or excluded.
3. The SIMD deviations agree with a plain version, to within a millionth of the bottom radius plus
   the point's distance from the middle of the bottom end.
4. A section never passes with a dent, an oval ring or a patch that's beyond its tolerance, and a
   fully scanned section that's within them all does pass.
5. Tilt, ovalness and dents aren't mistaken for each other, and noise isn't reported as a dent.
6. Every faulty patch is in exactly one of the places listed for rerolling.
7. A line of the scan that can't be read stops the check. It's never skipped or guessed at.
8. A well-scanned dent or bulge that's two patches across, and over `--max-dent` by more than a
   quarter, never passes, wherever it lies.
9. A section never passes without a warning while a required patch has fewer than 50 points or an
   empty quarter.
10. With `--min-points` at 50 or more, a section never passes with an unscanned rectangle of required
    wall that's a patch tall and a patch wide, wherever it lies, unless a `--skip` area overlaps it.

## Other rules
- Length has no tolerance of its own. A section that's short or long at either end by more than about
  a ring's height is incomplete, and a smaller error isn't noticed. Nor is wall that's missing within
  `--end-margin`.
- Every patch is required unless it's skipped.
- A scan is incomplete if a required patch has too few points, a ring with a required patch has points
  in less than two thirds of its patches, the center line doesn't settle, or the wall carries on past
  an end. It does if the cone from 3/4 to 1 3/4 rings past that end has over a quarter as many points
  as the nearest ring that's checked.
- An incomplete scan is reported as that even if it also shows faults. They're still listed.
- The center line has settled once it would move by less than 1/200 of the tolerance, or 1/10 if its
  moves have stopped shrinking. It gets 20 rounds.
- A scan with no circles within a tenth of the drawing's diameter is refused as bad input. Three
  points that make such a circle by chance can be enough for a report.
- One point out of tolerance fails its patch, unless `--spikes` allows it. A point that's exactly at a
  limit is within it.
- A patch that's out of tolerance is named for the largest of its causes: local, ovalness, size or
  bend. A local one is a dent or a bulge, even if it's a single point.
- A spot is half a patch across. Its depth is from the smooth shape at its own height, so a taper or an
  ovalness that changes within a ring is no dent.
- A spot in a corner of the checked wall, as where a door meets an end, is only a quarter of a patch
  across or less.
- A lone point doesn't move a spot, but it counts in its patch's mean, even if `--spikes` allows it.
- Dented patches are listed as one place if they touch, or are joined by patches that are over half of
  `--max-dent` deep, or have one skipped patch between them. So are bulging ones.
- A patch is skipped if its middle is in a `--skip` area.
- The rounding error that the report states grows if a wide `--stray` lets in very distant points.
- Rings are of equal height, there are at least two, and the map labels each with its lower edge.
- A point with a coordinate of `nan` or `inf` is counted as excluded.
- The separators within a line have to be the same, so that decimal commas are refused.
- Lines end in LF or CR LF. Any other control character within a line, apart from a tab, is refused,
  even in a further column or a comment.
- `--stray` has to be at least twice `--tolerance` and `--max-dent`.
- Diameters and lengths are from 1 mm to 1 km. There are 12 to 3,600 sectors, and at most a million
  patches.
