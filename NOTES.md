# Notes

## Rules that must always hold
1. A section never passes while a required patch has too few scanned points. Nor does it pass without
   a warning while one has fewer than 50 points or an empty quarter. So with `--min-points` at 50 or
   more, it never passes with an unscanned rectangle of required wall that's a patch tall and a patch
   wide, wherever it lies, unless a `--skip` area overlaps it.
2. Every point is counted exactly once: as acceptable, out of tolerance or excluded.
3. The SIMD deviations agree with a plain version, to within a millionth of the bottom radius plus
   the point's distance from the middle of the bottom end.
4. A section never passes with a dent, an oval ring or a patch that's beyond its tolerance, and a
   fully scanned section that's within them all does pass. The limits in README.md are the exceptions.
5. Tilt, ovalness and dents aren't mistaken for each other, and noise isn't reported as a dent.
6. Every faulty patch is in exactly one of the places listed for rerolling.
7. A line of the scan that can't be read stops the check. It's never skipped or guessed at.
8. A well-scanned dent or bulge that's from two patches to 45 degrees across, and over `--max-dent` by
   more than a quarter, never passes, wherever it lies. In a fully checked ring, that goes for each of
   up to four that don't overlap, and for one amid waves of up to 3 mm, three or four times around or
   both. Those waves alone pass `--max-dent 4`. The limits in README.md are the exceptions. Among them,
   a dent has to stand out from the noise, one that touches a skipped area need only read 70% of its
   depth, and waves alone can fail in a noisy, thin scan.
9. With `--find`, moving or turning a scan and its mark changes no verdict, except at a limit's very
   edge.
10. A section never passes while a length, size or tilt, with its margin, reaches beyond its limit.
11. A section of the wrong diameter never passes. A scan with no circles within a tenth of the
    drawing's diameter is refused as bad input, though three points that make such a circle by chance
    can be enough for a report.
12. An end that's tilted beyond `--max-tilt` never passes, and a square one is never OVER, apart from
    the scanner's noise. That's at 72 sectors or more, for a fully seen rim that waves up to 3 mm two
    to four times around, or a flat one with a shadow 10 mm deep or more over up to a quarter of it.
13. The same points in the same order give one report and exit code, whatever the counts, names or
    comments, from a file or a pipe. So an export gives the report of its bare points.
14. A section with wall past an end never passes, and gets the row `too long`. Any one of three signs
    is enough.
    - With `--find`, its length is over a ring too long.
    - Without `--find`, a ring's height of well-scanned wall lies past an end, even if it's up to 50 mm
      off the cone (and within `--stray`), or behind a shadow up to 500 mm tall. Wall is well scanned if
      it goes two thirds of the way around, with about 25 points in a patch's area, or half of what the
      checked wall has at its sparser end if that's fewer. Its stretches add up, as far as 500 mm and
      two rings out, and each is taken to go on for the gap between its lines.
    - From 3/4 to 1 3/4 rings past an end, over a quarter as many points are within tolerance as the
      nearest checked ring has. That ring is taken to have at least `--min-points` in each patch. With
      `--find`, only the top end counts, and only if it's found over 3/4 of a ring past the drawing's,
      so a densely scanned floor doesn't make a section too long.
15. With `--find`, an end lies amid its face's points. A flat face that's seen all around or in part
    puts it within half the noise of the true end, for plates of 20 to 60 mm and noise up to 2 mm. A
    face is the points that are over 5 mm and four times the noise off the wall's surface, if they're
    level with where that surface stops. Where none is seen, the end lies past the last points by as
    much as their spacing suggests, which is half a step for a line scanner.
16. A neighbor whose diameters are both 100 mm or more from the drawing's is clutter, if the right
    section has a quarter of the points, or over half with `--find`. To be sure of that, a section
    whose ends are both about 70 mm or more off is passed over if another has an end that isn't, and a
    fifth of the points, or 45% with `--find`. Otherwise it's checked.

## Other rules
The verdict:
- One point out of tolerance fails its patch, unless `--spikes` allows it. A point that's exactly at a
  limit is within it.
- A scan is incomplete if a ring with a required patch has points in less than two thirds of its
  patches, if the section is short at either end by more than about a ring's height, or if the center
  line doesn't settle.
- An incomplete scan is reported as that even if it also shows faults or a figure that's OVER, since a
  missing stretch of wall can make a section read short. They're still listed.
- The center line has settled once it would move by less than 1/200 of the tolerance, or 1/10 if its
  moves have stopped shrinking. It gets 20 rounds.
- A quick look's warning counts the patches that would have made the scan incomplete by default. It's
  printed whatever the verdict is, and doesn't change the exit code.
- The rounding error that the report states grows if a wide `--stray` lets in very distant points.

Patches and dents:
- Rings are of equal height, there are at least two, and the map labels each with its lower edge.
- A patch is skipped if its middle is in a `--skip` area. An area overlaps a quarter if they share more
  than a millionth of a millimeter and of a degree, so one with no width overlaps none.
- A patch's middle height and direction cut it into quarters. A point on such a line is in the upper
  quarter, or the one that's further counterclockwise.
- A patch that's out of tolerance is named for the largest of its causes: local, ovalness, size or
  bend. A local one is a dent or a bulge, even if it's a single point.
- A spot is half a patch across, or a quarter or less in a corner of the checked wall, as where a door
  meets an end. A lone point doesn't move it. Its depth is from the smooth shape at its own height, so
  a taper or an ovalness that changes within a ring is no dent. That shape is the oval that the wall
  has without its dents.
- Dented patches are listed as one place if they touch, or are joined by patches that are over half of
  `--max-dent` deep, or have one skipped patch between them. So are bulging ones.

The scan and the options:
- A point with a coordinate of `nan` or `inf` is counted as excluded, and is one of its station's.
- The separators within a line have to be the same, so that decimal commas are refused.
- Only the first line that isn't empty or a comment may name the columns, so names can't follow a count.
  The first three have to be x, y and z, in that order, in either case, each with or without double
  quotes. They're separated as a point's numbers are.
- A line of just digits is a count only before the first point, or right after a full station, and is 0
  for an empty station. Anywhere else it's refused by its own number, since a damaged point can look
  like a count. A station with too many points, or a last one with too few, is refused by its count's
  number. All stations are checked as one scan.
- A count or a row of names isn't a point, but a message's line number counts it.
- Lines end in LF or CR LF, though the last needs no end. Any other control character within a line,
  apart from a tab, is refused, even in a further column or a comment.
- `--stray` has to be at least twice `--tolerance` and `--max-dent`.
- Diameters and lengths are from 1 mm to 1 km. There are 12 to 3,600 sectors, and at most a million
  patches.

With `--find`:
- The patches are still the drawing's, and heights start where the center line meets the bottom end. The
  report gives both ends of the center line, and the length, sizes and tilts replace the row `Tilt`.
- An end is the plane that fits its whole rim best, by least squares. It isn't moved by clutter that's
  150 mm or more past it, `--skip`, `--end-margin`, or a shadow that's 10 mm deep or more over up to a
  quarter of a flat rim. A band of shadow with wall beyond it is no end.
- At 72 sectors or more, a fully seen rim is measured though it waves up to 3 mm from that plane, two to
  four times around or a mix of those. The waves are no fault, and add no tilt, length or margin. A rim
  whose waves are clearly higher is fitted as a flat one, by the two thirds of its sectors that agree
  best.
- An end's step is the widest gap in height between a sector's points in the 250 mm before its own last
  point, taking the median of the sectors. A tilt's margin goes by the drawing's diameter.
- An end is `not measured` unless two thirds of its sectors stop within a step and half of `--tolerance`
  of one plane and its waves, and most have more than one scanned line in their last 250 mm. A size is
  `not measured` if the nearest ring with a required patch has no oval. Either makes the scan
  incomplete, even if the figure has no limit.
- In a short section, a ring that reaches over 100 mm past the top end has no say in the center line,
  since it may hold a floor. The lowest two always do.
- Without a mark, the wider rim goes with the drawing's wider end, which may be the top.
