# roundness

Compares a laser scan of a rolled steel tower section with the cone on its drawing, and tells tilt,
ovalness and local dents apart. With `--find`, the section may lie any way, and its ends are measured
too. On four cores it checks a scan of 100 million points in about a second or less, with under 1 GB
of memory.

## Try it

    stet build -o tmp/roundness
    python3 test/make_scan.py 1000000 > tmp/scan.xyz
    tmp/roundness tmp/scan.xyz --bottom 4300 --top 3900 --length 24000 \
      --tolerance 8 --max-ovalness 25 --max-dent 4

That prints the wall unrolled, with a character for each patch. Most of the rings are left out here.

         mm 0 deg             90                180               270                ovalness
      23750|##OOOOOOOO##++..--==IIIIIIII==--..++##OOOOOOOO##++..--==IIIIIIII==--..++|  35.2 !
      22500|+####OOOO###+....-====IIII====-....+###OOOOO####+....-=====III====-....+|  28.5 !
      21000|++########+++....---========---....+++########+++....---========---....+|  21.6
      18000|.++++++++++........----------........++++++++++........----------.......|  11.7
       7750|........................................................................|   0.3
       7500|......................................DDDDD.............................|   0.3
       7250|.....................................DDDDDDD............................|   0.2
       7000|.....................................DDDDDDD............................|   0.2
       6750|.....................................DDDDDDD............................|   0.2
       6500|......................................DDDDD.............................|   0.1
          0|........................................................................|   0.0
    . on the cone    + # outward by over 1/4, 1/2 of the tolerance    - = inward
    D dent   B bulge   O I too far out, in   ? too few points   blank: skipped

    Reroll
      too oval         22000..24000 mm  all around    diameters differ by 35.24 mm
      dent             6500..7750 mm    185..220 deg  worst -10.44 mm, 1,207 points out, 9.31 mm deep
      oval, wide side  22000..24000 mm  10..50 deg    worst +10.28 mm, 1,678 points out
      oval, flat side  22000..24000 mm  280..320 deg  worst -10.17 mm, 1,710 points out
      oval, flat side  22250..24000 mm  100..140 deg  worst -10.14 mm, 1,598 points out
      oval, wide side  22250..24000 mm  190..230 deg  worst +10.10 mm, 1,679 points out

    Points       1,000,000: 972,128 acceptable, 7,872 out of tolerance, 20,000 excluded
    Excluded     20,000 off the wall, 0 beyond the ends, 0 in skipped patches
    Center line  from x 5000.0, y -3000.0 mm, settled after 2 rounds
    Tilt         3.00 mm/m toward 60 deg
    Ovalness     35.24 mm (0.90%) at 23750..24000 mm, widest at 30 deg, OVER the limit of 25 mm
    Deviation    -10.44 to +10.28 mm, with a rounding error of at most 0.029 mm
    Verdict      FAIL

It exits with 0 for a pass, 1 for a fail, 3 for an incomplete scan, 2 for a bad option or scan, and 4
if the report couldn't be written.

## The scan

Each line has x, y and z, separated by blanks, commas or semicolons. Further columns are ignored, and
so are lines that begin with `#` or `//`. Coordinates are in millimeters, or in meters with
`--unit m`. Options are always in millimeters, and the diameters are those of the scanned surface.
A last line with no line end is read, so a file that was cut short within its last z gives a misplaced
point, which can be listed as a dent.

Two kinds of export are read as they come, from a file or a pipe. A count or a row of names isn't a
point, but a message's line number counts it. The same points in the same order give the same report.
- **CSV.** The first line that isn't empty or a comment may name the columns, as in `X,Y,Z,Intensity`
  or `"x";"y";"z"`. The first three names have to be x, y and z, in that order, in either case, each
  with or without double quotes. They're separated as a point's numbers are.
- **PTS.** Each station's points follow a line with their count, which is just digits, and 0 for an
  empty station. All stations are checked as one scan. A count that isn't the number of its station's
  points is refused, since a damaged point can look like a count. So if you crop a PTS, correct its
  counts or take them all out.

Without `--find`, the z axis has to run roughly from the bottom end to the top, with the middle of the
bottom end at z = 0 or at `--base`. The center line is then found wherever it is, at a tilt of up to
about 10 degrees, or less for a very short section. 0 degrees is toward +x, and 90 is toward +y.

A section of the wrong diameter may be refused or get a report, but it never passes.

Up to about 98% of the points may be clutter, such as the hall, or half of them with `--find`. Crop the
scan if there's more, or if it has another section of the same size, since only one of them is checked.
A neighbor whose diameters are both 100 mm or more from the drawing's is clutter too, if the right
section has a quarter of the points, or over half with `--find`. So a section that was rolled that far
off is itself passed over, if one of the drawing's size stands beside it.

A section is `too long`, and its scan incomplete, if a ring's height of well-scanned wall lies past
either end. That wall may be up to 50 mm off the cone, if it's within `--stray`, and behind a shadow
up to 500 mm tall. So the next section in line or a ring-shaped stand can count, and in a scan of few
lines, so can a little less wall. With `--find`, any length that's over a ring too long gets that row.

Without `--find`, a length that's off by less than about a ring's height isn't noticed, either way. Nor
is wall that's missing within `--end-margin`.

Points more than 100 mm from the cone (`--stray`) are excluded. Use `--end-margin 50` to leave out a
flange or the floor, and `--skip 500..2800,340..20` for a door or a support. `--help` lists the rest.

These can make a good section's scan incomplete:
- A densely scanned floor that's 3/4 to 1 3/4 rings below it can make it `too long`, as one 150 mm
  below does with `--tolerance 20 --ring-height 100`. `--end-margin` doesn't help, but `--find` does.
- Points beyond `--stray` still pull on the center line, if they're within a fortieth of the diameter.
  With `--stray 16`, half of a 50 mm plate's other face can put it 20 mm off, and leave it not settled.
- If `--skip` leaves just one ring, the center line can't settle, and no place is listed to scan again.

## A section as it lies

`--find` finds the center line and both ends, however the section lies. `--length` is then that of the
scanned wall, and there's no `--base`. The patches are still the drawing's.

- An end is the plane that fits its whole rim best, by least squares, and heights start where the
  center line meets the bottom one. It isn't moved by clutter that's 150 mm or more past it, `--skip`,
  `--end-margin`, or a shadow that's 10 mm deep or more over up to a quarter of a flat rim. A band of
  shadow with wall beyond it is no end.
- A fully seen rim may wave up to 3 mm from that plane, two to four times around or a mix of those. At
  72 sectors or more, which is the default, it's then measured, and the waves add no tilt and no
  length. They aren't a fault, and don't widen the margins.
- Where the plate's flat end face is seen, the end lies amid the face's points. For plates of 20 to
  60 mm and noise up to 2 mm, a face that's seen all around or in part moves its end by half the noise
  at most. It can move it further toward the truth, if the wall itself is scanned coarsely.
- The taper says which end is the bottom. 0 degrees is the highest side, or toward +x if the line is
  within 45 degrees of vertical. Degrees run counterclockwise, as seen from beyond the top end.
- `--mark X,Y,Z` is a place within 300 mm of a rim, in millimeters whatever `--unit` is. That end is
  then the bottom, and 0 degrees is toward the mark. It's needed if the diameters differ by four times
  `--tolerance` or less. Use one with `--skip` too, or the skipped degrees depend on how it's rolled.

These rows replace `Center line` and `Tilt`:

    Center line  from x 0.0, y 0.0, z 2600.0 to x 6012.0, y 0.0, z 2600.0 mm, settled after 3 rounds
    Length       6012.0 mm (+12.0), give or take 2.6, OVER the limit of 5 mm
    Bottom size  4300.2 mm (+0.2), within 6 mm
    Top size     4198.9 mm (-1.1), within 6 mm
    Bottom tilt  0.21 mm/m, give or take 0.60, longest at 60 deg, within 1 mm/m
    Top tilt     0.80 mm/m, give or take 0.62, longest at 215 deg, TOO CLOSE to the limit of 1 mm/m

| Figure | What it is | Its margin | Its limit, if given |
|-|-|-|-|
| Length | From end to end, along the center line | The two ends' steps | `--max-length-error` |
| Size | The drawing's diameter, plus the error of the nearest checked ring's oval | None | `--max-diameter-error` |
| Tilt | How far an end is from square to the center line | Twice its step over its diameter | `--max-tilt` |

An end's step is the widest gap in height between a sector's points in its last 250 mm of wall, taking
the median of the sectors. So scan the ends densely for narrow margins. A figure is within its limit,
or OVER it, only if its whole margin is. OVER fails the section. TOO CLOSE and `not measured` make the
scan incomplete, and that comes before a fault. An end isn't measured unless two thirds of its sectors
stop within a step and half of `--tolerance` of one plane and its waves, and most have more than one
scanned line in their last 250 mm.

These can mislead `--find`:
- Waves of over 3 mm, waves that a shadow partly hides, and fewer than 72 sectors can put a tilt or the
  length outside its margin, or leave an end not measured. On a dense scan, so can waves that go five
  times or more around.
- A shadow that's under 10 mm deep can't be told from a wave. It may count as one, and then tilts and
  shortens its end. So may a deeper one that slopes gently in or, with coarse sectors, one that covers
  only a sector or two.
- Clutter that's under 150 mm past an end, such as the floor under low blocks, can be taken for that
  end or leave it not measured. So can a floor that's within 100 mm of a lying wall.
- Whatever carries the cone on over about 150 degrees is taken for wall beyond a shadow, such as the
  next section in line or a ring-shaped stand. That's if it's within 12 mm of the wall's surface, or up
  to 30 mm when it's meters away. A collar that's within `--stray` and 100 mm counts if it touches.
  A neighbor in line that comes within about 60 mm of the cone can leave the scan incomplete.
- Wall beyond a shadow is missed if it's further off than that, is seen over less, or has under about
  70 points. The section then reads short, as it does if a shadow hides two thirds of a rim to an even
  depth. One over more than a quarter can tilt the end.
- If over 100,000 points lie by the cone at or past an end, as a dense floor's may, only a sample of
  them is searched for that wall, which then needs more points. So a section whose last strip has 100
  or 150 points can read short, and pass though it's 190 mm too long.
- Clutter within `--stray` of a required patch pulls on the center line, and so on both tilts. On a
  short section, so does a deep, wide dent.
- A face that's beveled, or that follows a flare of over 5 mm, isn't known for one. Its furthest points
  are taken for the end, which can add three times the noise. With 12 sectors and about ten points of
  a flat face in each, an end is very rarely a little over half the noise off.
- An end whose rim is over 50 mm from square may not be measured.
- If a section's taper is so far off that the wrong end is wider, it's checked upside down. A mark
  settles that.
- The margins don't include the scanner's noise. Sizes have none, though on a tapered section they can
  be off by the bottom's step times the taper. On a steep cone their error also reads low, by 5% for
  6,000 to 4,000 mm over 3 m.

## How much has to be scanned

A patch is 250 mm by 5 degrees (`--ring-height`, `--sectors`), and its middle height and direction cut
it into four quarters. It needs 50 points (`--min-points`), with one in each quarter, or the scan is
incomplete. A quarter needs none if a `--skip` area overlaps it, by more than a shared edge.

- A shadow that's a patch tall and a patch wide never passes, unless a `--skip` area overlaps it. One
  that leaves a point in each quarter can. So a band all the way around can pass if it's just under a
  patch tall (250 mm), and so can a stripe from end to end that's just under a patch wide (5 degrees,
  or 188 mm on a 4.3 m section). A dent in it is missed or reads shallower: with a 240 mm band across
  its middle, one that's 500 mm across reads half of its depth.
- Beside a `--skip` area, a shadow can reach almost a patch beyond the area's edge.
- A line scanner may need larger patches, so that its lines are less than half a patch apart.
- Repeated points count toward the minimum, and an allowed spike can fill a quarter.
- A steep pit that's deeper than `--stray` is taken for clutter, so it can pass if it empties no
  quarter.

A `--min-points` under 50 is for a quick look. Quarters then have no say in the verdict, and a row
above it counts the patches that would have made the scan incomplete by default:

    Warning      3 patches with fewer than 50 points or an empty quarter could hide a dent

## What the figures mean

| Figure | What it is | Its limit |
|-|-|-|
| Deviation | A point's distance from the cone, positive outward | `--tolerance` |
| Tilt | Without `--find`, the lean from the z axis of the line through the rings' centers | `--max-tilt`, if given |
| Ovalness | The longest minus the shortest diameter of the oval that fits a ring | `--max-ovalness` |
| Dent or bulge | How far a patch's deepest spot, or its mean if that's further, is from that oval | `--max-dent` |

A smooth dent or bulge reads 80% to 110% of its depth, give or take the scanner's noise, if it's at
least two patches across each way, spans at most 45 degrees, and each patch has 100 evenly spread
points or more. So choose patches at most half as wide as the dents that matter, and scan densely.

In a fully checked ring, that holds for each of up to four that don't overlap, and for one amid waves
that go three or four times around or both, and together reach up to 3 mm. Depth is from the oval that
the wall has without its dents, so waves count toward it. These are the limits:
- Several wide dents are told from ovalness by their form, which has to fade into the wall as a raised
  cosine or a bell curve does. With creased rims, or on a wall that waves too, they can read half of
  their depth or less, or the wall between them can be listed instead. That also goes for one wide
  dent amid faster waves, for a ring with a door, and now and then for wide dents that touch, in a
  scan with 1 mm of noise and only 100 points in a patch.
- Waves that go five times or more around can read a third higher than they are, or twice as high in
  so noisy a scan. So a wall that waves by 3 mm can fail `--max-dent 4`.
- A narrower dent reads shallower. One that's a patch across usually reads about two thirds of its
  depth, but can read under a tenth, and a smaller one is likely to be missed.
- So does a very wide one, which is partly taken for size and ovalness. One of 120 degrees can read
  under 60%, and five to eight around one ring can read half. A groove all the way around, or a flat
  over a third of the way, counts as size and ovalness, and is held to their limits.
- In a quick look, a patch with under 50 points is judged by its mean alone. A dent that's two patches
  across can then read as little as a fifth of its depth.
- So can one that's no deeper than three times the noise, or five times if a door hides part of it,
  since a spot has to stand out from the noise.
- Noise can add about its own size to a real dent or wave in the wall. A spike counts in its patch's
  mean even if `--spikes` allows it, so in a patch with few points a far one can read as a dent.
- A dent that touches a skipped area now and then reads only 70% to 80%. Of 160,000 made-up dents, ten
  did, and the rest read within the range. Of 20,000 that shared a ring, one read 111%.
- With a helix or slanting lines, 60 mm apart or more, a wall that's round at every height can be listed
  for dents and bulges where it has a step of 4 mm or more, a groove or a fast change of taper.
- On sections of 300 mm or less, one review saw six bulges of 1.27 times the limit pass. Another
  couldn't repeat that.

**Beside a skipped door, ovalness can be 4 mm off or more, either way,** if the wall waves. With 40
degrees skipped and waves of 2 mm, a section that's 28 mm oval has passed a limit of 25. Beside a wider
area, the waves can also read twice as deep as they are, or more.

## Speed and memory

These are for 100 million points in a scanner's order, a tenth of them clutter, on four cores with
AVX-512. The 3.9 GB file is in the system's cache. `slow/full_size.sh` makes it and times the check.

| Patches | Time | Memory |
|-|-|-|
| 250 mm by 5 degrees | 0.55 to 0.85 s | 760 MB |
| 50 mm by 1 degree | 0.75 to 1.2 s | 860 MB |

- A scan is read fastest, and takes about 7 bytes a point, if its lines are laid out alike: one
  character between columns, and a fixed one to four decimals for each coordinate. Any other line,
  such as one with `nan` or a station's count, makes the 64 KB around it take 29 bytes a point, and
  two or three times as long. An export of 20 stations is as quick and small as its bare points.
- Points in no order take about twice as long too, and a pipe three times as long as a file.
- Without `--find`, a floor or other points just past the ends get one more pass, which adds about a
  tenth to the time.
- Rings that may be dented get a closer look, which takes up to 1 KB for each of their patches.
- `--find` takes 1.2 to 1.6 times as long, and about 15 bytes more for each point within 350 mm of an
  end. On a 24 m section that's 5 to 10% more memory, or 23% if the scanner stood a meter from an end.

## What's proved and what's tested

The proofs are about counting points and judging figures. The measuring is only tested: the center
line, each point's place and deviation, the ovals, the dents' depths, the ends, and whether the wall
goes on past them. So a section that's measured wrongly can still get the wrong verdict.

Proved:
- Reading a file of over 64 KB either stops the check, or gives one point for each line that isn't
  empty, a comment or a heading. A heading here is any line that's just digits, or begins with x, X or
  a double quote. The file must have the size that the system states, and not change while it's read.
- Every point that was read is counted exactly once, as acceptable, out of tolerance or excluded. A
  required patch counts just the points that are measured to be in it and within `--stray`. Those
  beyond `--tolerance` are out of tolerance.
- A section never passes while a required patch has fewer points than `--min-points`, or more out of
  tolerance than `--spikes` allows, or over half of them out of tolerance.
- A section never passes without a warning while a required patch has under 50 points, or an empty
  quarter that no `--skip` area overlaps. With `--min-points` at 50 or more, the scan is incomplete.
  Below that, there's a warning exactly when there are such patches, and it counts just those.
- A section passes exactly when its scan is found to be complete and every figure, as measured, is
  within its limit.
- With `--find`, a section never passes unless its length, both sizes and both tilts were measured,
  and each is within any limit by its whole margin.
- Nor does it pass if that length is over a ring too long. Without `--find`, a section passes only if
  the search for wall past its ends found none. The search is only tested.
- Once a ring is suspected of a dent or a bulge, each patch with 50 points or more in it, or in the
  rings next to it, is searched for its deepest spot. A section never passes if a spot that's found in
  a required patch is over `--max-dent`. Which rings are suspected, and the search, are only tested.
- A required patch with enough points is faulty exactly when too many of them are out of tolerance, or
  its measured depth is over `--max-dent`. No other patch is faulty.
- Each faulty patch is in exactly one place to reroll, and each required patch with too few points is
  in exactly one place to scan again. No other patch is in either. From a `--min-points` of 50 on, an
  empty quarter counts as too few points. A place's rings and sectors cover all of its patches. That
  they're no wider than needed is only tested, as are the rows `too oval`, `no shape` and `too long`.
- The exit code is 0, 1 or 3 for a pass, a fail or an incomplete scan, 2 if the scan or the mark can't
  be used, and 4 if the report couldn't be written.

Only tested:
- That a line's numbers are read right, that a bad line is refused by its number, and that packing
  keeps a point's coordinates. The proof on reading only counts points.
- That a heading is refused unless it's a station's true count or the first line's column names, and
  that an export gives the report of its bare points, however it's cut into blocks.
- That a pipe or a smaller file loses no line between its batches. Each batch's count is proved.
- The SIMD deviations agree with a plain version in double precision, to within a millionth of the
  bottom radius plus the point's distance from the middle of the bottom end, for floats and for packed
  decimals. The report states a bound for the points that it counts, which is 0.029 mm above, and tests
  hold that to measured errors. A point that close to a limit may be counted on either side of it.
- Which patch and quarter a height and a direction lie in, which patches are skipped, which quarters
  a `--skip` area overlaps, and for which reason a point is excluded.
- That a shadow as large as a patch always empties a quarter, wherever it lies.
- That the section is found among clutter and neighbors, and that a wall that's too long is noticed
  wherever the scanner stood, off the cone or behind a shadow, while a floor or blocks aren't.
- That an end's face moves it by half the noise at most.
- That `--find` finds the section, its ends and its 0 degrees, and that moving or turning a scan and
  its mark changes no verdict.
- That the true length and tilts lie within their margins, with flat or wavy rims, so that an end
  that's tilted beyond `--max-tilt` never passes and a square one is never OVER. That rests on the gaps
  at a rim being like those behind it and around it. So a tilt can miss by a little, very rarely, in a
  scan of random points, one that's much denser on one side, or one whose lines are over half as far
  apart as a shadow is deep.
- That a section of the wrong diameter never passes.
- The fast sums, fitting and search for dents agree with plain versions in the tests.
- The fitting finds the tilt, ovalness and dents that were built into made-up scans. That includes how
  deep a dent reads, alone or amid others or waves, that a ring is suspected if it has one that's two
  patches across, and that noise and lone points aren't taken for dents in a dense scan. No real scan
  has been tried.
- How options become limits, which patches make one place, and the report's text, with its row for
  each place.

The proofs are about runs that end without a panic. Indexes and integer arithmetic that the compiler
can't prove safe are checked at run time, and so is that a packed column's words cover its rows.
