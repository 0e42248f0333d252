# roundness

A wind turbine's tower is stacked from rolled steel sections, which have to meet neatly. This command
compares a laser scan of one section with the cone on its drawing. It tells tilt, ovalness and local
dents apart, lists the places to reroll, and says whether the section passes. It has only been tried on
made-up scans, so read its [limits](#limits) before you rely on a verdict.

## Try it

From the top of this project, build the command, make up a scan of a faulty section, and check it:

    stet build -o tmp/roundness
    python3 test/make_scan.py 1000000 > tmp/scan.xyz
    tmp/roundness tmp/scan.xyz --bottom 4300 --top 3900 --length 24000 \
      --tolerance 8 --max-ovalness 25 --max-dent 4

That prints the wall unrolled, with a character for each *patch* of 250 mm by 5 degrees. Each row of
patches is a *ring*, and most of the rings are left out here.

         mm 0 deg             90                180               270                ovalness
      23750|##OOOOOOOO##++..--==IIIIIIII==--..++##OOOOOOOO##++..--==IIIIIIII==--..++|  35.2 !
      22500|+####OOOO###+....-====IIII====-....+###OOOOO####+....-=====III====-....+|  28.5 !
      21000|++########+++....---========---....+++########+++....---========---....+|  21.6
      18000|.++++++++++........----------........++++++++++........----------.......|  11.7
       7750|........................................................................|   0.3
       7500|......................................DDDDD.............................|   0.3
       7250|.....................................DDDDDDD............................|   0.2
       7000|.....................................DDDDDDD............................|   0.2
       6750|.....................................DDDDDDD............................|   0.2
       6500|......................................DDDDD.............................|   0.1
          0|........................................................................|   0.0
    . on the cone    + # outward by over 1/4, 1/2 of the tolerance    - = inward
    D dent   B bulge   O I too far out, in   ? too few points   blank: skipped

    Reroll
      too oval         22000..24000 mm  all around    diameters differ by 35.24 mm
      dent             6500..7750 mm    185..220 deg  worst -10.44 mm, 1,207 points out, 9.31 mm deep
      oval, wide side  22000..24000 mm  10..50 deg    worst +10.28 mm, 1,678 points out
      oval, flat side  22000..24000 mm  280..320 deg  worst -10.17 mm, 1,710 points out
      oval, flat side  22250..24000 mm  100..140 deg  worst -10.14 mm, 1,598 points out
      oval, wide side  22250..24000 mm  190..230 deg  worst +10.10 mm, 1,679 points out

    Points       1,000,000: 972,128 acceptable, 7,872 out of tolerance, 20,000 excluded
    Excluded     20,000 off the wall, 0 beyond the ends, 0 in skipped patches
    Center line  from x 5000.0, y -3000.0 mm, settled after 2 rounds
    Tilt         3.00 mm/m toward 60 deg
    Ovalness     35.24 mm (0.90%) at 23750..24000 mm, widest at 30 deg, OVER the limit of 25 mm
    Deviation    -10.44 to +10.28 mm, with a rounding error of at most 0.029 mm
    Verdict      FAIL

It exits with 0 for a pass, 1 for a fail, 3 for an incomplete scan, 2 for a bad option or scan, and 4
if the report couldn't be written.

## Checking a section

Options are in millimeters, and the diameters are those of the scanned surface. `--help` lists them all,
and NOTES.md has the finer rules.

| Figure | What it is | Its limit |
|-|-|-|
| Deviation | A point's distance from the cone, positive outward | `--tolerance` |
| Tilt | Without `--find`, the lean from the z axis of the line through the rings' centers | `--max-tilt`, if given |
| Ovalness | The longest minus the shortest diameter of the oval that fits a ring | `--max-ovalness` |
| Dent or bulge | How far a patch's deepest spot, or its mean if that's further, is from that oval | `--max-dent` |

**The scan** is a file, or `-` for a pipe. Each line has x, y and z, separated by blanks, commas or
semicolons, in millimeters or, with `--unit m`, in meters. Further columns are ignored, and so are lines
that begin with `#` or `//`. A CSV may begin with column names, as in `X,Y,Z,Intensity`. In a PTS, each
station's points follow their count, which has to be right. So if you crop one, correct its counts or
take them all out.

**The section has to stand** roughly along the z axis, with the middle of its bottom end at z = 0 or at
`--base`. It may lean by about 10 degrees, or less if it's very short. 0 degrees is toward +x, and 90 is
toward +y. If its wall goes on for about a ring past an end, it's `too long` and the scan is incomplete.

**Clutter,** such as the hall, may be up to about 98% of the points, or half with `--find`. Crop the scan
if there's more. Points over 100 mm from the cone (`--stray`) are excluded. Use `--end-margin 50` to leave
out a flange or the floor, and `--skip 500..2800,340..20` for a door or a support. Every patch that
isn't skipped is *required*.

**A required patch needs 50 points** (`--min-points`), with one in each of its quarters, or the scan is
incomplete. A quarter needs none if a `--skip` area overlaps it. A line scanner may need larger patches
(`--ring-height`, `--sectors`), so that its lines are less than half a patch apart. A minimum under 50 is
for a quick look, which ignores quarters and warns of the patches that could hide a dent.

**A smooth dent or bulge reads 80% to 110% of its depth,** give or take the scanner's noise, if it's at
least two patches across each way, spans at most 45 degrees, and each patch has 100 evenly spread points
or more. So choose patches at most half as wide as the dents that matter, and scan densely. In a fully
checked ring, that holds for each of up to four that don't overlap, and for one amid waves of up to 3 mm
that go three or four times around or both. Waves count toward a dent's depth.

## A section as it lies

With `--find`, the section may lie any way, and its ends are measured too. `--length` is then that of the
scanned wall, and there's no `--base`. The taper says which end is the bottom, and 0 degrees is the
highest side, or toward +x if the section is within 45 degrees of vertical. Degrees run counterclockwise,
as seen from beyond the top end.

To choose those yourself, give `--mark X,Y,Z`, a place in millimeters within 300 mm of the bottom rim at
0 degrees. It's needed if the diameters differ by four times `--tolerance` or less. Use one with `--skip`
too, or the skipped degrees depend on how the section is rolled.

| Figure | What it is | Its margin | Its limit, if given |
|-|-|-|-|
| Length | From end to end, along the center line | The two ends' steps | `--max-length-error` |
| Size | The drawing's diameter, plus the error of the nearest checked ring's oval | None | `--max-diameter-error` |
| Tilt | How far an end is from square to the center line | Twice its step over its diameter | `--max-tilt` |

An end's *step* is the gap between the scan's points there, so scan the ends densely for narrow margins.
A figure is within its limit, or OVER it, only if its whole margin is. OVER fails the section, while TOO
CLOSE and `not measured` make the scan incomplete.

## Limits

### What can pass a bad section

Some of these can fail a good one too.

- **Beside a skipped door, ovalness can be 4 mm off or more, either way,** if the wall waves. With 40
  degrees skipped and waves of 2 mm, a section that's 28 mm oval can pass a limit of 25.
- Several wide dents can read half of their depth or less, or the wall between them can be listed
  instead, unless they fade into the wall as a raised cosine or a bell curve does. That happens with
  creased rims, on a wall that waves too, and in a ring with a door. It also happens to one wide dent
  amid faster waves, and now and then to wide dents that touch, with 1 mm of noise and 100 points a patch.
- A dent that's one patch across usually reads about two thirds of its depth, but can read under a
  tenth, and a smaller one is likely to be missed. A steep pit that's deeper than `--stray` is taken for
  clutter, so it can pass if it empties no quarter.
- A very wide dent is partly taken for size and ovalness. One of 120 degrees can read under 60%, and five
  to eight around one ring can read half. A groove all the way around, or a flat over a third of the way,
  is held only to the limits on size and ovalness.
- A dent that's two patches across can read as little as a fifth of its depth in a quick look, where a
  patch with under 50 points is judged by its mean alone. So can one that's no deeper than three times
  the noise, or five times if a door hides part of it.
- A dent that touches a skipped area now and then reads only 70% to 80%. On a section of 300 mm or less,
  a bulge of 1.27 times the limit may pass, though that isn't confirmed.
- A shadow that leaves a point in each quarter can pass, such as a band just under a patch tall or a
  stripe just under a patch wide (188 mm on a 4.3 m section). A dent in it is missed or reads shallower:
  one of 500 mm reads half of its depth behind a 240 mm band. Beside a `--skip` area, a shadow can reach
  almost a patch beyond its edge. Repeated points count toward the minimum, and an allowed spike can fill
  a quarter.
- Only one section is checked, so crop out any other of the drawing's size. A section that was rolled
  about 70 mm or more off at both ends is passed over if such a one stands beside it.
- Without `--find`, a length that's off by less than about a ring's height isn't noticed, either way. Nor
  is wall that's missing within `--end-margin`.
- A point that's within the report's rounding error of a limit may be counted on either side of it.

These can mislead `--find`, either way:
- Wall beyond a shadow is missed if it's over 12 mm off the wall's surface (up to 30 mm when it's meters
  away), goes less than about 150 degrees around, or has under about 70 points. It needs more if over
  100,000 points, such as a dense floor's, lie by the cone at or past that end. The section then reads
  short, so one whose last strip has 100 or 150 points can pass though it's 190 mm too long.
- A section also reads short if a shadow hides two thirds of a rim to an even depth, and a shadow over
  more than a quarter can tilt the end. One that's under 10 mm deep may count as a wave, which tilts and
  shortens its end. So may a deeper one that slopes gently in, or covers only a coarse sector or two.
- A rim's waves can put a tilt or the length outside its margin, or leave an end not measured, if they're
  over 3 mm, a shadow partly hides them, or there are fewer than 72 sectors. On a dense scan, so can
  waves that go five times or more around.
- The margins don't include the scanner's noise, and assume that the gaps at a rim are like those near
  it. So a tilt can very rarely miss by a little, in a scan of random points, one that's much denser on
  one side, or one whose lines are over half as far apart as a shadow is deep.
- Sizes have no margin, though on a tapered section they can be off by the bottom's step times the taper.
  On a steep cone their error also reads low, by 5% for 6,000 to 4,000 mm over 3 m.
- An end's face that's beveled, or follows a flare of over 5 mm, isn't known for one, which can add three
  times the noise to the length. With 12 sectors and about ten points of a flat face in each, an end is
  very rarely a little over half the noise off.
- Clutter that's under 150 mm past an end, such as the floor under low blocks, can be taken for that end
  or leave it not measured. So can a floor that's within 100 mm of a lying wall. The next section in line
  or a ring-shaped stand is taken for wall beyond a shadow if it carries the cone on, and a collar that's
  within `--stray` and 100 mm is wall if it touches.
- Clutter within `--stray` of a required patch pulls on the center line, and so on both tilts. On a short
  section, so does a deep, wide dent.
- If the taper is so far off that the wrong end is wider, the section is checked upside down unless it
  has a mark.

### What can fail a good section

- **Waves of 3 mm alone can fail `--max-dent 4` in a noisy, thin scan.** With 1 mm of noise and random
  points, about 85% of such scans fail at 100 points a patch, and none has at 400. Noise can add about its
  own size to any real dent or wave, and even without it, a dent can rarely read a little over 110%.
- Waves that go five times or more around can read a third higher than they are, or twice as high in so
  noisy a scan. Beside a skipped area of over 40 degrees, waves can read twice as deep or more.
- With a helix or slanting lines, 60 mm apart or more, a wall that's round at every height can be listed
  for dents and bulges where it has a step of 4 mm or more, a groove or a fast change of taper.
- A spike counts in its patch's mean even if `--spikes` allows it, so among few points a far one can read
  as a dent. So can the misplaced last point of a file that was cut short within its last z.

### What can leave a good section's scan incomplete

- The next section in line or a ring-shaped stand can make it `too long`, and in a scan of few lines, so
  can a little under a ring of wall.
- So can a densely scanned floor that's 3/4 to 1 3/4 rings below it, as one 150 mm below does with
  `--tolerance 20 --ring-height 100`. `--end-margin` doesn't help, but `--find` does.
- Points beyond `--stray` still pull on the center line, if they're within a fortieth of the diameter.
  With `--stray 16`, half of a 50 mm plate's other face can put it 20 mm off, and leave it not settled.
- If `--skip` leaves just one ring, the center line can't settle, and no place is listed to scan again.
- With `--find`, an end that's over 50 mm from square may not be measured, and a neighbor in line that
  comes within about 60 mm of the cone can leave the scan incomplete.

## Speed and memory

On four cores with AVX-512, a cached 3.9 GB file of 100 million points in a scanner's order takes 0.55
to 0.85 s and 760 MB. With patches of 50 mm by 1 degree, it takes 0.75 to 1.2 s and 860 MB.
`slow/full_size.sh` makes that file and times the check.

A point takes about 7 bytes if the lines are laid out alike, with one character between columns and a
fixed one to four decimals. Any other line, such as one with `nan` or a count, makes the 64 KB around it
take 29 bytes a point and two or three times as long. Points in no order take about twice as long, a pipe
three times, and a floor just past an end a tenth more. A ring that may be dented takes up to 1 KB a
patch. `--find` takes 1.2 to 1.6 times as long, and 15 bytes more for each point within 350 mm of an end.

## What's proved and what's tested

The proofs are about counting points and judging figures. The measuring is only tested: the center
line, each point's place and deviation, the ovals, the dents' depths, the ends, and whether the wall
goes on past them. So a section that's measured wrongly can still get the wrong verdict.

These are proved:
- Reading a file of over 64 KB either stops the check, or gives one point for each line that isn't
  empty, a comment or a heading. A heading here is any line that's just digits, or begins with x, X or
  a double quote. The file must have the size that the system states, and not change while it's read.
- Every point that was read is counted exactly once, as acceptable, out of tolerance or excluded. A
  required patch counts just the points that are measured to be in it and within `--stray`. Those
  beyond `--tolerance` are out of tolerance.
- A section never passes while a required patch has fewer points than `--min-points`, or more out of
  tolerance than `--spikes` allows, or over half of them out of tolerance.
- A section never passes without a warning while a required patch has under 50 points, or an empty
  quarter that no `--skip` area overlaps. With `--min-points` at 50 or more, the scan is incomplete.
  Below that, there's a warning exactly when there are such patches, and it counts just those.
- A section passes exactly when its scan is found to be complete and every figure, as measured, is
  within its limit.
- With `--find`, a section never passes unless its length, both sizes and both tilts were measured,
  and each is within any limit by its whole margin.
- With `--find`, a section never passes if its measured length is over a ring too long. Without it, a
  section passes only if the search for wall past its ends found none. The search is only tested.
- Once a ring is suspected of a dent or a bulge, each patch with 50 points or more in it, or in the
  rings next to it, is searched for its deepest spot. A section never passes if a spot that's found in
  a required patch is over `--max-dent`. Which rings are suspected, and the search, are only tested.
- A required patch with enough points is faulty exactly when too many of them are out of tolerance, or
  its measured depth is over `--max-dent`. No other patch is faulty.
- Each faulty patch is in exactly one place to reroll, and each required patch with too few points is
  in exactly one place to scan again. No other patch is in either. From a `--min-points` of 50 on, an
  empty quarter counts as too few points. A place's rings and sectors cover all of its patches. That
  they're no wider than needed is only tested, as are the rows `too oval`, `no shape` and `too long`.
- The exit code is 0, 1 or 3 for a pass, a fail or an incomplete scan, 2 if the scan or the mark can't
  be used, and 4 if the report couldn't be written.

These are only tested, on made-up scans:
- A line's numbers are read right and packed without loss, and a bad line is refused by its number. So
  is a heading, unless it's a station's true count or the first line's column names.
- A pipe or a smaller file loses no line between its batches, though each batch's count is proved. An
  export gives the report of its bare points, however it's cut into blocks.
- The SIMD deviations agree with a plain version in double precision, to within a millionth of the
  bottom radius plus the point's distance from the middle of the bottom end, for floats and for packed
  decimals. The report states a bound for the points that it counts, which is 0.029 mm above. The fast
  sums, fitting and search for dents agree with plain versions too.
- Each point gets the right patch and quarter, or the right reason for being excluded. `--skip` covers
  the right patches and quarters, and a shadow as large as a patch always empties a quarter.
- The section is found among clutter and neighbors, and one of the wrong diameter never passes. Wall
  past an end is noticed, even off the cone or behind a shadow, while a floor or blocks aren't.
- `--find` finds the section, its ends and its 0 degrees, and moving or turning a scan and its mark
  changes no verdict. A flat face puts its end within half the noise of the true one.
- The true length and tilts lie within their margins, with flat or wavy rims. So an end that's tilted
  beyond `--max-tilt` never passes, and a square one is never OVER.
- The fitting finds the tilt, ovalness and dents that were built into a scan. A dent reads as deep as it
  should, alone or amid others or waves, and its ring is suspected if it's two patches across. Noise
  and lone points aren't taken for dents in a dense scan.
- The options become the right limits, the right patches make one place, and the report's text is right.

The proofs are about runs that end without a panic. Indexes and integer arithmetic that the compiler
can't prove safe are checked at run time, and so is that a packed column's words cover its rows.
