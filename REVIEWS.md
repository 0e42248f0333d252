# Reviews

Bugs 1 and 2 of each review have since been fixed, and so have the gaps on end faces. README.md gives
the rest as limits.

## 2027-01-08, second review, at 001af01
The code is the same as in the review below, so its four bugs are still open.

### Bugs, worst first
Each scan is made by scan2.py, which follows, has no noise, and is checked like this:

    python3 scan2.py WORDS | tmp/main - --bottom 4300 --top 4200 --length 3000 \
      --tolerance 8 --max-ovalness 25 --max-dent 4

1. **One dent that's 5.5 mm deep passes a 4 mm limit, if the wall is slightly wavy.**
   - Input: `dent lobes`. The dent is smooth, and 500 mm by 45 degrees. The wall waves by 1.5 mm, three
     times around, and the wave is 0 at the dent's middle. Each patch has 400 points.
   - Right: FAIL, by rule 8 in NOTES.md. README.md has such a dent read 80% or more, and doesn't say
     that waves can make one read shallow. With just `dent`, it reads 5.41 mm and fails.
   - It did: PASS, exit 0, with no warning, and the same with `--find`. `--max-dent 3` shows that it
     reads 3.93 mm. Of 200 random dents and bulges, 5.3 mm deep and 30 to 45 degrees wide, 42 passed
     on waves of 1.5 mm. With 40 degrees skipped, 5 passed on waves of only 0.6 mm. It's like the first
     review's bug 1, but takes one dent where that took four.
2. **A neighboring section of another size is checked in place of the right one.**
   - Input: `next`. A perfect section has one that's 100 mm narrower standing 6 m away, with twice the
     points. That's the next one up the tower. Or `longer` with `--find`, where the neighbor is 300 mm
     narrower and 2 m longer, and has 48% of the points.
   - Right: PASS, by rule 4. README.md allows 98% of clutter, or half with `--find`, and only asks to
     crop out a section of the same size.
   - It did: for `next`, FAIL, exit 1, with `too narrow  0..3000 mm  all around  worst -50.00 mm`. For
     `longer`, INCOMPLETE, exit 3, with `Length 5000.0 mm (+2000.0)`. Both exclude every point of the
     right section. In random scans, the first happened in 20 of 20 with twice the points and never
     with 1.5 times, and the second in 20 of 20 at 48% and never at 44%.
3. **A wall that's round at every height is listed for dents, if it's scanned in a helix.**
   - Input: `lines helix ramp`, whose radius goes from 6 mm under the drawing's to 6 mm over within one
     ring. Or `lines helix step`, with a 6 mm step all around, as at a seam. The turns are 75 mm apart,
     well within the half of a patch that README.md asks of a line scanner.
   - Right: PASS, by rule 4, and since NOTES.md says that a taper that changes within a ring is no dent.
     Both walls pass in level lines (without `helix`), and in a dense scan (without `lines`).
   - It did: FAIL, exit 1. `ramp` has two dents and two bulges, of up to 6.15 mm, and `step` has a dent
     of 4.37 mm. Lines that slant across the section do it too. With either sort of line, 60 to 120 mm
     apart, 34 of 250 random steps of 3 to 7 mm didn't pass, and nor did 21 of 250 grooves all around.
     In a helix, a step always passed if it was under 4 mm, or the turns were up to 50 mm apart.
4. **Points that are beyond `--stray` pull the center line off a perfect section.**
   - Input: `inside`, with `--stray 16`. The outer face is fully scanned. The scan also has the inner
     face of the 50 mm plate over half of the way around, which is 49% of the points.
   - Right: PASS, with the inner face excluded, since it's three times `--stray` from the cone. README.md
     only says that clutter within `--stray` pulls on the line. A scan with all of the inner face passes.
   - It did: INCOMPLETE, exit 3, with or without `--find`. The center line is 20 mm off and `NOT SETTLED
     after 2 rounds`, and it lists four places to reroll and three to scan again.

### Gaps that could hurt, for the owner to decide
- README.md says that the oval is less certain beside a wide skipped area, but only warns of false
  dents. A door's 40 degrees is wide enough, and the ovalness itself can be off by over 4 mm either way.
  `oval waves` is 28 mm oval, with waves of 2 mm or less. With `--tolerance 12` it reads 27.70 and
  fails, but with `--skip 0..3000,340..20` too it reads 24.59 and passes. 6 of 500 such walls passed.
- Sizes have no margin, but on a steep cone their error reads low. One of 6,000 to 4,000 mm over 3 m,
  6.3 mm too wide, read +6.0 and passed `--max-diameter-error 6`. SPEC.md is about slight tapers.
- If `--skip` leaves just one ring, a perfect scan is incomplete, with no place listed to scan again.

### Also tried, with no bug found
- 1,200 turned sections with `--find`: flared or stepped ends, flanges, platforms, bands of shadow,
  stations that disagree by 3 mm, crowded spots and rims, and one point repeated up to 500,000 times.
  All passed, and no length or tilt was over 0.3 mm or 0.05 mm/m outside its margin.
- 1,000 good sections, 2.5 to 8 m wide and 0.1 to 30 m long, leaning up to 10 degrees or found with
  `--find`, some with a floor, coarse sectors, or coordinates of thousands of kilometers. All passed.
- 200 turned scans with a mark and a skipped door, which all listed their dent at the same place.
- Dents at a step, between bulges, between skipped areas, in pairs, with coarse sectors, and in line
  scans, of which none passed. Nor did any of 800 bulges of 1.27 times the limit on sections of 200 to
  1,000 mm, so the first review's six such passes weren't reproduced.
- 600 scans written once for the fast reader and once for the general one, in both units and with
  huge offsets. Each pair had the same report, and shuffling the points changed no verdict.
- A file that was cut short while it was read, which was refused, and one that was replaced meanwhile.
- 36 million points with extreme patches or a wrong drawing, which took about 5 seconds at most.

No real scan was tried.

### scan2.py

    import sys
    from math import cos, degrees, hypot, pi, radians, sin, tau

    has = lambda word: word in sys.argv

    def off(h, a):
        t = min(hypot((h - 1000) / 250, (degrees(a) - 180) / 22.5), 1)
        return (has("dent") * -5.5 * (1 + cos(pi * t)) / 2
            + has("lobes") * 1.5 * sin(3 * a)
            + has("step") * (6 if h > 1058 else 0)
            + has("ramp") * min(max((h - 1125) / 20, -6), 6)
            + has("oval") * 7 * cos(2 * a)
            + has("waves") * (1.5 * cos(3 * a + radians(15)) + 0.5 * cos(4 * a + radians(20))))

    def wall(radius, length, gap, count, x=0, turn=tau, climb=0):
        for line in range(length // gap):
            for i in range(count):
                a = (i + 0.5) * turn / count
                h = gap * (line + (a / tau if climb else 0.5))
                r = radius - h / 60 + off(h, a)
                print("%.2f %.2f %.2f" % (x + r * cos(a), r * sin(a), h))

    if has("lines"): wall(2150, 3000, 75, 2000, climb=has("helix"))
    else: wall(2150, 3000, 10, 1152)
    if has("longer"): wall(2000, 5000, 10, 640, x=6000)
    if has("next"): wall(2100, 3000, 10, 2304, x=6000)
    if has("inside"): wall(2100, 3000, 10, 1100, turn=pi)

## 2027-01-08, at 7dbcb91

### Bugs, worst first
Each scan is made by the script at the end, has no noise, and is checked like this:

    python3 scan.py CASE | tmp/main - --bottom 4300 --top 4200 --length 3000 \
      --tolerance 8 --max-ovalness 25 --max-dent 4

1. **Four dents that are 5.5 mm deep pass a 4 mm limit.**
   - Input: `dents`. Each is smooth, 500 mm by 45 degrees, and they're 60 degrees apart at one height.
     Each patch has 400 points.
   - Right: FAIL, by rule 8 in NOTES.md. README.md has such a dent read 80% or more, and only excepts
     five to eight around one ring.
   - It did: PASS, exit 0, with no warning. `--max-dent 2` shows that they read 3.61 to 3.70 mm, or
     two thirds. With the fourth dent taken away, the section fails.
2. **A section that's a meter too long passes, with that meter unchecked.**
   - Input: `banded`, which has 4,000 mm of wall and a shadow from 3,200 to 3,400 mm. Or `stepped`,
     which is fully scanned, and 10 mm inside the cone from 3,100 mm on.
   - Right: INCOMPLETE, as for `long`, which has neither. NOTES.md says that a section that's long by
     more than about a ring is incomplete. Its next rule, on the zone from 3/4 to 1 3/4 rings past an
     end, allows these passes, so the two disagree. But a shadow or a further fault shouldn't earn one.
   - It did: PASS, exit 0, for both. So it does with `--find` and no `--max-length-error`, though it
     then prints `Length 4000.0 mm (+1000.0)`.
3. **A wall that's within 3 mm of the cone is sent for rerolling, for bulges of over 4 mm.**
   - Input: `waves`, whose radius is off by 2 cos 4a + cos 8a, which is -1.5 to +3 mm. Nothing is skipped.
   - Right: PASS, by rule 4. Those waves have no mean size, shift or ovalness, so a crest is 3 mm high.
     README.md only lets waves read too deep with noise or beside a wide skipped area.
   - It did: FAIL, exit 1, with four rows like `bulge ... worst +2.99 mm, 0 points out, 4.15 mm high`.
     It's rare: 3 of 500 random walls with 3 mm waves failed, the worst at 4.38 mm.
4. **A good section on blocks is called too long, because of the floor.**
   - Input: `floor`, with `--tolerance 20 --ring-height 100`. The floor is 150 mm below the section, and
     about as densely scanned as the wall. A floor 60 mm below does it with `--tolerance 8
     --ring-height 50`. Both also happen with a simulated scanner that stands inside.
   - Right: PASS, by rule 4, since no wall lies past an end. It passes with `--find`, or with no floor.
     As in bug 2, the program follows the rule on the zone past an end, which here breaks rule 4.
   - It did: INCOMPLETE, exit 3, with `too long  past the ends  all around  check --length and --base`.
     `--end-margin 50`, which README.md advises for a floor, doesn't help.

### Known gaps that could hurt, for the owner to decide
README.md or NOTES.md names each of these. All were tried on a 4.3 m section with `--max-dent 4`.

A bad section passed:
- One that's 7 mm short passed `--max-length-error 5`, reading `-3.7, give or take 1.0`. It was densely
  scanned from beyond both ends, so that their faces were seen, with 1 mm of noise. README.md says that
  margins leave noise out, but not that it can add three times its size to a length.
- An end that's 2 mm/m out of square, with waves of 5 mm, read 0.49 and passed `--max-tilt 1.8`.
- One that's 190 mm too long passed `--max-length-error 20` in 2 of 5 scans. Its last strip had 100
  points beyond a shadow, and 150,000 points of clutter lay further on. That's the sampling in NOTES.md's
  open question, though in 20 such scans a PTS and its bare points had the same length and exit code.
- A steep pit, 120 mm deep and 200 mm across, was taken for clutter.
- With `--tolerance 20`: a 15 mm dent that's 150 mm across, a 15 mm groove all around, a 6.5 mm dent
  over 120 degrees, and a 7 mm dent with a 220 mm band of shadow across it. Rule 8 has no exception for
  the wide one, though README.md does.
- A section with a 15 mm dent stood beside a good one, and only the good one was checked.
- A scan with about 35 points in a patch, given 20 times over, passed with no warning.

A good section didn't pass:
- With `--find`, the next section in line, 500 mm away, made it OVER in length. A floor that's 20 or
  60 mm below was taken for its end, and was listed as dents and bulges.
- An end's face that was seen from one side, with 1 mm of noise, gave a square end a tilt of `0.41 mm/m,
  give or take 0.22`. A 6 mm shadow over a quarter of a rim gave one of `1.03, give or take 0.95`.
- Waves of 2.5 mm beside a skipped 100 degrees read 4.32 mm deep.
- A file that was cut within its last z gave a 43 mm dent.

### Also tried, with no bug found
- About 35 forms of text, each from a file and a pipe: PTS and CSV, empty and one-point stations, huge
  and wrong counts, byte order marks, odd line ends, long comments, and files cut short or joined. Also
  a link, a full disk, and the report piped back in.
- 2,100 turned sections with flat, wavy, shadowed or tilted rims, at 72 to 720 sectors. Every length and
  tilt was within its margin.
- Scanners simulated inside and outside a standing or lying section, very oval or bent sections, and
  700 line scans of a 10 mm dent, of which none passed.
- 8,000 small or degenerate scans with extreme options, of which none panicked or hung.
- slow/full_size.sh, which passed at 1 to 2 seconds for each 100 million points.

Over 1,700 random sections with one dent or none gave ten unexpected verdicts, which weren't followed
up, since all ten sections were 300 mm long or less. Six passed with a bulge of 1.27 times the limit,
and four were incomplete. No real scan was tried.

### scan.py

    import sys
    from math import cos, degrees, hypot, pi, sin, tau

    def dents(h, a):
        t = min(hypot((h - 1000) / 250, (degrees(a) - at) / 22.5) for at in (45, 105, 165, 225))
        return -5.5 * (1 + cos(pi * t)) / 2 if t < 1 else 0

    def waves(h, a):
        return 2 * cos(4 * a) + cos(8 * a)

    def stepped(h, a):
        return -10 if h > 3100 else 0

    case = sys.argv[1]
    off = globals().get(case, lambda h, a: 0)
    for h in range(5, 4000 if case in ("long", "banded", "stepped") else 3000, 10):
        if case == "banded" and 3200 < h < 3400: continue
        for a in ((i + 0.5) * tau / 1152 for i in range(1152)):
            r = 2150 - h / 60 + off(h, a)
            print("%.2f %.2f %.2f" % (r * cos(a), r * sin(a), h))
    if case == "floor":
        for x in range(-2500, 2500, 11):
            for y in range(-2500, 2500, 11): print(x, y, -150)
