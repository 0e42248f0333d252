# Reviews

## 2027-01-08, at 7dbcb91

### Bugs, worst first
Each scan is made by the script at the end, has no noise, and is checked like this:

    python3 scan.py CASE | tmp/main - --bottom 4300 --top 4200 --length 3000 \
      --tolerance 8 --max-ovalness 25 --max-dent 4

1. **Four dents that are 5.5 mm deep pass a 4 mm limit.**
   - Input: `dents`. Each is smooth, 500 mm by 45 degrees, and they're 60 degrees apart at one height.
     Each patch has 400 points.
   - Right: FAIL, by rule 8 in NOTES.md. README.md has such a dent read 80% or more, and only excepts
     five to eight around one ring.
   - It did: PASS, exit 0, with no warning. `--max-dent 2` shows that they read 3.61 to 3.70 mm, or
     two thirds. With the fourth dent taken away, the section fails.
2. **A section that's a meter too long passes, with that meter unchecked.**
   - Input: `banded`, which has 4,000 mm of wall and a shadow from 3,200 to 3,400 mm. Or `stepped`,
     which is fully scanned, and 10 mm inside the cone from 3,100 mm on.
   - Right: INCOMPLETE, as for `long`, which has neither. NOTES.md says that a section that's long by
     more than about a ring is incomplete. Its next rule, on the zone from 3/4 to 1 3/4 rings past an
     end, allows these passes, so the two disagree. But a shadow or a further fault shouldn't earn one.
   - It did: PASS, exit 0, for both. So it does with `--find` and no `--max-length-error`, though it
     then prints `Length 4000.0 mm (+1000.0)`.
3. **A wall that's within 3 mm of the cone is sent for rerolling, for bulges of over 4 mm.**
   - Input: `waves`, whose radius is off by 2 cos 4a + cos 8a, which is -1.5 to +3 mm. Nothing is skipped.
   - Right: PASS, by rule 4. Those waves have no mean size, shift or ovalness, so a crest is 3 mm high.
     README.md only lets waves read too deep with noise or beside a wide skipped area.
   - It did: FAIL, exit 1, with four rows like `bulge ... worst +2.99 mm, 0 points out, 4.15 mm high`.
     It's rare: 3 of 500 random walls with 3 mm waves failed, the worst at 4.38 mm.
4. **A good section on blocks is called too long, because of the floor.**
   - Input: `floor`, with `--tolerance 20 --ring-height 100`. The floor is 150 mm below the section, and
     about as densely scanned as the wall. A floor 60 mm below does it with `--tolerance 8
     --ring-height 50`. Both also happen with a simulated scanner that stands inside.
   - Right: PASS, by rule 4, since no wall lies past an end. It passes with `--find`, or with no floor.
     As in bug 2, the program follows the rule on the zone past an end, which here breaks rule 4.
   - It did: INCOMPLETE, exit 3, with `too long  past the ends  all around  check --length and --base`.
     `--end-margin 50`, which README.md advises for a floor, doesn't help.

### Known gaps that could hurt, for the owner to decide
README.md or NOTES.md names each of these. All were tried on a 4.3 m section with `--max-dent 4`.

A bad section passed:
- One that's 7 mm short passed `--max-length-error 5`, reading `-3.7, give or take 1.0`. It was densely
  scanned from beyond both ends, so that their faces were seen, with 1 mm of noise. README.md says that
  margins leave noise out, but not that it can add three times its size to a length.
- An end that's 2 mm/m out of square, with waves of 5 mm, read 0.49 and passed `--max-tilt 1.8`.
- One that's 190 mm too long passed `--max-length-error 20` in 2 of 5 scans. Its last strip had 100
  points beyond a shadow, and 150,000 points of clutter lay further on. That's the sampling in NOTES.md's
  open question, though in 20 such scans a PTS and its bare points had the same length and exit code.
- A steep pit, 120 mm deep and 200 mm across, was taken for clutter.
- With `--tolerance 20`: a 15 mm dent that's 150 mm across, a 15 mm groove all around, a 6.5 mm dent
  over 120 degrees, and a 7 mm dent with a 220 mm band of shadow across it. Rule 8 has no exception for
  the wide one, though README.md does.
- A section with a 15 mm dent stood beside a good one, and only the good one was checked.
- A scan with about 35 points in a patch, given 20 times over, passed with no warning.

A good section didn't pass:
- With `--find`, the next section in line, 500 mm away, made it OVER in length. A floor that's 20 or
  60 mm below was taken for its end, and was listed as dents and bulges.
- An end's face that was seen from one side, with 1 mm of noise, gave a square end a tilt of `0.41 mm/m,
  give or take 0.22`. A 6 mm shadow over a quarter of a rim gave one of `1.03, give or take 0.95`.
- Waves of 2.5 mm beside a skipped 100 degrees read 4.32 mm deep.
- A file that was cut within its last z gave a 43 mm dent.

### Also tried, with no bug found
- About 35 forms of text, each from a file and a pipe: PTS and CSV, empty and one-point stations, huge
  and wrong counts, byte order marks, odd line ends, long comments, and files cut short or joined. Also
  a link, a full disk, and the report piped back in.
- 2,100 turned sections with flat, wavy, shadowed or tilted rims, at 72 to 720 sectors. Every length and
  tilt was within its margin.
- Scanners simulated inside and outside a standing or lying section, very oval or bent sections, and
  700 line scans of a 10 mm dent, of which none passed.
- 8,000 small or degenerate scans with extreme options, of which none panicked or hung.
- slow/full_size.sh, which passed at 1 to 2 seconds for each 100 million points.

Over 1,700 random sections with one dent or none gave ten unexpected verdicts, which weren't followed
up, since all ten sections were 300 mm long or less. Six passed with a bulge of 1.27 times the limit,
and four were incomplete. No real scan was tried.

### scan.py

    import sys
    from math import cos, degrees, hypot, pi, sin, tau

    def dents(h, a):
        t = min(hypot((h - 1000) / 250, (degrees(a) - at) / 22.5) for at in (45, 105, 165, 225))
        return -5.5 * (1 + cos(pi * t)) / 2 if t < 1 else 0

    def waves(h, a):
        return 2 * cos(4 * a) + cos(8 * a)

    def stepped(h, a):
        return -10 if h > 3100 else 0

    case = sys.argv[1]
    off = globals().get(case, lambda h, a: 0)
    for h in range(5, 4000 if case in ("long", "banded", "stepped") else 3000, 10):
        if case == "banded" and 3200 < h < 3400: continue
        for a in ((i + 0.5) * tau / 1152 for i in range(1152)):
            r = 2150 - h / 60 + off(h, a)
            print("%.2f %.2f %.2f" % (r * cos(a), r * sin(a), h))
    if case == "floor":
        for x in range(-2500, 2500, 11):
            for y in range(-2500, 2500, 11): print(x, y, -150)
