// These tests run the real main on a simulated machine.
import vectors { vec3 }
import server/scenarios { CommandResult, run_command }
import ./made_up { Cut, Dent, Piece, Setup, Wave, cos, sin, with_noise }
import ./points { Point }

const drawing =
  "--bottom 4000 --top 3900 --length 3000 --tolerance 8 --max-ovalness 20 --max-dent 3"

// This makes 6 rings of 24 patches, and the usual scan has about 9 points in each.
const coarse = "{drawing} --ring-height 500 --sectors 24 --min-points 4"
const usual = Setup { rows: 18, columns: 72, tilt_degrees: 0.2, toward_degrees: 70.0 }

fn text_of(points: [Point], scale: F64 = 1.0) -> Text {
  points.map(p => "{p.x / scale} {p.y / scale} {p.z / scale}\n").join("")
}

fn slightly_oval() -> List<Point> {
  usual.points((height, degrees) => if height > 2500.0 { cos(2.0 * (degrees - 30.0)) } else { 0.0 })
}

fn with_scan(text: Str, scene: fn()) {
  scenarios.run(main, autostart: false, files: [("scan", text)], scene)
}

fn refusal(arguments: Str, input: Str = "") -> Text {
  result = run_command(arguments, input: input)
  expect result.exit_code == 2 and result.stdout == ""
  result.stderr.lines()[0]
}

test "a good section's summary" with scenarios {
  with_scan(text_of(slightly_oval()) + "nan nan nan\n2700 -1200 -20\n0 0 0\n", () => {
    result = run_command("scan {coarse}")
    expect result.exit_code == 0 and result.stderr == ""
    expect result.stdout.ends_with("""
      Points       1,299: 1,296 acceptable, 0 out of tolerance, 3 excluded
      Excluded     2 off the wall, 1 beyond the ends, 0 in skipped patches
      Center line  from x 700.0, y -1200.0 mm, settled after 2 rounds
      Tilt         3.49 mm/m toward 70 deg
      Ovalness     4.00 mm (0.10%) at 2500..3000 mm, widest at 30 deg, within 20 mm
      Deviation    -1.00 to +1.00 mm, with a rounding error of at most 0.007 mm
      Warning      144 patches with fewer than 50 points or an empty quarter could hide a dent
      Verdict      PASS

      """)
  })
}

// The top two rings are 36 mm oval. There's a dent across 0 degrees, a bulge, and a door.
fn battered(height: F64, degrees: F64) -> F64? {
  if height > 2000.0 { return 9.0 * cos(2.0 * (degrees - 45.0)) }
  if 500.0 < height < 1000.0 and (degrees > 345.0 or degrees < 30.0) { return -12.0 }
  if 1000.0 < height < 1500.0 and 90.0 < degrees < 105.0 { return 5.0 }
  if height < 1000.0 and 180.0 < degrees < 210.0 { none } else { 0.0 }
}

test "the whole report of a battered section" with scenarios {
  with_scan(text_of(usual.points(battered)), () => {
    result = run_command("scan {coarse} --skip 0..1000,180..210")
    expect result.exit_code == 1 and result.stderr == ""
    expect result.stdout == """
           mm 0 deg 90    180   270    ovalness
         2500|+#OO#+-=II=-+#OO#+-=II=-|  36.0 !
         2000|+#OO#+-=II=-+#OO#+-=II=-|  36.0 !
         1500|........................|   0.0
         1000|......B.................|   0.0
          500|DD..........  .........D|   0.0
            0|............  ..........|   0.0
      . on the cone    + # outward by over 1/4, 1/2 of the tolerance    - = inward
      D dent   B bulge   O I too far out, in   ? too few points   blank: skipped

      Reroll
        too oval         2000..3000 mm  all around    diameters differ by 36.00 mm
        dent             500..1000 mm   345..30 deg   worst -12.00 mm, 27 points out, 11.99 mm deep
        bulge            1000..1500 mm  90..105 deg   worst +5.00 mm, 0 points out, 5.00 mm high
        oval, wide side  2000..3000 mm  30..60 deg    worst +9.00 mm, 33 points out
        oval, flat side  2000..3000 mm  120..150 deg  worst -9.00 mm, 32 points out
        oval, wide side  2000..3000 mm  210..240 deg  worst +8.99 mm, 35 points out
        oval, flat side  2000..3000 mm  300..330 deg  worst -9.00 mm, 32 points out

      Points       1,260: 1,101 acceptable, 159 out of tolerance, 0 excluded
      Excluded     0 off the wall, 0 beyond the ends, 0 in skipped patches
      Center line  from x 700.0, y -1200.0 mm, settled after 2 rounds
      Tilt         3.49 mm/m toward 70 deg
      Ovalness     36.00 mm (0.92%) at 2500..3000 mm, widest at 45 deg, OVER the limit of 20 mm
      Deviation    -12.00 to +9.00 mm, with a rounding error of at most 0.007 mm
      Warning      140 patches with fewer than 50 points or an empty quarter could hide a dent
      Verdict      FAIL

      """
  })
}

test "an incomplete scan's report says where to scan again" with scenarios {
  points = usual.points((height, degrees) => if height > 2500.0 and degrees > 180.0 {
    none
  } else {
    battered(height, degrees)
  })

  with_scan(text_of(points), () => {
    result = run_command("scan {coarse}")
    expect result.exit_code == 3 and result.stdout.contains("Verdict      INCOMPLETE")
    expect result.stdout.contains("2500|+#OO#+-=II=-????????????|\n")
    expect result.stdout.contains("Reroll, if a complete scan agrees")
    expect result.stdout.contains("""
      Scan again
        no shape        2500..3000 mm  all around    over a third is unseen or skipped
        too few points  0..1000 mm     180..210 deg  4 patches with fewer than 4
        too few points  2500..3000 mm  180..360 deg  12 patches with fewer than 4


      """)
  })
}

test "the report is the same from standard input, and in meters" with scenarios {
  with_scan(text_of(slightly_oval()), () => {
    expect run_command("- --unit m {coarse}", input: text_of(slightly_oval(), 1000.0))
      == run_command("scan {coarse}")
  })
}

test "each option has its say in the verdict" with scenarios {
  with_scan(text_of(slightly_oval()), () => {
    expect run_command("scan {coarse} --max-tilt 3.6").exit_code == 0
    expect run_command("scan {coarse} --max-tilt 3.4").exit_code == 1
    expect run_command("scan {coarse} --max-ovalness 3").exit_code == 1
    expect run_command("scan {coarse} --max-dent 0.001").exit_code == 1
    expect run_command("scan {coarse} --tolerance 0.5").exit_code == 1
    expect run_command("scan {coarse} --tolerance 0.5 --spikes 20").exit_code == 1
    expect run_command("scan {coarse} --tolerance 0.99").exit_code == 1
    expect run_command("scan {coarse} --tolerance 0.99 --spikes 20").exit_code == 0
    expect run_command("scan {coarse} --min-points 20").exit_code == 3
    expect run_command("scan {coarse} --bottom 4040 --top 3940").exit_code == 1
    expect run_command("scan {coarse} --bottom 4040 --top 3940 --stray 16").exit_code == 3
    expect run_command("scan {coarse} --base -500").exit_code == 3
    longer = "scan {coarse} --base -500 --length 3500 --bottom 4017"
    expect run_command(longer).exit_code == 3
    expect run_command("{longer} --skip 0..500,0..360").exit_code == 0
    expect run_command("{longer} --end-margin 500").exit_code == 0
  })
}

test "a section that's 60 mm too wide doesn't pass for a lot of spikes" with scenarios {
  with_scan(text_of(usual.points((_, _) => 30.0)), () => {
    result = run_command("scan {coarse} --spikes 20")
    expect result.stdout.contains("1,296: 0 acceptable")
    expect result.exit_code == 1 and result.stdout.contains("too wide  0..3000 mm  all around")
  })
}

test "a section that's more than a ring longer than its drawing doesn't pass" with scenarios {
  with_scan(text_of(slightly_oval()), () => {
    result =
      run_command("scan {coarse} {each("--top 3920", "--base 600 --bottom 3980")} --length 2400")
    expect result.exit_code == 3 and result.stdout.contains("too long  past the ends")
    expect run_command("scan {coarse} --length 2970").exit_code == 0
  })
}

test "a section that's three rings too long at its end far from the scanner doesn't pass"
    with scenarios {
  near =
    Setup { ..usual, columns: 1500 }.points((height, _) => if height < 500.0 { 0.0 } else { none })
  with_scan(text_of(near + slightly_oval()), () => {
    result = run_command("scan {coarse} --top 3950 --length 1500")
    expect result.exit_code == 3 and result.stdout.contains("too long  past the ends")
  })
}

// This has 2 rings of 24 patches.
const ring_pair =
  "--bottom 1500 --top 1490 --length 500 --tolerance 8 --max-ovalness 20 --max-dent 4 --sectors 24"

// That section, with 110 points in each patch.
const ring_pair_scan = Setup {
  cone: Cone { bottom_diameter: 1500.0, top_diameter: 1490.0, length: 500.0 },
  rows: 22,
  columns: 240,
  noise_bound: 0.5,
}

test "a 10 mm dent or bulge where four patches meet is held to --max-dent" with scenarios {
  (depth, degrees) = each((10.0, 90.0), (-10.0, 0.0))
  dent = Dent { depth, height: 250.0, degrees, length: 500.0, span_degrees: 38.3 }
  with_scan(
    text_of(ring_pair_scan.points((height, around) => dent.deviation(height, around))),
    () => {
      expect run_command("scan {ring_pair} --tolerance 20").exit_code == 1
      expect run_command("scan {ring_pair} --tolerance 20 --max-dent 7.9").exit_code == 1
      expect run_command("scan {ring_pair} --tolerance 20 --max-dent 11").exit_code == 0
      expect run_command("scan {ring_pair} --tolerance 20 --min-points 150").exit_code == 3
    },
  )
}

test "a noisy, oval section with a spike that's allowed has no dent" with scenarios {
  wall = Setup { ..ring_pair_scan, noise_bound: 1.7 }.points(
    (_, degrees) => 4.0 * cos(2.0 * (degrees - 30.0))
  )
  with_scan(text_of(wall + [ring_pair_scan.place(vec3(0.0, 840.0, 260.0))]), () => {
    expect run_command("scan {ring_pair} --tolerance 20 --spikes 1").exit_code == 0
  })
}

// A line for a point of the ring pair, which is 4 mm oval at the bottom and 8 mm at the top.
fn line_at(height: F64, degrees: F64, deviation: F64 = 0.0) -> Text {
  radius = 750.0 - height / 100.0 + (1.0 + height / 500.0) * cos(2.0 * (degrees - 30.0)) + deviation
  (x, y) = (1000.0 + radius * cos(degrees), 2000.0 + radius * sin(degrees))
  "{x.to_fixed(2)} {y.to_fixed(2)} {height.to_fixed(2)}\n"
}

// There's a point in the middle of each cell, unless `wall` hides it.
fn lattice(rows: Int, columns: Int, wall: fn(F64, F64) -> F64?) -> Text {
  var text = ""
  for row in 0..rows {
    for column in 0..columns {
      height = (F64(row) + 0.5) * 500.0 / F64(rows)
      degrees = (F64(column) + 0.5) * 360.0 / F64(columns)
      if wall(height, degrees) is some(deviation) { text.add(line_at(height, degrees, deviation)) }
    }
  }

  text
}

// The dent is two patches across, and lies where four of them meet.
fn dented_lattice(rows: Int, columns: Int, depth: F64) -> Text {
  dent = Dent {
    depth,
    height: 250.0,
    degrees: 90.0,
    length: 500.0,
    span_degrees: (500.0 / 747.5).to_degrees(),
  }

  lattice(rows, columns, (height, degrees) => dent.deviation(height, degrees))
}

test "a 7 mm dent with 36 points in each patch is to be scanned again" with scenarios {
  with_scan(dented_lattice(12, 144, 7.0), () => {
    result = run_command("scan {ring_pair}")
    expect result.exit_code == 3 and result.stdout == """
           mm 0 deg 90    180   270    ovalness
          250|????????????????????????|   7.0
            0|????????????????????????|   5.0
      . on the cone    + # outward by over 1/4, 1/2 of the tolerance    - = inward
      D dent   B bulge   O I too far out, in   ? too few points   blank: skipped

      Scan again
        too few points  0..500 mm  all around  48 patches with fewer than 50 or an empty quarter

      Points       1,728: 1,728 acceptable, 0 out of tolerance, 0 excluded
      Excluded     0 off the wall, 0 beyond the ends, 0 in skipped patches
      Center line  from x 1000.0, y 2000.0 mm, settled after 2 rounds
      Tilt         0.01 mm/m toward 264 deg
      Ovalness     7.03 mm (0.47%) at 250..500 mm, widest at 30 deg, within 20 mm
      Deviation    -7.62 to +1.98 mm, with a rounding error of at most 0.002 mm
      Verdict      INCOMPLETE: the scan can't show that the section is within its tolerances

      """
  })
}

test "a 7 mm dent with 36 points in each patch passes a quick look, with a warning" with scenarios {
  with_scan(dented_lattice(12, 144, 7.0), () => {
    result = run_command("scan {ring_pair} --min-points 10")
    expect result.exit_code == 0 and result.stdout == """
           mm 0 deg 90    180   270    ovalness
          250|.....--.................|   7.0
            0|.....--.................|   5.0
      . on the cone    + # outward by over 1/4, 1/2 of the tolerance    - = inward
      D dent   B bulge   O I too far out, in   ? too few points   blank: skipped

      Points       1,728: 1,728 acceptable, 0 out of tolerance, 0 excluded
      Excluded     0 off the wall, 0 beyond the ends, 0 in skipped patches
      Center line  from x 1000.0, y 2000.0 mm, settled after 2 rounds
      Tilt         0.01 mm/m toward 264 deg
      Ovalness     7.03 mm (0.47%) at 250..500 mm, widest at 30 deg, within 20 mm
      Deviation    -7.62 to +1.98 mm, with a rounding error of at most 0.002 mm
      Warning      48 patches with fewer than 50 points or an empty quarter could hide a dent
      Verdict      PASS

      """
  })
}

test "50 points in each patch are enough to find a dent" with scenarios {
  with_scan(dented_lattice(20, 120, 10.0), () => {
    result = run_command("scan {ring_pair} --tolerance 20 --max-dent 7")
    expect result.exit_code == 1 and result.stdout == """
           mm 0 deg 90    180   270    ovalness
          250|.....DD.................|   7.0
            0|.....DD.................|   5.0
      . on the cone    + # outward by over 1/4, 1/2 of the tolerance    - = inward
      D dent   B bulge   O I too far out, in   ? too few points   blank: skipped

      Reroll
        dent  0..500 mm  75..105 deg  worst -10.61 mm, 0 points out, 9.32 mm deep

      Points       2,400: 2,400 acceptable, 0 out of tolerance, 0 excluded
      Excluded     0 off the wall, 0 beyond the ends, 0 in skipped patches
      Center line  from x 1000.0, y 2000.0 mm, settled after 2 rounds
      Tilt         0.00 mm/m
      Ovalness     7.02 mm (0.47%) at 250..500 mm, widest at 30 deg, within 20 mm
      Deviation    -10.61 to +1.98 mm, with a rounding error of at most 0.002 mm
      Verdict      FAIL

      """
  })
}

test "a wide 5.5 mm dent is held to --max-dent amid waves, or beside three more" with scenarios {
  (waves, count) = each((1.5, 1), (0.0, 4))
  dents = List.filled_by(count, i => {
    Dent {
      depth: 5.5,
      height: 250.0,
      degrees: F64(180 + 60 * i),
      length: 500.0,
      span_degrees: 45.0,
    }
  })

  wall = lattice(24, 288, (height, degrees) => {
    waves * sin(3.0 * degrees) + dents.sum(dent => dent.deviation(height, degrees))
  })

  with_scan(wall, () => {
    result = run_command("scan {ring_pair}")
    expect result.exit_code == 1 and result.stdout.count("  dent  ") == count
    expect run_command("scan {ring_pair} --max-dent 6.2").exit_code == 0
  })
}

// The shadow covers a quarter each of four patches, but two points are seen in one of those.
fn shadowed_lattice() -> Text {
  wall = lattice(24, 240, (height, degrees) => {
    if 125.0 < height < 375.0 and 75.0 < degrees < 105.0 { none } else { 0.0 }
  })

  wall + line_at(200.0, 78.0) + line_at(200.0, 87.0)
}

test "a shadow where four patches meet is to be scanned again" with scenarios {
  with_scan(shadowed_lattice(), () => {
    result = run_command("scan {ring_pair}")
    expect result.exit_code == 3 and result.stdout == """
           mm 0 deg 90    180   270    ovalness
          250|.....??.................|   7.0
            0|......?.................|   5.0
      . on the cone    + # outward by over 1/4, 1/2 of the tolerance    - = inward
      D dent   B bulge   O I too far out, in   ? too few points   blank: skipped

      Scan again
        too few points  0..500 mm  75..105 deg  3 patches with fewer than 50 or an empty quarter

      Points       5,522: 5,522 acceptable, 0 out of tolerance, 0 excluded
      Excluded     0 off the wall, 0 beyond the ends, 0 in skipped patches
      Center line  from x 1000.0, y 2000.0 mm, settled after 3 rounds
      Tilt         0.09 mm/m toward 273 deg
      Ovalness     7.02 mm (0.47%) at 250..500 mm, widest at 30 deg, within 20 mm
      Deviation    -2.00 to +1.99 mm, with a rounding error of at most 0.002 mm
      Verdict      INCOMPLETE: the scan can't show that the section is within its tolerances

      """
  })
}

test "a shadow passes if a skipped area overlaps it, or with a warning at a quick look"
    with scenarios {
  with_scan(shadowed_lattice(), () => {
    skipped = run_command("scan {ring_pair} --skip 130..370,80..100")
    expect skipped.exit_code == 0 and skipped.stdout == """
           mm 0 deg 90    180   270    ovalness
          250|........................|   7.0
            0|........................|   5.0
      . on the cone    + # outward by over 1/4, 1/2 of the tolerance    - = inward
      D dent   B bulge   O I too far out, in   ? too few points   blank: skipped

      Points       5,522: 5,522 acceptable, 0 out of tolerance, 0 excluded
      Excluded     0 off the wall, 0 beyond the ends, 0 in skipped patches
      Center line  from x 1000.0, y 2000.0 mm, settled after 3 rounds
      Tilt         0.09 mm/m toward 273 deg
      Ovalness     7.02 mm (0.47%) at 250..500 mm, widest at 30 deg, within 20 mm
      Deviation    -2.00 to +1.99 mm, with a rounding error of at most 0.002 mm
      Verdict      PASS

      """

    quick = run_command("scan {ring_pair} --min-points 49")
    warning =
      "Warning      3 patches with fewer than 50 points or an empty quarter could hide a dent"
    expect quick.exit_code == 0
    expect quick.stdout == skipped.stdout.replace("Verdict", "{warning}\nVerdict")
  })
}

test "only the quarters that an area overlaps are excused" with scenarios {
  with_scan(shadowed_lattice(), () => {
    options = "scan {ring_pair} --skip 250..370,80..100"
    expect run_command("{options} --min-points 60").stdout.contains(
      "too few points  0..250 mm  90..105 deg  1 patch with fewer than 60 or an empty quarter\n"
    )
    expect run_command("{options} --min-points 49").stdout
      .contains("Warning      1 patch with fewer")
  })
}

test "a faulty patch with an empty quarter is only listed to scan again" with scenarios {
  with_scan(shadowed_lattice() + line_at(50.0, 95.0, 30.0), () => {
    expect run_command("scan {ring_pair} --min-points 49").exit_code == 1
    result = run_command("scan {ring_pair}")
    expect result.exit_code == 3 and not result.stdout.contains("Reroll")
  })
}

test "a drawing with doubled diameters is refused, and no new scan is asked for" with scenarios {
  with_scan(dented_lattice(20, 120, 10.0), () => {
    expect refusal("scan {ring_pair} --bottom 3000 --top 2980").contains("found no such cone")
  })
}

test "a little clutter above an unscanned top ring doesn't make the section too long"
    with scenarios {
  clutter = List.filled_by(24, i => line_at(1050.0, 7.0 + 15.0 * F64(i))).join("")
  with_scan(lattice(16, 192, (_, _) => 0.0) + clutter, () => {
    result = run_command("scan {ring_pair} --top 1485 --length 750")
    expect result.exit_code == 3 and result.stdout == """
           mm 0 deg 90    180   270    ovalness
          500|????????????????????????|
          250|........................|   7.0
            0|........................|   5.0
      . on the cone    + # outward by over 1/4, 1/2 of the tolerance    - = inward
      D dent   B bulge   O I too far out, in   ? too few points   blank: skipped

      Scan again
        no shape        500..750 mm  all around  over a third is unseen or skipped
        too few points  500..750 mm  all around  24 patches with fewer than 50 or an empty quarter

      Points       3,096: 3,072 acceptable, 0 out of tolerance, 24 excluded
      Excluded     0 off the wall, 24 beyond the ends, 0 in skipped patches
      Center line  from x 1000.0, y 2000.0 mm, settled after 2 rounds
      Tilt         0.01 mm/m toward 347 deg
      Ovalness     7.00 mm (0.47%) at 250..500 mm, widest at 30 deg, within 20 mm
      Deviation    -1.99 to +2.00 mm, with a rounding error of at most 0.003 mm
      Verdict      INCOMPLETE: the scan can't show that the section is within its tolerances

      """
  })
}

test "a section that's a meter too long doesn't pass, for a shadow or a step" with scenarios {
  (is_stepped, find) = (each(false, true), each("", "--find"))
  setup = Setup { cone: lying.cone, rows: 40, columns: 96 }
  wall = Piece { setup, too_long: 1000.0, line_phase: 0.5 }.points((height, _) => {
    if is_stepped {
      return if height > 1100.0 { -10.0 } else { 0.0 }
    }

    if 1200.0 < height < 1450.0 { none } else { 0.0 }
  })

  with_scan(text_of(wall), () => {
    result = run_command("scan {with_find.replace("--find", find)}")
    expect result.exit_code == 3 and result.stdout.contains("too long  past the ends")
  })
}

test "a good section passes 300 mm above a floor" with scenarios {
  with_scan(
    text_of(ring_pair_scan.points((_, _) => 0.0) + ring_pair_scan.floor(-300.0, 8000)),
    () => { expect run_command("scan {ring_pair}").exit_code == 0 },
  )
}

test "a good section passes though the hall has 95% of the points" with scenarios {
  with_scan(text_of(slightly_oval() + usual.hall(25_000)), () => {
    result = run_command("scan {coarse}")
    expect result.exit_code == 0 and result.stdout.contains("26,296: 1,296 acceptable")
  })
}

test "a good section passes beside a narrower one with more points, or more wall" with scenarios {
  set_time_limit(120s)
  (narrower, length, rows, find) = each((100.0, 3000.0, 36, ""), (300.0, 5000.0, 17, "--find"))
  neighbor = Setup {
    ..usual,
    cone: Cone { bottom_diameter: 4000.0 - narrower, top_diameter: 3900.0 - narrower, length },
    bottom: usual.bottom + vec3(6000.0, 0.0, 0.0),
    rows,
  }

  with_scan(text_of(slightly_oval() + neighbor.points((_, _) => 0.0)), () => {
    result = run_command("scan {coarse} {find}")
    expect result.exit_code == 0
    expect result.stdout.contains("Excluded     {(72 * rows).with_commas()} off the wall")
  })
}

test "a scan that can't be used" with scenarios {
  with_scan("", () => {
    expect refusal("x {drawing}") == `roundness: "x": no such file or folder`
    expect refusal("- {drawing}", "1 2 3\n4 5\n")
      == "roundness: line 2: expected three numbers, for x, y and z"
    expect refusal("scan {drawing}").contains("found no such cone in a scan of 0 points")
    expect refusal("- {drawing}", "# x y z\n1 2 3\n4,5,6,7\n-1.5e3 nan 9\n").contains("of 3 points")
  })
}

test "a CSV with column names gives the report of its bare points" with scenarios {
  (front, separator, ending, wall, exit_code) = each(
    ("X,Y,Z,Intensity\n", ",", ",17\n", lattice(16, 192, (_, _) => 0.0), 0),
    ("# hall 2\r\n\"x\";\"y\";\"z\"\r\n", ";", "\r\n", shadowed_lattice(), 3),
  )

  export = front + wall.replace(" ", separator).replace("\n", ending)
  with_scan(export, () => {
    bare = run_command("- {ring_pair}", input: wall)
    expect bare.exit_code == exit_code
    expect run_command("scan {ring_pair}") == bare
    expect run_command("- {ring_pair}", input: export) == bare
  })
}

test "columns in another order are refused" with scenarios {
  with_scan("Y,X,Z\n3000.0,2750.0,10.0\n3750.0,2000.0,10.0\n", () => {
    expect refusal("scan {ring_pair}")
      == "roundness: line 1: expected three numbers, for x, y and z"
  })
}

fn station(lines: [Str], ending: Str) -> Text {
  "{lines.size}{ending}" + lines.map(line => "{line} -1203 90 90 90{ending}").join("")
}

test "a PTS of one station or three gives the report of its bare points" with scenarios {
  wall = text_of(usual.points(battered), 1000.0)
  lines = wall.lines()
  export = each(
    station(lines, "\n"),
    [lines[..700], lines[700..1000], lines[1000..]].map(part => station(part, "\r\n")).join(""),
  )

  with_scan(export, () => {
    options = "{coarse} --skip 0..1000,180..210 --unit m"
    bare = run_command("- {options}", input: wall)
    expect bare.exit_code == 1 and run_command("scan {options}") == bare
  })
}

test "a piped PTS with comments, an empty station and a lost beam gives its bare points' report"
    with scenarios {
  (front, back) = (text_of(slightly_oval()[..400]), text_of(slightly_oval()[400..]))
  with_scan("{front}nan nan nan\n{back}", () => {
    export = "# hall 2\n400\n\n// paused\n{front}0\n  897 \nnan nan nan\n{back}"
    result = run_command("- {coarse}", input: export)
    expect result.exit_code == 0 and result == run_command("scan {coarse}")
  })
}

test "a PTS with a bad line or a wrong count is refused" with scenarios {
  with_scan("", () => {
    first = "2\n2750.0 3000.0 10.0\n2000.0 3750.0 10.0\n"
    expect refusal("- {ring_pair}", "{first}2\n1250.0 3000.0 10.0\n2000.0 north 10.0\n")
      == "roundness: line 6: expected three numbers, for x, y and z"
    expect refusal("- {ring_pair}", "{first}2\n1250.0 3000.0 10.0\n2000")
      == "roundness: line 6: expected x, y and z, since the station is still 1 short of its count on line 4"
    expect refusal("- {ring_pair}", "{first}2\n1250.0 3000.0 10.0\n")
      == "roundness: line 4: the count is 2, but its station has 1"
    expect refusal("- {ring_pair}", "{first}1250.0 3000.0 10.0\n0\n")
      == "roundness: line 1: the count is 2, but its station has 3"
  })
}

test "a dent isn't lost because its lines end in a carriage return alone" with scenarios {
  joined = text_of(slightly_oval()) + text_of(usual.points(battered)).replace("\n", " 255\r")
  with_scan(joined, () => {
    expect refusal("scan {coarse}").starts_with("roundness: line 1297: has a control character")
  })
}

test "options that make no sense are refused" with scenarios {
  with_scan("", () => {
    expect refusal("scan").contains("--bottom")
    expect refusal("scan {drawing} --length 0").contains("must be from 1 to 1,000,000 mm")
    expect refusal("scan {drawing} --tolerance -1").contains("must be more than 0")
    expect refusal("scan {drawing} --min-points 0").contains("must be at least 1")
    expect refusal("scan {drawing} --stray 15").contains("it would hide faults")
    expect refusal("scan {drawing} --skip 5").contains("as in 500..2800,340..20")
    expect refusal("scan {drawing} --end-margin 1500").contains("none of the wall")
    expect refusal("scan {drawing} --base nan").contains("--base")
  })
}

const with_find = "--bottom 1500 --top 1440 --length 1000 --tolerance 8 --max-ovalness 20 --max-dent 4 --sectors 12 --find"

// Each patch has 120 points. It lies along +y, with its own 270 degrees on top.
const lying = Setup {
  cone: Cone { bottom_diameter: 1500.0, top_diameter: 1440.0, length: 1000.0 },
  bottom: vec3(1000.0, 2000.0, 900.0),
  tilt_degrees: 90.0,
  toward_degrees: 90.0,
}

// This has a point in each sector for each 2.08 mm of height.
fn staggered(piece: Piece, wall: fn(F64, F64) -> F64?) -> List<Point> {
  setup = Setup { ..piece.setup, rows: 480, columns: 12, noise_bound: 0.2 }
  Piece { ..piece, setup, line_phase: 0.5 }.points(wall)
}

test "a lying section passes, with a roller's shadow skipped from its top or from a mark"
    with scenarios {
  wall = staggered(Piece { setup: lying }, (height, degrees) => {
    is_hidden = 260.0 < height < 490.0 and (degrees > 335.0 or degrees < 25.0)
    if is_hidden { none } else { 1.5 * cos(2.0 * (degrees - 300.0)) }
  })

  floor = Setup { ..lying, bottom: vec3(1000.0, 2500.0, 0.0), tilt_degrees: 0.0 }.floor(0.0, 900)
  with_scan(text_of(wall + floor + lying.floor(1200.0, 900)), () => {
    limits = "--max-length-error 10 --max-diameter-error 2 --max-tilt 6"
    expect run_command("scan {with_find} --skip 250..500,60..120 {limits}").exit_code == 0
    expect run_command("scan {with_find} --skip 250..500,240..300").exit_code == 3
    expect run_command("scan {with_find} --skip 250..500,240..300 --mark 1000,2020,150").exit_code
      == 0
  })
}

test "an upside-down section is too long, too wide on top and cut askew" with scenarios {
  set_time_limit(120s)
  piece = Piece {
    setup: Setup { ..lying, bottom: vec3(-2000.0, 7000.0, 2500.0), tilt_degrees: 167.0 },
    too_long: 30.0,
    top: Cut { tilt: 12.0, degrees: 200.0 },
  }

  with_scan(text_of(staggered(piece, (height, _) => height / 175.0), 1000.0), () => {
    options = "scan {with_find} --unit m"
    limits = "--max-length-error 40 --max-diameter-error 12 --max-tilt 18"
    expect run_command("{options} {limits}").exit_code == 0
    expect run_command("{options} {limits} --mark -1250,7000,2500").exit_code == 0
    expect run_command("{options} --max-length-error 20").exit_code == 1
    expect run_command("{options} --max-diameter-error 8").exit_code == 1
    expect run_command("{options} --max-tilt 6").exit_code == 1
    expect refusal("{options} --mark -1.25,7,2.5").contains("--mark is over 300 mm from both rims")

    result = run_command("{options} --max-length-error 20 --max-diameter-error 8 --max-tilt 10")
    expect result.exit_code == 3 and result.stdout.cut_text("rounds\n").1 == """
      Length       1030.0 mm (+30.0), give or take 4.9, OVER the limit of 20 mm
      Bottom size  1501.4 mm (+1.4), within 8 mm
      Top size     1450.0 mm (+10.0), OVER the limit of 8 mm
      Bottom tilt  0.11 mm/m, give or take 3.25, longest at 316 deg, within 10 mm/m
      Top tilt     12.07 mm/m, give or take 3.38, longest at 200 deg, TOO CLOSE to the limit of 10 mm/m
      Ovalness     0.03 mm (0.00%) at 500..750 mm, widest at 91 deg, within 20 mm
      Deviation    -0.18 to +5.87 mm, with a rounding error of at most 0.003 mm
      Verdict      INCOMPLETE: the scan can't show that the section is within its tolerances

      """
  })
}

test "a section whose end faces are seen is held to --max-length-error" with scenarios {
  set_time_limit(120s)
  (too_long, noise, exit_code) = each((-7.0, 1.0, 1), (0.0, 2.0, 0))
  piece = Piece { setup: Setup { ..lying, rows: 2000, columns: 12 }, too_long, line_phase: 0.5 }
  faces = piece.face(:bottom, 30.0, 2400) + piece.face(:top, 30.0, 2400)
  with_scan(text_of(piece.points((_, _) => 0.0) + with_noise(faces, noise)), () => {
    limits = "--tolerance 12 --end-margin 50 --max-length-error 5"
    result = run_command("scan {with_find} {limits}")
    length = result.stdout.cut_text("Length").1?.words().first()?.to_float()
    expect length is some(measured) and measured.is_near(1000.0 + too_long, noise)
    expect result.exit_code == exit_code
  })
}

test "lines that are 50 mm apart can't show a length to within 60 mm" with scenarios {
  setup = Setup {
    ..lying,
    cone: Cone { ..lying.cone, top_diameter: 1500.0 },
    rows: 20,
    columns: 216,
  }

  with_scan(text_of(Piece { setup, line_phase: 0.5 }.points((_, _) => 0.0)), () => {
    expect refusal("scan {with_find} --top 1500").contains("--mark")
    result = run_command("scan {with_find} --top 1500 --mark 1000,2000,1650 --max-length-error 60")
    expect result.exit_code == 3 and result.stdout.contains("""
      Points       4,320: 4,320 acceptable, 0 out of tolerance, 0 excluded
      Excluded     0 off the wall, 0 beyond the ends, 0 in skipped patches
      Center line  from x 1000.0, y 2000.0, z 900.0 to x 1000.0, y 3000.0, z 900.0 mm, settled after 2 rounds
      Length       1000.0 mm (0.0), give or take 100.0, TOO CLOSE to the limit of 60 mm
      Bottom size  1500.0 mm (0.0)
      Top size     1500.0 mm (0.0)
      Bottom tilt  0.00 mm/m, give or take 66.67
      Top tilt     0.00 mm/m, give or take 66.67
      Ovalness
      """)
  })
}

test "nothing is measured of a section that's scanned from one side" with scenarios {
  half = staggered(Piece { setup: lying }, (_, degrees) => if degrees < 170.0 { 0.0 } else { none })
  with_scan(text_of(half), () => {
    result = run_command("scan {with_find} --max-length-error 10")
    expect result.exit_code == 3 and result.stdout.contains("""
      Length       not measured
      Bottom size  not measured
      Top size     not measured
      Bottom tilt  not measured
      Top tilt     not measured
      """)
  })
}

// It's 4.3 m wide and its lines are 0.5 mm apart, so a tilt's margin is narrow.
const in_fine_lines = Setup {
  ..lying,
  cone: Cone { bottom_diameter: 4300.0, top_diameter: 4250.0, length: 1000.0 },
  rows: 2000,
  columns: 12,
}

const find_fine_lines = "scan {with_find} --bottom 4300 --top 4250"

// A shadow hides this much of a quarter of the top rim.
fn fine_lines_with(bottom: Cut, top: Cut, shadow: F64 = 0.0) -> Text {
  text_of(Piece { setup: in_fine_lines, bottom, top, line_phase: 0.5 }.points((height, degrees) => {
    if 1000.0 - shadow < height < 1000.0 and 240.0 < degrees < 330.0 { none } else { 0.0 }
  }))
}

const twice_around = Wave { times: 2, height: 2.0 }

test "a square section passes with a wavy rim, two wavy rims or a shadow" with scenarios {
  set_time_limit(120s)
  mixed = Cut { waves: [twice_around, Wave { times: 3, height: 1.0, degrees: 20.0 }] }
  (bottom, top, shadow) = each(
    (Cut {}, Cut { waves: [twice_around] }, 0.0),
    (mixed, Cut { waves: [Wave { times: 4, height: 3.0, degrees: 30.0 }] }, 0.0),
    (Cut {}, Cut {}, 10.0),
  )

  with_scan(fine_lines_with(bottom, top, shadow), () => {
    expect run_command("{find_fine_lines} --max-tilt 0.6 --max-length-error 1.5").exit_code == 0
  })
}

test "a wavy rim that's 1.2 mm/m out of square is held to --max-tilt" with scenarios {
  set_time_limit(120s)
  top = Cut { tilt: 1.2, degrees: each(90.0, 270.0), waves: [twice_around] }
  with_scan(fine_lines_with(Cut {}, top), () => {
    expect run_command("{find_fine_lines} --max-tilt 0.6").exit_code == 1
    expect run_command("{find_fine_lines} --max-tilt 1.2").exit_code == 3
    expect run_command("{find_fine_lines} --max-tilt 1.8").exit_code == 0
  })
}

test "options that don't go with --find, or need it, are refused" with scenarios {
  with_scan("", () => {
    expect refusal("scan {with_find} --base 0").contains("--base can't be used with --find")
    for (option, value) in [
      ("--mark", "1,2,3"),
      ("--max-length-error", "5"),
      ("--max-diameter-error", "5"),
    ] {
      expect refusal("scan {drawing} {option} {value}").contains("{option} needs --find")
      expect refusal("scan {with_find} {option} 0").contains(option)
    }

    for top in [1468, 1532] {
      expect refusal("scan {with_find} --top {top}").contains("needs --mark")
    }

    for top in [1467, 1533] {
      expect refusal("scan {with_find} --top {top}").contains("no such cone")
    }
  })
}

// A level line of evenly spaced points at each height, with no noise. The diameter starts at
// 1,500 mm, and narrows by `taper` for each millimeter up.
fn level_lines(heights: [F64], columns: Int, taper: F64, wall: fn(F64, F64) -> F64) -> List<Point> {
  heights.flat_map(height => List.filled_by(columns, column => {
    degrees = (F64(column) + 0.5) * 360.0 / F64(columns)
    radius = 750.0 - taper * height / 2.0 + wall(height, degrees)
    vec3(radius * cos(degrees), radius * sin(degrees), height)
  }))
}

fn heights_from(low: F64, count: Int, gap: F64) -> List<F64> {
  List.filled_by(count, line => low + (F64(line) + 0.5) * gap)
}

// The lower ring is 4 mm oval, and the upper one 8 mm.
fn stepped_oval(height: F64, degrees: F64) -> F64 {
  (if height < 250.0 { 1.0 } else { 2.0 }) * cos(2.0 * (degrees - 30.0))
}

const upright = Setup { bottom: vec3(1000.0, 2000.0, 0.0) }

fn sixteen_lines(columns: Int, wall: fn(F64, F64) -> F64) -> List<Point> {
  level_lines(heights_from(0.0, 16, 31.25), columns, 0.02, wall)
}

// Places the points as the setup says, and checks them as a scanner would write them.
fn expect_report(setup: Setup, points: [Point], options: Str, exit_code: u8, report: Str) {
  lines = points
    .map(point => setup.place(point))
    .map(p => { "{p.x.to_fixed(3)} {p.y.to_fixed(3)} {p.z.to_fixed(3)}\n" })

  with_scan(lines.join(""), () => {
    result = run_command("scan {ring_pair} --sectors 12 {options}")
    expect result.stdout == report and result.exit_code == exit_code
  })
}

test "a ring that's too oval is listed, though each of its points is within tolerance"
    with scenarios {
  points = sixteen_lines(96, (height, degrees) => 3.0 * stepped_oval(height, degrees))
  expect_report(upright, points, "", 1, """
         mm 0 deg 180    ovalness
        250|##.==.##.==.|  24.0 !
          0|++.--.++.--.|  12.0
    . on the cone    + # outward by over 1/4, 1/2 of the tolerance    - = inward
    D dent   B bulge   O I too far out, in   ? too few points   blank: skipped

    Reroll
      too oval  250..500 mm  all around  diameters differ by 24.02 mm

    Points       1,536: 1,536 acceptable, 0 out of tolerance, 0 excluded
    Excluded     0 off the wall, 0 beyond the ends, 0 in skipped patches
    Center line  from x 1000.0, y 2000.0 mm, settled after 3 rounds
    Tilt         0.00 mm/m
    Ovalness     24.02 mm (1.61%) at 250..500 mm, widest at 30 deg, OVER the limit of 20 mm
    Deviation    -5.99 to +5.99 mm, with a rounding error of at most 0.002 mm
    Verdict      FAIL

    """)
}

test "a section that's too wide all over is one place" with scenarios {
  points = sixteen_lines(96, (height, degrees) => 11.0 - stepped_oval(height, degrees))
  expect_report(upright, points, "", 1, """
         mm 0 deg 180    ovalness
        250|OOOOOOOOOOOO|   8.0
          0|OOOOOOOOOOOO|   4.0
    . on the cone    + # outward by over 1/4, 1/2 of the tolerance    - = inward
    D dent   B bulge   O I too far out, in   ? too few points   blank: skipped

    Reroll
      too wide  0..500 mm  all around  worst +13.02 mm, 1,536 points out

    Points       1,536: 0 acceptable, 1,536 out of tolerance, 0 excluded
    Excluded     0 off the wall, 0 beyond the ends, 0 in skipped patches
    Center line  from x 1000.0, y 2000.0 mm, settled after 3 rounds
    Tilt         0.01 mm/m toward 134 deg
    Ovalness     8.01 mm (0.54%) at 250..500 mm, widest at 120 deg, within 20 mm
    Deviation    +9.00 to +13.02 mm, with a rounding error of at most 0.002 mm
    Verdict      FAIL

    """)
}

test "a raised section that leans too far fails, with each kind of excluded point" with scenarios {
  setup = Setup {
    bottom: vec3(1000.0, 2000.0, 1200.0),
    tilt_degrees: 0.004.atan().to_degrees(),
    toward_degrees: 60.0,
  }

  off_the_wall = [vec3(570.0, 880.0, 100.0), vec3(-190.0, 410.0, 200.0), vec3(F64.nan(), 0.0, 0.0)]
  beyond_the_ends = [
    vec3(-743.0, 106.0, -20.0),
    vec3(-488.0, -565.0, 520.0),
    vec3(211.0, -712.0, 530.0),
  ]
  points = sixteen_lines(96, stepped_oval) + off_the_wall + beyond_the_ends
  options = "--base 1200 --max-tilt 3 --skip 0..250,90..120"
  expect_report(setup, points, options, 1, """
         mm 0 deg 180    ovalness
        250|............|   8.0
          0|... ........|   4.0
    . on the cone    + # outward by over 1/4, 1/2 of the tolerance    - = inward
    D dent   B bulge   O I too far out, in   ? too few points   blank: skipped

    Points       1,542: 1,472 acceptable, 0 out of tolerance, 70 excluded
    Excluded     3 off the wall, 3 beyond the ends, 64 in skipped patches
    Center line  from x 1000.0, y 2000.0 mm, settled after 3 rounds
    Tilt         4.00 mm/m toward 60 deg, OVER the limit of 3 mm/m
    Ovalness     8.01 mm (0.54%) at 250..500 mm, widest at 30 deg, within 20 mm
    Deviation    -2.00 to +2.00 mm, with a rounding error of at most 0.002 mm
    Verdict      FAIL

    """)
}

test "a bulge across 0 degrees is one place, though it's within tolerance" with scenarios {
  points = sixteen_lines(192, (height, degrees) => {
    is_bulging = height > 250.0 and (degrees < 15.0 or degrees > 345.0)
    stepped_oval(height, degrees) + if is_bulging { 6.0 } else { 0.0 }
  })

  expect_report(upright, points, "--tolerance 10 --sectors 24", 1, """
         mm 0 deg 90    180   270    ovalness
        250|B......................B|   8.0
          0|........................|   4.0
    . on the cone    + # outward by over 1/4, 1/2 of the tolerance    - = inward
    D dent   B bulge   O I too far out, in   ? too few points   blank: skipped

    Reroll
      bulge  250..500 mm  345..15 deg  worst +7.69 mm, 0 points out, 6.02 mm high

    Points       3,072: 3,072 acceptable, 0 out of tolerance, 0 excluded
    Excluded     0 off the wall, 0 beyond the ends, 0 in skipped patches
    Center line  from x 1000.0, y 2000.0 mm, settled after 2 rounds
    Tilt         0.01 mm/m toward 12 deg
    Ovalness     8.01 mm (0.54%) at 250..500 mm, widest at 30 deg, within 20 mm
    Deviation    -2.01 to +7.69 mm, with a rounding error of at most 0.002 mm
    Verdict      FAIL

    """)
}

test "wall below the bottom end is too long, though it's off the cone and behind a shadow"
    with scenarios {
  below = level_lines(heights_from(-762.5, 10, 31.25), 96, 0.02, (_, _) => 30.0)
  points = sixteen_lines(96, stepped_oval) + below
  expect_report(upright, points, "", 3, """
         mm 0 deg 180    ovalness
        250|............|   8.0
          0|............|   4.0
    . on the cone    + # outward by over 1/4, 1/2 of the tolerance    - = inward
    D dent   B bulge   O I too far out, in   ? too few points   blank: skipped

    Scan again
      too long  past the ends  all around  check --length and --base

    Points       2,496: 1,536 acceptable, 0 out of tolerance, 960 excluded
    Excluded     0 off the wall, 960 beyond the ends, 0 in skipped patches
    Center line  from x 1000.0, y 2000.0 mm, settled after 3 rounds
    Tilt         0.00 mm/m
    Ovalness     8.01 mm (0.54%) at 250..500 mm, widest at 30 deg, within 20 mm
    Deviation    -2.00 to +2.00 mm, with a rounding error of at most 0.002 mm
    Verdict      INCOMPLETE: the scan can't show that the section is within its tolerances

    """)
}

// It lies along +y, with its own 0 degrees on top.
fn laid_down(points: [Point]) -> List<Point> { points.map(p => vec3(p.y, p.z, p.x + 900.0)) }

test "a length that's too close to its limit comes before a size that's OVER" with scenarios {
  points = laid_down(level_lines(heights_from(0.0, 53, 10.0), 48, 0.16, (height, degrees) => {
    stepped_oval(height, degrees) + if height > 250.0 { 2.5 } else { 0.0 }
  }))

  options = "--top 1420 --find --max-length-error 15 --max-diameter-error 4 --max-tilt 20"
  expect_report(upright, points, options, 3, """
         mm 0 deg 180    ovalness
        250|##+..+##+..+|   8.0
          0|............|   4.0
    . on the cone    + # outward by over 1/4, 1/2 of the tolerance    - = inward
    D dent   B bulge   O I too far out, in   ? too few points   blank: skipped

    Points       2,544: 2,400 acceptable, 0 out of tolerance, 144 excluded
    Excluded     0 off the wall, 144 beyond the ends, 0 in skipped patches
    Center line  from x 1000.0, y 2000.0, z 900.0 to x 1000.0, y 2530.0, z 900.0 mm, settled after 2 rounds
    Length       530.0 mm (+30.0), give or take 20.0, TOO CLOSE to the limit of 15 mm
    Bottom size  1500.0 mm (0.0), within 4 mm
    Top size     1425.0 mm (+5.0), OVER the limit of 4 mm
    Bottom tilt  0.00 mm/m, give or take 13.33, within 20 mm/m
    Top tilt     0.00 mm/m, give or take 14.08, within 20 mm/m
    Ovalness     8.00 mm (0.56%) at 250..500 mm, widest at 30 deg, within 20 mm
    Deviation    -0.99 to +4.47 mm, with a rounding error of at most 0.002 mm
    Verdict      INCOMPLETE: the scan can't show that the section is within its tolerances

    """)
}

test "a strip of wall that's two rings past the top end makes a found section too long"
    with scenarios {
  heights = heights_from(0.0, 50, 10.0) + heights_from(950.0, 5, 10.0)
  points = laid_down(level_lines(heights, 48, 0.16, stepped_oval))
  expect_report(upright, points, "--top 1420 --find", 3, """
         mm 0 deg 180    ovalness
        250|............|   8.0
          0|............|   4.0
    . on the cone    + # outward by over 1/4, 1/2 of the tolerance    - = inward
    D dent   B bulge   O I too far out, in   ? too few points   blank: skipped

    Scan again
      too long  past the ends  all around  check --length

    Points       2,640: 2,400 acceptable, 0 out of tolerance, 240 excluded
    Excluded     0 off the wall, 240 beyond the ends, 0 in skipped patches
    Center line  from x 1000.0, y 2000.0, z 900.0 to x 1000.0, y 3000.0, z 900.0 mm, settled after 2 rounds
    Length       1000.0 mm (+500.0), give or take 20.0
    Bottom size  1500.0 mm (0.0)
    Top size     1420.0 mm (0.0)
    Bottom tilt  0.00 mm/m, give or take 13.33
    Top tilt     0.00 mm/m, give or take 14.08
    Ovalness     8.00 mm (0.56%) at 250..500 mm, widest at 30 deg, within 20 mm
    Deviation    -1.98 to +1.98 mm, with a rounding error of at most 0.002 mm
    Verdict      INCOMPLETE: the scan can't show that the section is within its tolerances

    """)
}

test "a PTS that was cropped is refused by its count's line" with scenarios {
  with_scan("3\n1750.0 2000.0 10.0\n1000.0 2750.0 10.0\n", () => {
    expect refusal("scan {ring_pair} --sectors 12")
      == "roundness: line 1: the count is 3, but its station has 2"
  })
}
