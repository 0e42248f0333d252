// These tests run the real main on a simulated machine.
import server/scenarios { CommandResult, run_command }
import ./made_up { Setup, cos }
import ./points { Point }

const drawing =
  "--bottom 4000 --top 3900 --length 3000 --tolerance 8 --max-ovalness 20 --max-dent 3"

// This makes 6 rings of 24 patches, and the usual scan has about 9 points in each.
const coarse = "{drawing} --ring-height 500 --sectors 24 --min-points 4"
const usual = Setup { rows: 18, columns: 72, tilt_degrees: 0.2, toward_degrees: 70.0 }

fn text_of(points: [Point], scale: F64 = 1.0) -> Text {
  points.map(p => "{p.x / scale} {p.y / scale} {p.z / scale}\n").join("")
}

fn slightly_oval() -> List<Point> {
  usual.points((height, degrees) => if height > 2500.0 { cos(2.0 * (degrees - 30.0)) } else { 0.0 })
}

fn with_scan(text: Str, scene: fn()) {
  scenarios.run(main, autostart: false, files: [("scan", text)], scene)
}

fn refusal(arguments: Str, input: Str = "") -> Text {
  result = run_command(arguments, input: input)
  expect result.exit_code == 2 and result.stdout == ""
  result.stderr.lines()[0]
}

test "a good section's summary" with scenarios {
  with_scan(text_of(slightly_oval()) + "nan nan nan\n2700 -1200 -20\n0 0 0\n", () => {
    result = run_command("scan {coarse}")
    expect result.exit_code == 0 and result.stderr == ""
    expect result.stdout.ends_with("""
      Points       1,299: 1,296 acceptable, 0 out of tolerance, 3 excluded
      Excluded     2 off the wall, 1 beyond the ends, 0 in skipped patches
      Center line  from x 700.0, y -1200.0 mm, settled after 2 rounds
      Tilt         3.49 mm/m toward 70 deg
      Ovalness     4.00 mm (0.10%) at 2500..3000 mm, widest at 30 deg, within 20 mm
      Deviation    -1.00 to +1.00 mm, with a rounding error of at most 0.007 mm
      Verdict      PASS

      """)
  })
}

test "the report is the same from standard input, and in meters" with scenarios {
  with_scan(text_of(slightly_oval()), () => {
    expect run_command("- --unit m {coarse}", input: text_of(slightly_oval(), 1000.0))
      == run_command("scan {coarse}")
  })
}

test "each option has its say in the verdict" with scenarios {
  with_scan(text_of(slightly_oval()), () => {
    expect run_command("scan {coarse} --max-tilt 3.6").exit_code == 0
    expect run_command("scan {coarse} --max-tilt 3.4").exit_code == 1
    expect run_command("scan {coarse} --max-ovalness 3").exit_code == 1
    expect run_command("scan {coarse} --max-dent 0.001").exit_code == 1
    expect run_command("scan {coarse} --tolerance 0.5").exit_code == 1
    expect run_command("scan {coarse} --tolerance 0.5 --spikes 20").exit_code == 0
    expect run_command("scan {coarse} --min-points 20").exit_code == 3
    expect run_command("scan {coarse} --bottom 4040 --top 3940").exit_code == 1
    expect run_command("scan {coarse} --bottom 4040 --top 3940 --stray 16").exit_code == 3
    expect run_command("scan {coarse} --base -500").exit_code == 3
    expect run_command("scan {coarse} --base -500 --skip 0..500,0..360").exit_code == 1
    expect run_command("scan {coarse} --base -500 --end-margin 500 --tolerance 10").exit_code == 0
  })
}

test "a scan that can't be used" with scenarios {
  with_scan("", () => {
    expect refusal("x {drawing}") == `roundness: "x": no such file or folder`
    expect refusal("- {drawing}", "1 2 3\n4 5\n")
      == "roundness: line 2: expected three numbers, for x, y and z"
    expect refusal("scan {drawing}").contains("found no such cone in a scan of 0 points")
    expect refusal("- {drawing}", "# x y z\n1 2 3\n4,5,6,7\n-1.5e3 nan 9\n").contains("of 3 points")
  })
}

test "options that make no sense are refused" with scenarios {
  with_scan("", () => {
    expect refusal("scan").contains("--bottom")
    expect refusal("scan {drawing} --length 0").contains("must be from 1 to 1,000,000 mm")
    expect refusal("scan {drawing} --tolerance -1").contains("must be more than 0")
    expect refusal("scan {drawing} --min-points 0").contains("must be at least 1")
    expect refusal("scan {drawing} --stray 15").contains("it would hide faults")
    expect refusal("scan {drawing} --skip 5").contains("as in 500..2800,340..20")
    expect refusal("scan {drawing} --end-margin 1500").contains("none of the wall")
    expect refusal("scan {drawing} --base nan").contains("--base")
  })
}
