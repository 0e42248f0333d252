import ./cone { Cone }
import ./grid { Area }
import ./helpers { plan_of }
import ./inspection { inspect }
import ./made_up { Setup, blocks, can, cos }

// The can has 6 rings of 36 patches, each with 12 points.
const usual = Setup { rows: 18, columns: 144 }
const strict = Limits { max_dent: 3.0, max_ovalness: 20.0, min_points: 12 }
const lenient = Limits { ..strict, min_points: 6 }

fn judge_wall(
  wall: fn(F64, F64) -> F64?,
  limits: Limits = lenient,
  setup: Setup = usual,
  skipped: [Area] = [],
) -> Judgment {
  grid = Grid.new(can.length, 500.0, 36, skipped: skipped)
  plan = plan_of(can, grid, limits, stray: 50.0)

  inspect(blocks(setup.points(wall)), plan)?.judgment else panic("there's a cone")
}

fn is_in(patch: Int, height: F64, degrees: F64) -> Bool {
  (height / 500.0).floor() * 36.0 + (degrees / 10.0).floor() == F64(patch)
}

fn faults(judgment: Judgment) -> Set<(Cause, Side)> {
  Set.of(judgment.findings.filter_map(finding => {
    if finding is :faulty(fault) { (fault.cause, fault.side) } else { none }
  }))
}

type Patch = Int where 0 <= it < 216

test "a good section passes, until any one patch is hidden" (hidden: Patch) {
  expect judge_wall((_, _) => 0.0).verdict == :passed

  judgment =
    judge_wall((height, degrees) => if is_in(hidden, height, degrees) { none } else { 0.0 })
  expect judgment.verdict == :incomplete
  expect judgment.findings.count(finding => finding is :thin) == 1
  expect judgment.findings[hidden] == :thin
}

test "a patch needs exactly the minimum of points, and strays don't count" {
  expect judge_wall((_, _) => 0.0, strict).verdict == :passed
  expect judge_wall((_, _) => 0.0, Limits { ..strict, min_points: 13 }).verdict == :incomplete
  expect judge_wall((height, degrees) => if is_in(40, height, degrees) {
    -70.0
  } else {
    0.0
  }).verdict == :incomplete
}

test "a skipped patch may be empty or far out, but a ring needs two thirds of its patches" {
  inside = each(none, some(30.0))
  door = Area { low: 500.0, high: 1000.0, from: 40.0, to: 50.0 }
  judgment = judge_wall(
    (height, degrees) => if is_in(40, height, degrees) { inside } else { 0.0 },
    skipped: [door],
  )
  expect judgment.verdict == :passed and judgment.findings[40] == :skipped

  expect judge_wall((_, _) => 0.0, skipped: [Area { ..door, to: 170.0 }]).verdict == :incomplete
  expect judge_wall((_, _) => 0.0, skipped: [Area { ..door, from: 0.0, to: 360.0 }]).verdict
    == :passed
}

test "a dent is found in any patch of a leaning, oval section, within the tolerance" (
  dented: Patch,
) {
  setup = Setup { ..usual, tilt_degrees: 3.0, toward_degrees: 70.0, noise_bound: 0.2 }
  judgment = judge_wall(
    (height, degrees) => 3.0 * cos(2.0 * degrees)
      - if is_in(dented, height, degrees) { 4.5 } else { 0.0 },
    lenient,
    setup,
  )

  expect judgment.verdict == :failed
  expect judgment.findings.count(finding => finding is not :sound) == 1
  expect judgment.findings[dented]
      is :faulty(Fault { cause: :local, side: :inward, depth: some(depth), .. })
    and depth.is_near(4.5, 0.5)
}

test "ovalness fails just above its limit, and isn't taken for dents" {
  expect judge_wall((_, degrees) => 4.9 * cos(2.0 * degrees)).verdict == :passed
  judgment = judge_wall((_, degrees) => 5.1 * cos(2.0 * degrees))
  expect judgment.verdict == :failed and faults(judgment).is_empty()
}

test "a patch that's out of tolerance is put down to its largest cause" {
  expect faults(judge_wall((_, degrees) => 12.0 * cos(2.0 * degrees)))
    == Set.of([(Cause.oval, Side.inward), (:oval, :outward)])
  expect faults(judge_wall((_, _) => 9.0)) == Set.of([(Cause.size, Side.outward)])
  expect faults(judge_wall((height, degrees) => 12.0 * cos(height * 0.12) * cos(degrees)))
    == Set.of([(Cause.bend, Side.inward), (:bend, :outward)])
}

test "tilt is no fault of the wall, and only fails a section that has a limit for it" {
  setup = Setup { ..usual, tilt_degrees: 1.0 }  // That's 17.46 mm in a meter.
  expect judge_wall((_, _) => 0.0, lenient, setup).verdict == :passed
  expect judge_wall((_, _) => 0.0, Limits { ..lenient, max_tilt: 17.5 }, setup).verdict == :passed
  judgment = judge_wall((_, _) => 0.0, Limits { ..lenient, max_tilt: 17.4 }, setup)
  expect judgment.verdict == :failed and faults(judgment).is_empty()
}

test "one point out of tolerance fails a patch, unless spikes are allowed" {
  tally = Tally {
    acceptable: 99,
    out_of_tolerance: 1,
    deviation_sum: 9.0,
    lowest: 0.0,
    highest: 9.0,
  }

  flat = Parts { size: 0.0, shift: 0.0, oval: 0.0 }
  expect judge_patch(tally, flat, strict)
    == :faulty(Fault { cause: :local, side: :outward, deviation: 9.0, depth: none })
  expect judge_patch(tally, flat, Limits { ..strict, spikes: 1 }) == :sound
}

test "spikes may be half of a patch's points, and no more" {
  limits = Limits { ..lenient, spikes: 100 }
  expect judge_patch(Tally { acceptable: 5, out_of_tolerance: 5 }, none, limits) == :sound
  expect judge_patch(Tally { acceptable: 5, out_of_tolerance: 6 }, none, limits) is :faulty(_)
}

// Noise can put three points on a circle of any size, and that's enough for a report.
test "a section of another size is refused, or at worst incomplete if its scan is noisy" {
  set_time_limit(120s)
  (seed, noise_bound) = (each(0..8), each(0.0, 0.5))
  cone = each(Cone { bottom_diameter: 1500.0, top_diameter: 1490.0, length: 500.0 }, can)
  setup = Setup { cone, rows: 20, columns: 120, noise_bound, seed }
  scan = blocks(setup.points((_, degrees) => F64(seed) * cos(2.0 * degrees)))
  for share in [0.5, 0.8, 1.25, 1.5, 2.0, 3.0] {
    drawn = Cone {
      ..cone,
      bottom_diameter: cone.bottom_diameter * share,
      top_diameter: cone.top_diameter * share,
    }

    grid = Grid.new(cone.length, 250.0, 24)
    plan = plan_of(drawn, grid, lenient)

    if inspect(scan, plan) is some(found) {
      expect noise_bound > 0.0 and found.judgment.verdict == :incomplete
    }
  }
}

test "a gap comes before a fault" {
  judgment = judge_wall((height, degrees) => if is_in(7, height, degrees) { none } else { 9.0 })
  expect judgment.verdict == :incomplete and not faults(judgment).is_empty()
}

test "a patch that's half hidden on the flank of an oval isn't taken for a dent" {
  limits = Limits { max_dent: 0.3, max_ovalness: 30.0, min_points: 3 }
  judgment = judge_wall(
    (_, degrees) => if 40.0 < degrees < 47.5 { none } else { 7.0 * cos(2.0 * degrees) },
    limits,
  )
  expect judgment.verdict == :passed
}
