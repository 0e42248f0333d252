import cli
import io
import ./cone { Cone, Dimension }
import ./grid { Area, Grid, Sectors }
import ./inspection { Plan, inspect }
import ./parsing { Unit }
import ./points { point_count }
import ./position { Mark }
import ./scan_file { read_scan }
import ./spots { enough_points }
import ./summary { summary }
import ./survey { Bands }
import ./verdict { Limits, MinPoints }
import ./wall_map { wall_map }
import ./work_list { work_list }

type Positive = F64 where 0.0 < it <= F64.max_value(), "must be more than 0"
type NotNegative = F64 where 0.0 <= it <= F64.max_value(), "can't be negative"

// Compares a laser scan of a tower section with the cone on its drawing. Lengths are in
// millimeters. Exits with 0 if the section passes, 1 if it fails, and 3 if the scan is incomplete.
// A CSV scan may begin with a row of column names, of which the first three are x, y and z. In a
// PTS scan, each station's points follow a line with their count, which has to be right.
data Options {
  scan: cli.FileOrDash,    // a line of x, y and z for each point, or - for standard input
  bottom: Dimension,       // the scanned surface's diameter at the bottom end
  top: Dimension,          // its diameter at the top end
  length: Dimension,       // the distance between the ends
  tolerance: Positive,     // how far a point may be from the cone
  max_ovalness: Positive,  // how much a ring's longest and shortest diameters may differ
  max_dent: Positive,      // how far a patch may be from its ring's smooth shape
  // how far the center line may lean from the z axis, or with --find an end from square, in mm/m
  max_tilt: Positive?,
  find: Bool,  // find the section however it lies, and measure its ends
  mark: Mark?,  // with --find, a place by the bottom rim at 0 degrees, in mm
  max_length_error: Positive?,  // with --find, how far the length may be from --length
  max_diameter_error: Positive?,  // with --find, how far each end's diameter may be off
  unit: Unit = :mm,  // the unit of the scan's coordinates
  base: F64?,  // the scan's z at the middle of the bottom end, in mm, if it isn't 0
  ring_height: Dimension = 250.0,  // the most that a patch may measure along the section
  sectors: Sectors = 72,  // how many patches go around it
  // how many points each patch needs; under 50 is for a quick look
  min_points: MinPoints = enough_points,
  spikes: Size = 0,  // how many of a patch's points may be out of tolerance, up to half of them
  stray: Positive = 100.0,  // exclude points further than this from the cone
  end_margin: NotNegative = 0.0,  // exclude this much of each end, as for a flange
  skip: List<Area>,  // exclude the patches at these heights and degrees, as for a door
}
  where stray >= 2.0 * tolerance and stray >= 2.0 * max_dent,
    "--stray must be at least twice --tolerance and --max-dent, or it would hide faults",
    not find or base is none, "--base can't be used with --find, which finds the bottom end",
    find or mark is none, "--mark needs --find",
    find or max_length_error is none, "--max-length-error needs --find",
    find or max_diameter_error is none, "--max-diameter-error needs --find",
    not find or mark is not none or (bottom - top).abs() > 4.0 * tolerance,
    "--find needs --mark, since the diameters differ by four times --tolerance or less"

Options is cli.Cli {
  scan as "SCAN",
  bottom as "--bottom MM",
  top as "--top MM",
  length as "--length MM",
  tolerance as "--tolerance MM",
  max_ovalness as "--max-ovalness MM",
  max_dent as "--max-dent MM",
  mark as "--mark X,Y,Z",
  max_length_error as "--max-length-error MM",
  max_diameter_error as "--max-diameter-error MM",
  unit as "--unit",
  base as "--base MM",
  ring_height as "--ring-height MM",
  stray as "--stray MM",
  end_margin as "--end-margin MM",
  skip as "--skip LOW..HIGH,FROM..TO"
}

fn Options.plan(self) -> Plan {
  Plan {
    cone: Cone { bottom_diameter: @bottom, top_diameter: @top, length: @length },
    position: if @find { :unknown(@mark) } else { :standing(@base else 0.0) },
    grid: Grid.new(@length, @ring_height, @sectors, @end_margin, @skip),
    bands: Bands { tolerance: @tolerance, stray: @stray },
    limits: Limits {
      max_dent: @max_dent,
      max_ovalness: @max_ovalness,
      max_tilt: @max_tilt,
      max_length_error: @max_length_error,
      max_diameter_error: @max_diameter_error,
      min_points: @min_points,
      spikes: @spikes,
    },
  }
}

const bad_input: u8 = 2
const output_lost: u8 = 4

fn main() -> u8 {
  // The scan that was read is inspected once, as the options ask.
  claim inspect.calls.size <= 1
  claim before inspect(scan, plan) {
    any read_scan(_, _) returned read { identical(read, scan) }
      and any Options.plan(_) returned asked { identical(asked, plan) }
  }

  // The exit code is the verdict's, once the report is out.
  claim every inspect(_, _) returned found {
    result == match found {
      none => 2
      some(_) if not io.write_stdout returned _ => 4
      some(inspection) => match inspection.judgment.verdict {
        :passed => 0
        :failed => 1
        :incomplete => 3
      }
    }
  }

  // A plan, a scan or a mark that can't be used gets no verdict's code.
  claim if Options.plan called and not inspect returned _ { result == 2 }

  options = cli.read<Options>("roundness") catch e { return cli.report(e) }
  plan = options.plan() catch problem {
    return cli.report(cli.invalid("roundness", problem.message))
  }

  scan = read_scan(options.scan.path(), options.unit) catch e {
    return io.report(bad_input, "roundness: {e}")
  }

  inspected = inspect(scan, plan) catch e { return io.report(bad_input, "roundness: {e}") }
  suspects: LogLine = if options.find {
    "the diameters and --unit"
  } else {
    "the diameters, --unit and --base"
  }

  inspection = inspected else return io.report(
    bad_input,
    "roundness: found no such cone in a scan of {point_count(scan)} points; check {suspects}",
  )

  report = "{wall_map(inspection)}\n{work_list(inspection)}{summary(inspection)}"
  io.write_stdout(report) catch e {
    return io.report(output_lost, "roundness: the report was lost: {e}")
  }

  inspection.judgment.verdict.exit_code
}
