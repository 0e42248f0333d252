import cli
import io
import ./points
import ./scan_file

// Compares a laser scan of a tower section with the cone on its drawing.
data Options {
  scan: cli.FileOrDash,     // a line of x, y and z for each point, or - for standard input
  unit: points.Unit = :mm,  // the unit of the scan's coordinates
}

Options is cli.Cli { scan as "SCAN", unit as "--unit" }

const bad_input: u8 = 2

fn main() -> u8 {
  options = cli.read<Options>("roundness") catch e { return cli.report(e) }
  scan = scan_file.read_scan(options.scan.path(), options.unit) catch e {
    return io.report(bad_input, "roundness: {e}")
  }

  Console.print("{points.point_count(scan)} points")
  0
}
