// Draws the wall unrolled, with a character for each patch and the top ring first.
import ./inspection { Inspection }
import ./verdict { Finding }
import ./wording { fixed }

const margin = 8

const legend = """
  . on the cone    + # outward by over 1/4, 1/2 of the tolerance    - = inward
  D dent   B bulge   O I too far out, in   ? too few points   blank: skipped

  """

pub fn wall_map(inspection: Inspection) -> Text {
  grid = inspection.plan.grid
  var text = "{"mm".pad_start(margin - 1)} {ruler(grid.sectors)} ovalness\n"
  for ring in reverse 0..grid.rings {
    text.add("{fixed(grid.height_at(F64(ring)), 0).pad_start(margin - 1)}|")
    for patch in ring * grid.sectors..(ring + 1) * grid.sectors {
      mean = inspection.centered.survey.patches[patch].mean()
      share = mean.map(found => found.deviation / inspection.plan.bands.tolerance)
      text.add(symbol(inspection.judgment.findings[patch], share))
    }

    text.add("|{ovalness(inspection, ring)}\n")
  }

  text + legend
}

// Each label begins above the sector that its direction is in.
fn ruler(sectors: Int) -> Text {
  var text = "0 deg"
  for degrees in [90, 180, 270] {
    column = degrees * sectors / 360
    if column > text.size { text = text.pad_end(column) + "{degrees}" }
  }

  text.pad_end(sectors)
}

// `share` is the patch's mean deviation, divided by the tolerance.
fn symbol(finding: Finding, share: F64?) -> Str {
  match finding {
    :skipped => " "
    :thin => "?"
    :sound => shade(share else panic("a sound patch has points"))
    :faulty(fault) => match (fault.cause, fault.side) {
      (:local, :inward) => "D"
      (:local, :outward) => "B"
      (_, :inward) => "I"
      (_, :outward) => "O"
    }
  }
}

fn shade(share: F64) -> Str {
  if share.abs() <= 0.25 { return "." }
  if share.abs() <= 0.5 {
    return if share > 0.0 { "+" } else { "-" }
  }

  if share > 0.0 { "#" } else { "=" }
}

fn ovalness(inspection: Inspection, ring: Int) -> Text {
  shape = inspection.centered.shapes[ring] else return ""
  flag = if inspection.plan.limits.is_too_oval(shape) { " !" } else { "" }
  fixed(shape.ovalness(), 1).pad_start(6) + flag
}

test ruler {
  12 => "0 deg 180   "
  24 => "0 deg 90    180   270   "
}
