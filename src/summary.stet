// The report's figures for the section as a whole, and its verdict.
import unicode
import ./gauge { error_on_wall }
import ./inspection { Inspection }
import ./spots { enough_points }
import ./verdict { Verdict }
import ./wording { bearing, fixed, heights, signed }

pub fn summary(inspection: Inspection) -> Text {
  // There's a warning just above the verdict exactly when a patch is doubtful.
  claim before unicode.format_table(rows, _) {
    (rows[rows.size - 2][0] == "Warning") == (inspection.judgment.doubtful > 0)
  }

  survey = inspection.centered.survey
  counts = [
    "{survey.acceptable().with_commas()} acceptable",
    "{survey.out_of_tolerance().with_commas()} out of tolerance",
    "{survey.excluded().with_commas()} excluded",
  ]
  reasons = [
    "{survey.strays.with_commas()} off the wall",
    "{survey.beyond_ends.with_commas()} beyond the ends",
    "{survey.skipped.with_commas()} in skipped patches",
  ]

  var rows: List<List<Text>> = [
    ["Points", "{inspection.scanned.with_commas()}: {counts.join(", ")}"],
    ["Excluded", reasons.join(", ")],
    ["Center line", center_line(inspection)],
    ["Tilt", tilt(inspection)],
    ["Ovalness", ovalness(inspection)],
    ["Deviation", deviation(inspection)],
  ]

  if inspection.judgment.doubtful > 0 {
    rows.push(["Warning", warning(inspection.judgment.doubtful)])
  }

  rows.push(["Verdict", verdict_text(inspection.judgment.verdict)])
  unicode.format_table(rows, [])
}

fn center_line(inspection: Inspection) -> Text {
  centered = inspection.centered
  bottom = centered.line.bottom
  state = if centered.is_settled { "settled" } else { "NOT SETTLED" }
  "from x {fixed(bottom.x, 1)}, y {fixed(bottom.y, 1)} mm, {state} after {centered.rounds} rounds"
}

fn tilt(inspection: Inspection) -> Text {
  (line, limits) = (inspection.centered.line, inspection.plan.limits)
  var text = "{fixed(line.tilt(), 2)} mm/m"
  if line.tilt().round_to(2) > 0.0 { text += " toward {bearing(line.tilt_direction_degrees())}" }
  if limits.max_tilt is some(limit) { text += against(limits.is_too_tilted(line), "{limit} mm/m") }
  text
}

fn ovalness(inspection: Inspection) -> Text {
  (plan, shapes) = (inspection.plan, inspection.centered.shapes)
  ring = shapes.find_max_by(shape => shape?.ovalness() else -1.0) else panic("a grid has rings")
  shape = shapes[ring] else return "not measured"

  diameter = 2.0 * plan.cone.radius_at(plan.grid.height_at(F64(ring) + 0.5))
  amount = "{fixed(shape.ovalness(), 2)} mm ({fixed(100.0 * shape.ovalness() / diameter, 2)}%)"
  "{amount} at {heights(plan.grid, ring, 1)}, widest at {bearing(shape.long_axis_degrees(), 180.0)}"
    + against(plan.limits.is_too_oval(shape), "{plan.limits.max_ovalness} mm")
}

fn against(is_over: Bool, limit: Str) -> Text {
  if is_over { ", OVER the limit of {limit}" } else { ", within {limit}" }
}

fn deviation(inspection: Inspection) -> Text {
  seen = inspection.centered.survey.patches.filter(tally => tally.points() > 0)
  lowest = seen.map(tally => F64(tally.lowest)).min() else return "not measured"
  highest = seen.map(tally => F64(tally.highest)).max() else return "not measured"

  error = (error_on_wall(inspection.plan.cone, max(highest, 0.0)) * 1000.0).ceil() / 1000.0
  "{signed(lowest)} to {signed(highest)} mm, with a rounding error of at most {fixed(error, 3)} mm"
}

fn warning(doubtful: Size) -> Text {
  count = doubtful.with_noun("patch", "patches")
  "{count} with fewer than {enough_points} points or an empty quarter could hide a dent"
}

table verdict_text(verdict: Verdict) -> Str {
  :passed     => "PASS"
  :failed     => "FAIL"
  :incomplete => "INCOMPLETE: the scan can't show that the section is within its tolerances"
}
