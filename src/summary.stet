// The report's figures for the section as a whole, and its verdict.
import unicode
import ./ends { EndFigures, Ends, Figure, Standing }
import ./gauge { error_on_wall }
import ./inspection { Inspection, Plan }
import ./points { Point }
import ./spots { enough_points }
import ./verdict { Verdict }
import ./wording { bearing, fixed, heights, signed }

pub fn summary(inspection: Inspection) -> Text {
  // There's a warning just above the verdict exactly when a patch is doubtful.
  claim before unicode.format_table(rows, _) {
    (rows[rows.size - 2][0] == "Warning") == (inspection.judgment.doubtful > 0)
  }

  survey = inspection.centered.survey
  counts = [
    "{survey.acceptable().with_commas()} acceptable",
    "{survey.out_of_tolerance().with_commas()} out of tolerance",
    "{survey.excluded().with_commas()} excluded",
  ]
  reasons = [
    "{survey.strays.with_commas()} off the wall",
    "{survey.beyond_ends.with_commas()} beyond the ends",
    "{survey.skipped.with_commas()} in skipped patches",
  ]

  var rows: List<List<Text>> = [
    ["Points", "{inspection.scanned.with_commas()}: {counts.join(", ")}"],
    ["Excluded", reasons.join(", ")],
    ["Center line", center_line(inspection)],
  ]

  match inspection.ends {
    some(ends) => rows.append(end_rows(ends, inspection.plan))
    none => rows.push(["Tilt", tilt(inspection)])
  }

  rows.push(["Ovalness", ovalness(inspection)])
  rows.push(["Deviation", deviation(inspection)])
  if inspection.judgment.doubtful > 0 {
    rows.push(["Warning", warning(inspection.judgment.doubtful)])
  }

  rows.push(["Verdict", verdict_text(inspection.judgment.verdict)])
  unicode.format_table(rows, [])
}

fn center_line(inspection: Inspection) -> Text {
  centered = inspection.centered
  bottom = centered.line.bottom
  state = if centered.is_settled { "settled" } else { "NOT SETTLED" }
  course = match inspection.ends {
    some(ends) => "{coordinates(bottom)} to {coordinates(ends.top_middle)}"
    none => "x {fixed(bottom.x, 1)}, y {fixed(bottom.y, 1)}"
  }

  "from {course} mm, {state} after {centered.rounds} rounds"
}

fn coordinates(point: Point) -> Text {
  "x {fixed(point.x, 1)}, y {fixed(point.y, 1)}, z {fixed(point.z, 1)}"
}

fn end_rows(ends: Ends, plan: Plan) -> List<List<Text>> {
  (cone, limits) = (plan.cone, plan.limits)
  [
    ["Length", length(ends.length, cone.length, limits.max_length_error)],
    ["Bottom size", size(ends.bottom.size, cone.bottom_diameter, limits.max_diameter_error)],
    ["Top size", size(ends.top.size, cone.top_diameter, limits.max_diameter_error)],
    ["Bottom tilt", end_tilt(ends.bottom, limits.max_tilt)],
    ["Top tilt", end_tilt(ends.top, limits.max_tilt)],
  ]
}

fn length(measured: Figure?, drawn: F64, limit: F64?) -> Text {
  figure = measured else return "not measured"
  "{dimension(figure, drawn)}, give or take {fixed(figure.margin, 1)}{held_to(figure, limit, "mm")}"
}

fn size(measured: Figure?, drawn: F64, limit: F64?) -> Text {
  figure = measured else return "not measured"
  dimension(figure, drawn) + held_to(figure, limit, "mm")
}

fn dimension(figure: Figure, drawn: F64) -> Text {
  "{fixed(drawn + figure.error, 1)} mm ({signed(figure.error, 1)})"
}

fn end_tilt(end: EndFigures, limit: F64?) -> Text {
  figure = end.tilt else return "not measured"
  var text = "{fixed(figure.error, 2)} mm/m, give or take {fixed(figure.margin, 2)}"
  if figure.error.round_to(2) > 0.0 { text += ", longest at {bearing(end.longest_degrees)}" }
  text + held_to(figure, limit, "mm/m")
}

fn held_to(figure: Figure, limit: F64?, unit: Str) -> Text {
  if limit is some(most) { standing_text(figure.against(most), "{most} {unit}") } else { "" }
}

fn tilt(inspection: Inspection) -> Text {
  (line, limits) = (inspection.centered.line, inspection.plan.limits)
  var text = "{fixed(line.tilt(), 2)} mm/m"
  if line.tilt().round_to(2) > 0.0 { text += " toward {bearing(line.tilt_direction_degrees())}" }
  if limits.max_tilt is some(limit) { text += against(limits.is_too_tilted(line), "{limit} mm/m") }
  text
}

fn ovalness(inspection: Inspection) -> Text {
  (plan, shapes) = (inspection.plan, inspection.centered.shapes)
  ring = shapes.find_max_by(shape => shape?.ovalness() else -1.0) else panic("a grid has rings")
  shape = shapes[ring] else return "not measured"

  diameter = 2.0 * plan.cone.radius_at(plan.grid.height_at(F64(ring) + 0.5))
  amount = "{fixed(shape.ovalness(), 2)} mm ({fixed(100.0 * shape.ovalness() / diameter, 2)}%)"
  "{amount} at {heights(plan.grid, ring, 1)}, widest at {bearing(shape.long_axis_degrees(), 180.0)}"
    + against(plan.limits.is_too_oval(shape), "{plan.limits.max_ovalness} mm")
}

fn against(is_over: Bool, limit: Str) -> Text {
  standing_text(if is_over { :over } else { :within }, limit)
}

fn standing_text(standing: Standing, limit: Str) -> Text {
  match standing {
    :within => ", within {limit}"
    :too_close => ", TOO CLOSE to the limit of {limit}"
    :over => ", OVER the limit of {limit}"
  }
}

fn deviation(inspection: Inspection) -> Text {
  seen = inspection.centered.survey.patches.filter(tally => tally.points() > 0)
  lowest = seen.map(tally => F64(tally.lowest)).min() else return "not measured"
  highest = seen.map(tally => F64(tally.highest)).max() else return "not measured"

  error = (error_on_wall(inspection.plan.cone, max(highest, 0.0)) * 1000.0).ceil() / 1000.0
  "{signed(lowest)} to {signed(highest)} mm, with a rounding error of at most {fixed(error, 3)} mm"
}

fn warning(doubtful: Size) -> Text {
  count = doubtful.with_noun("patch", "patches")
  "{count} with fewer than {enough_points} points or an empty quarter could hide a dent"
}

table verdict_text(verdict: Verdict) -> Str {
  :passed     => "PASS"
  :failed     => "FAIL"
  :incomplete => "INCOMPLETE: the scan can't show that the section is within its tolerances"
}
