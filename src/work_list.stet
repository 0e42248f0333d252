// Lists the places to reroll, and those to scan again.
import unicode
import ./grid { Grid }
import ./inspection { Inspection }
import ./places { Place, find_places, times_listed }
import ./verdict { Cause, Judgment, Side, is_unmeasured }
import ./wording { fixed, heights, signed }

type Row = List<Text>

pub fn work_list(inspection: Inspection) -> Text {
  work = work_for(inspection.judgment, inspection.plan.grid)
  reroll = oval_rows(inspection) + work.reroll.map(place => fault_row(inspection, place))
  var rescan = unmeasured_rows(inspection) + work.rescan.map(place => thin_row(inspection, place))
  if inspection.judgment.too_long.has_any() {
    advice = if inspection.ends is none { "check --length and --base" } else { "check --length" }
    rescan.push(row("too long", "past the ends", "all around", advice))
  }

  is_complete = inspection.judgment.verdict is not :incomplete
  section(if is_complete { "Reroll" } else { "Reroll, if a complete scan agrees" }, reroll)
    + section("Scan again", rescan)
}

data Work { reroll: List<Place> = [], rescan: List<Place> = [] }

fn work_for(judgment: Judgment, grid: Grid) -> Work {
  // Each faulty patch is to be rerolled once, each thin one scanned again once, and no other is.
  claim every patch, finding in judgment.findings {
    times_listed(result.reroll, patch) == Int(finding is :faulty(_))
      and times_listed(result.rescan, patch) == Int(finding is :thin)
  }

  places = find_places(judgment.findings, judgment.flanks, grid)
  var work = Work {}
  for done, place in places {
    invariant every patch, finding in judgment.findings {
      times_listed(work.reroll, patch)
          == (if finding is :thin { 0 } else { times_listed(places[..done], patch) })
        and times_listed(work.rescan, patch)
          == (if finding is :thin { times_listed(places[..done], patch) } else { 0 })
    }

    is_thin = judgment.findings[place.patches[0]] is :thin
    prove every patch, finding in judgment.findings {
      if (finding is :thin) != is_thin { place.patches.count(other => other == patch) == 0 }
    }

    if is_thin { work.rescan.push(place) } else { work.reroll.push(place) }
  }

  work
}

fn section(title: Str, rows: [Row]) -> Text {
  if rows.is_empty() { return "" }
  lines = unicode.format_table(rows, []).lines().map(line => "  {line}\n")
  "{title}\n{lines.join("")}\n"
}

// Returns the start and the end of each run of rings that `is_picked` is true of.
fn ring_runs(grid: Grid, is_picked: fn(Int) -> Bool) -> List<(Int, Int)> {
  var runs = List<(Int, Int)>()
  for ring in 0..grid.rings {
    if not is_picked(ring) { continue }
    if runs.last() is some((start, end)) and end == ring {
      runs[runs.size - 1] = (start, ring + 1)
    } else {
      runs.push((ring, ring + 1))
    }
  }

  runs
}

fn oval_rows(inspection: Inspection) -> List<Row> {
  (plan, shapes) = (inspection.plan, inspection.centered.shapes)
  runs =
    ring_runs(plan.grid, ring => shapes[ring] is some(shape) and plan.limits.is_too_oval(shape))
  runs.map(((start, end)) => {
    worst =
      shapes[start..end].filter_map(shape => shape?.ovalness()).max() else panic("a run has rings")
    row(
      "too oval",
      heights(plan.grid, start, end - start),
      "all around",
      "diameters differ by {fixed(worst, 2)} mm",
    )
  })
}

fn unmeasured_rows(inspection: Inspection) -> List<Row> {
  grid = inspection.plan.grid
  runs = ring_runs(grid, ring => any sector in 0..grid.sectors {
    is_unmeasured(inspection.centered, grid, ring * grid.sectors + sector)
  })

  runs.map(((start, end)) => {
    row(
      "no shape",
      heights(grid, start, end - start),
      "all around",
      "over a third is unseen or skipped",
    )
  })
}

fn thin_row(inspection: Inspection, place: Place) -> Row {
  count = place.patches.size.with_noun("patch", "patches")
  limits = inspection.plan.limits
  var detail = "{count} with fewer than {limits.min_points}"
  if not limits.is_quick_look() { detail += " or an empty quarter" }
  place_row("too few points", place, inspection.plan.grid, detail)
}

fn fault_row(inspection: Inspection, place: Place) -> Row {
  faults = place.patches.filter_map(patch => {
    if inspection.judgment.findings[patch] is :faulty(fault) { fault } else { none }
  })

  worst = faults.max_by(fault => if fault.side is :outward {
    fault.deviation
  } else {
    -fault.deviation
  }) else panic("a faulty place has faults")

  out = place.patches.sum(patch => inspection.centered.survey.patches[patch].out_of_tolerance)
  var detail = "worst {signed(worst.deviation)} mm, {out.with_noun("point")} out"
  if faults.filter_map(fault => fault.depth).max() is some(depth) {
    detail += ", {fixed(depth, 2)} mm {if worst.side is :inward { "deep" } else { "high" }}"
  }

  place_row(fault_name(worst.cause, worst.side), place, inspection.plan.grid, detail)
}

table fault_name(cause: Cause, side: Side) -> Str {
  :local   | :inward  => "dent"
  :local   | :outward => "bulge"
  :oval    | :inward  => "oval, flat side"
  :oval    | :outward => "oval, wide side"
  :size    | :inward  => "too narrow"
  :size    | :outward => "too wide"
  :bend    | :inward  => "bent inward"
  :bend    | :outward => "bent outward"
  :unknown | :inward  => "too far in"
  :unknown | :outward => "too far out"
}

fn place_row(name: Str, place: Place, grid: Grid, detail: Str) -> Row {
  extent = place.extent(grid)
  last_sector = (extent.first_sector + extent.sectors - 1) % grid.sectors
  (from, to) = (grid.degrees_at(F64(extent.first_sector)), grid.degrees_at(F64(last_sector + 1)))
  around = if extent.sectors == grid.sectors {
    "all around"
  } else {
    "{from.round_to(1)}..{to.round_to(1)} deg"
  }

  row(name, heights(grid, extent.first_ring, extent.rings), around, detail)
}

fn row(name: Str, heights_text: Str, around: Str, detail: Str) -> Row {
  [name, heights_text, around, detail]
}
