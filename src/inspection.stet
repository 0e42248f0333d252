// A whole check, from a scan's points to the verdict.
import ./centering { Centered, center }
import ./cone { CenterLine, Cone }
import ./ends { Ends, measure_ends }
import ./finding { Found, find_section }
import ./first_guess { guess_center_line }
import ./gauge { Gauge }
import ./grid { Grid, quarters }
import ./points { Block, point_count }
import ./position { Position }
import ./spots { look_closely }
import ./survey { Bands, Counter, has_point_in }
import ./too_long/signs { goes_past_an_end, look_for_signs }
import ./verdict { Judgment, Limits, are_within, judge }

// What the inspector asks for.
pub data Plan { cone: Cone, position: Position, grid: Grid, bands: Bands, limits: Limits }

// Only a section that had to be found has its ends measured.
pub data Inspection {
  plan: Plan,
  scanned: Int,
  centered: Centered,
  ends: Ends?,
  judgment: Judgment,
}

// Returns none if the scan has nothing like the cone in it.
pub fn inspect(scan: [Block], plan: Plan) -> Inspection? {
  // Every point is counted exactly once.
  claim if succeeds
      and result is some(Inspection { centered: Centered { survey, .. }, scanned, .. }) {
    survey.counted() == scan.sum(block => block.size()) and scanned == survey.counted()
  }

  // Going by the scan itself, no required patch of a section that passes has too few points, or too
  // many that are out of tolerance.
  claim if succeeds and result is some(inspection) and inspection.judgment.verdict is :passed {
    every patch, is_required in plan.grid.is_required {
      if is_required {
        points_in(scan, plan, inspection.centered.line, Counter { patch, only_out: false })
            >= plan.limits.min_points
          and points_in(scan, plan, inspection.centered.line, Counter { patch, only_out: true })
            <= plan.limits.spikes
      }
    }
  }

  // Only a quick look has a warning. If a section passes without one, each required patch has 50
  // points, and one in each quarter that no skipped area overlaps.
  claim if succeeds
      and result is some(Inspection { centered: Centered { line, .. }, judgment, .. }) {
    (plan.limits.min_points < 50 or judgment.doubtful == 0)
      and if judgment.verdict is :passed and judgment.doubtful == 0 {
        every patch, is_required in plan.grid.is_required {
          if is_required {
            points_in(scan, plan, line, Counter { patch, only_out: false }) >= 50
              and every quarter in 0..quarters {
                plan.grid.excuses(patch, quarter)
                  or has_point_in(
                    scan,
                    patch * quarters + quarter,
                    Gauge.new(plan.cone, line),
                    plan.grid,
                    plan.bands,
                  )
              }
          }
        }
      } else {
        true
      }
  }

  // Whatever the limits allow, at least half of each required patch's points are within tolerance.
  claim if succeeds and result is some(inspection) and inspection.judgment.verdict is :passed {
    every patch, is_required in plan.grid.is_required {
      if is_required {
        2 * points_in(scan, plan, inspection.centered.line, Counter { patch, only_out: true })
          <= points_in(scan, plan, inspection.centered.line, Counter { patch, only_out: false })
      }
    }
  }

  // A section that had to be found passes only with all five figures measured, and within their
  // limits by their whole margins.
  claim if succeeds and result is some(inspection) {
    match inspection.ends {
      none => plan.position is :standing(_)
      some(ends) => plan.position is :unknown(_)
        and (inspection.judgment.verdict is not :passed or are_within(ends, plan.limits))
    }
  }

  // No section passes once wall was found past an end, or its length measured over a ring too long.
  claim if succeeds and result is some(inspection) and inspection.judgment.verdict is :passed {
    match inspection.ends {
      none => any goes_past_an_end(seen, _, at, _, _, _) returned goes_past {
        identical(seen, scan) and identical(at, inspection.centered) and not goes_past
      }
      some(ends) => ends.length is some(length) and not (length.error > plan.grid.ring_height())
    }
  }

  // The judgment is that of what's reported, against the plan's own limits.
  claim if succeeds and result is some(inspection) {
    identical(inspection.plan, plan)
      and any judge(centered, _, ends, grid, limits, _) returned judgment {
        identical(
          (centered, ends, judgment),
          (inspection.centered, inspection.ends, inspection.judgment),
        ) and identical((grid, limits), (plan.grid, plan.limits))
      }
  }

  // It goes by the signs of being too long that the same scan, ends and plan show.
  claim if succeeds and result is some(inspection) {
    any look_for_signs(seen, _, centered, ends, grid, _, min_points) returned signs {
      identical(
        (centered, ends, signs),
        (inspection.centered, inspection.ends, inspection.judgment.too_long),
      )
        and identical(seen, scan)
        and identical((grid, min_points), (plan.grid, plan.limits.min_points))
    }
  }

  // A section that passes got a close look, and no required patch has a spot that's too deep.
  claim if succeeds and result is some(inspection) and inspection.judgment.verdict is :passed {
    any look_closely(seen, _, at, _, _, least_depth) returned look {
      identical(seen, scan)
        and identical(at.line, inspection.centered.line)
        and identical(least_depth, plan.limits.flank_depth())
        and every patch, spot in look.spots {
          if plan.grid.is_required.get(patch) == true and spot is some(depth) {
            depth.abs() <= plan.limits.max_dent
          }
        }
    }
  }

  (guess, found) = try locate(scan, plan)
  clear_height = found?.clear_height() else F64.infinity()
  by_patches = center(scan, plan.cone, guess, plan.grid, plan.bands, clear_height)
  look = look_closely(scan, plan.cone, by_patches, plan.grid, plan.bands, plan.limits.flank_depth())
  centered = Centered { ..by_patches, shapes: look.shapes }
  ends = found.map(section => measure_ends(section, centered, plan.cone, plan.grid))
  too_long =
    look_for_signs(scan, plan.cone, centered, ends, plan.grid, plan.bands, plan.limits.min_points)
  judgment = judge(centered, look.spots, ends, plan.grid, plan.limits, too_long)
  Inspection { plan, scanned: point_count(scan), centered, ends, judgment }
}

fn locate(scan: [Block], plan: Plan) -> (CenterLine, Found?)? {
  match plan.position {
    :standing(base) => (try guess_center_line(scan, plan.cone, base), none)
    :unknown(mark) => {
      found = try find_section(scan, plan.cone, mark, plan.grid, plan.bands)
      (found.line, found)
    }
  }
}

spec fn points_in(scan: [Block], plan: Plan, line: CenterLine, counter: Counter) -> Int {
  counter.of_scan(scan, Gauge.new(plan.cone, line), plan.grid, plan.bands)
}
