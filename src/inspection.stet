// A whole check, from a scan's points to the verdict.
import ./centering { Centered, center }
import ./cone { Cone }
import ./grid { Grid }
import ./points { Block, point_count }
import ./survey { Bands }
import ./verdict { Judgment, Limits, judge }

// What the inspector asks for. `base` is the scan's z at the middle of the bottom end.
pub data Plan { cone: Cone, base: F64, grid: Grid, bands: Bands, limits: Limits }

pub data Inspection { plan: Plan, scanned: Int, centered: Centered, judgment: Judgment }

// Returns none if the scan has nothing like the cone in it.
pub fn inspect(scan: [Block], plan: Plan) -> Inspection? {
  centered = try center(scan, plan.cone, plan.base, plan.grid, plan.bands)
  judgment = judge(centered, plan.grid, plan.limits)
  Inspection { plan, scanned: point_count(scan), centered, judgment }
}
