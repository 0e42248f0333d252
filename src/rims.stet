// Fits the plane of an end to where the wall stops in each sector.
import math { tau }
import parallel
import vectors { Vec3, vec3 }
import ./cone { unit }
import ./faces { amid_face }
import ./gauge { Reading }
import ./lips { Lip, Spacing }
import ./medians { median, select }
import ./planes { Plane }
import ./points { Point }
import ./pose { Pose }
import ./profiles { Profile, fit_profile }

// A circle in the scan. If it has no step, it's just a guess, from which nothing is measured.
pub data Rim { middle: Point, outward: Vec3<F64>, radius: F64, step: F64? }

pub fn Rim.distance_to(self, place: Point) -> F64 {
  offset = place - @middle
  offset.dot(@outward).hypot(offset.cross(@outward).length() - @radius)
}

// The rim at the pose's upper end, given the lips of those sectors that have one.
pub fn Rim.of(lips: [Lip], sectors: Size, pose: Pose, tolerance: F64) -> Rim? {
  if lips.is_empty() { return none }

  // Which of a sector's points is the furthest depends on the profile, so that's fitted twice.
  quorum = (2 * sectors).ceil_div(3)
  var edges = parallel.map(lips, lip => edge_of(lip, Profile {}, pose))
  var plane = Plane { height: median(edges.map(edge => edge.z)) }, step: F64? = none
  spacings = lips.filter_map(lip => lip.spacing)
  if lips.size >= quorum and 2 * spacings.size > sectors {
    usual = Spacing {
      step: median(spacings.map(spacing => spacing.step)),
      shortfall: median(spacings.map(spacing => spacing.shortfall)),
    }

    rough = fit_profile(edges, quorum, usual)
    edges =
      parallel.map(lips, lip => face_of(lip, rough, pose, usual) else edge_of(lip, rough, pose))
    profile = fit_profile(edges, quorum, usual)
    if profile.miss(edges, quorum) <= usual.step + tolerance / 2.0 { step = usual.step }
    plane = Plane { ..profile.plane, height: profile.plane.height + usual.shortfall }
  }

  Rim {
    middle: pose.origin + pose.axes.up.scale(plane.height),
    outward: unit(pose.axes.to_scan(vec3(-plane.slope_0, -plane.slope_90, 1.0))),
    radius: pose.radius_at(plane.height) + median(lips.map(lip => lip.level)),
    step,
  }
}

// The point at which a lip ends, as seen from a profile. It's along the pose's axes, as planes are.
fn edge_of(lip: Lip, profile: Profile, pose: Pose) -> Point {
  distances = lip.readings.map(reading => profile.past(point_of(reading, pose)))
  var shuffled = copy distances
  furthest = select(edit shuffled, distances.size - 1 - lip.past_the_end)
  point_of(lip.readings[distances.find(furthest) else panic("it's one of them")], pose)
}

// A face is at the very end. So that it can stand among edges, it's set back as far as they are.
fn face_of(lip: Lip, profile: Profile, pose: Pose, usual: Spacing) -> Point? {
  face = try lip.face
  beside = face.beside.map(reading => point_of(reading, pose))
  last = face.last.map(reading => point_of(reading, pose))
  middle = try amid_face(beside, last, profile, usual.step, face.noise)
  middle - vec3(0.0, 0.0, usual.shortfall)
}

fn point_of(reading: Reading, pose: Pose) -> Point {
  (height, angle) = (F64(reading.height), F64(reading.direction) * tau)
  radius = pose.radius_at(height) + F64(reading.deviation)
  vec3(radius * angle.cos(), radius * angle.sin(), height)
}
