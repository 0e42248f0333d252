// Finds the flat face of the plate's end in one sector, if the scanner saw it.
//
// A wall's points stop at the end, but a face's all lie on it, and noise carries half of them past.
// So the end is amid them, and not at the furthest.
import ./medians { median }
import ./points { Point }
import ./profiles { Profile }

// A face that scatters by more than this, in millimeters, is rough rather than noisy.
const most_noise = 2.5

// The wall's last point may be the face's furthest, which is within this many standard deviations.
const furthest = 5.0

// `beside` has the points near the end that are off the wall's surface, and `last` the last few
// that are on it. Returns none unless they're level with each other, which a flare or a collar
// isn't.
pub fn amid_face(
  beside: [Point],
  last: [Point],
  profile: Profile,
  step: F64,
  wall_noise: F64,
) -> Point? {
  (end, depth) = (try last.map(point => profile.past(point)).max(), furthest * most_noise)
  face = beside
    .filter(point => profile.past(point) >= end - depth)
    .sorted_by(point => profile.past(point))

  // Whatever runs alongside the wall has as many points just before those.
  with_earlier = beside.count(point => profile.past(point) >= end - 2.0 * depth)
  if 3 * face.size <= 2 * with_earlier { return none }

  middle = (face[(face.size - 1) / 2] + face[face.size / 2]).scale(0.5)
  level = profile.past(middle)
  scatter = 1.5 * median(face.map(point => (profile.past(point) - level).abs()))
  noise = max(wall_noise, min(scatter, most_noise))
  doubt = step + 4.0 * noise / F64(face.size).sqrt()
  if end - furthest * noise - doubt <= level <= end + doubt { middle } else { none }
}
