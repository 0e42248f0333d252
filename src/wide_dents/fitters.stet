// Chooses how wide dents are taken out of a ring's strips, before each is given a shape.
//
// A shape bends into a wide dent, by over half its depth if the dent is shallow or beside a door.
// No sample then misses the shape by much, so weighting them doesn't help. Instead, dents are
// fitted together with the shape, in one of two ways. Neither can do the other's job.
import ../shape { Shape }
import ../survey { Mean }
import ./patterns { Pattern }
import ./strip_fits { without_wide_dents }

pub type Fitter =
  // The ring's dents and waves are fitted all at once, which tells apart those that could pass for
  // each other. That needs a ring that's seen all the way around, and a very close fit.
  | by_ring(Pattern)
  // Each strip is searched for one dent after another. That suits a lone dent, and works beside a
  // door or a shadow.
  | by_strip

// Takes each strip's samples, in order of direction, and the variance of their noise.
pub fn Fitter.for_ring(strips: [[Mean]], variances: [F64]) -> Fitter {
  if Pattern.of(strips, variances) is some(pattern) { :by_ring(pattern) } else { :by_strip }
}

// Returns a strip's samples without their wide dents or waves, or none if it found neither.
pub fn Fitter.smoothed(self, samples: [Mean], variance: F64) -> List<Mean>? {
  match self {
    :by_ring(pattern) => pattern.taken_out_of(samples)
    :by_strip => without_wide_dents(samples, variance)
  }
}

// The shape for a strip that's too little seen to have its own.
pub fn Fitter.fallback_shape(self) -> Shape? {
  match self {
    :by_ring(pattern) => pattern.oval
    :by_strip => none
  }
}

// Deepens a dent that lies on the crest of a wave. Only a ring's fit knows of waves.
pub fn Fitter.allow_for_crest(self, directions: [F64], edit deviations: [F64]) {
  if self is :by_ring(pattern) and pattern.crest_allowance is some(dent) {
    for cell, direction in directions { deviations[cell] += dent.height * dent.bump.at(direction) }
  }
}
