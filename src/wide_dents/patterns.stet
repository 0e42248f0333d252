// Explains a ring that's seen all the way around by several dents, or by waves and a dent.
//
// Either can bend a strip's shape by as much as a dent is deep, and each can pass for the other.
// Telling them apart takes a closer fit than a strip's noise allows, so that's done on the mean of
// a ring's strips. Each strip then only adjusts what was found.
import ./bumps { most_dents, reach_of }
import ./circuits { Circuit, at_spokes, circuit_of, spokes }
import ./clearings { from_clear_ovals }
import ./ring_fits { FittedDent, RingFit, guess_dents }
import ../medians { median }
import ../shape { Shape, fit_ring }
import ../survey { Mean }

// The oval is the one that the ring has without its dents.
pub type Pattern {
  fit: RingFit,
  pub readonly oval: Shape,
  pub readonly crest_allowance: FittedDent?,
}

// Takes each strip's samples, in order of direction, and the variance of their noise.
pub fn Pattern.of(strips: [[Mean]], variances: [F64]) -> Pattern? {
  var sums = [0.0; spokes], counts = [0.0; spokes]
  for samples in strips {
    for spoke, seen in at_spokes(samples) {
      sums[spoke] += seen else continue
      counts[spoke] += 1.0
    }
  }

  if counts.has(0.0) { return none }
  variance = variances.sum() / F64(variances.size) * F64(spokes) / counts.sum()
  fit = try explain(circuit_of(spoke => sums[spoke] / counts[spoke]), variance)
  oval = try fit_ring(fit.smoothed().map(sample => some(sample)))
  Pattern { crest_allowance: crest_allowance_for(fit), oval, fit }
}

// Where a strip has no samples, it's taken to be like its ring.
pub fn Pattern.taken_out_of(self, samples: [Mean]) -> List<Mean> {
  (own, ring) = (at_spokes(samples), @fit.deviations)
  differences = List.filled_by(spokes, spoke => own[spoke].map(seen => seen - F64(ring[spoke])))
  usual = median(differences.filter_map(difference => difference) + [0.0])
  deviations = circuit_of(spoke => F64(ring[spoke]) + (differences[spoke] else usual))
  RingFit.new(deviations, @fit.waviness).with_dents(@fit.dents).smoothed()
}

// A spot can miss a tenth of a dent's own height, which on the crest of a wave is a larger share
// of its depth. Adding this to the wall makes it miss nearly as much of the crest.
fn crest_allowance_for(fit: RingFit) -> FittedDent? {
  [dent] = fit.dents else return none
  crest = fit.wave_at(dent.bump.middle)
  if crest * dent.height < 0.0 { FittedDent { ..dent, height: -0.08 * crest } } else { none }
}

// A dent that's any wider is nearly all size and ovalness.
const widest_reach = reach_of(180.0)

// These are in multiples of the misfit that noise alone would leave.
const worth_explaining = 3.0
const room_for_noise = 1.5

// These are shares of the plain oval's misfit, since even with no noise a dent isn't quite a bump.
const room_for_form = 0.02
const lead_over_lone_dent = 0.002

// These are in variances. Fitting one more figure to noise gains about one.
const lead_over_ripples = 16.0
const cost_of_a_figure = 4.0

// Returns none unless several dents, or waves, explain nearly all that the noise doesn't.
fn explain(deviations: Circuit, variance: F64) -> RingFit? {
  (oval, noise) = (RingFit.new(deviations, :oval), F64(spokes) * variance)
  if not (oval.misfit > worth_explaining * noise) { return none }
  close_enough = room_for_noise * noise + room_for_form * oval.misfit

  wavy = RingFit.new(deviations, :wavy)
  var fits: List<RingFit> = [wavy, wavy.with_dents(guess_dents(wavy.rest, 1))]

  // A strip finds a lone dent by itself.
  guesses = from_clear_ovals(oval.rest).map(distances => guess_dents(distances, most_dents))
  lone = oval.with_dents((try guesses.first())[..1], widest_reach)
  if lone.misfit > close_enough {
    // Dents can mimic gentle ripples, and would be far deeper.
    rippled = RingFit.new(deviations, :rippled)
    to_beat = min(close_enough, rippled.misfit - lead_over_ripples * variance)
    for dents in guesses {
      for count in reverse 2..=most_dents {
        fit = oval.with_dents(dents[..count])
        if not (fit.misfit <= to_beat) { break }
        fits.push(fit)
      }
    }
  }

  // Waves can mimic one very wide dent, and would be shallower.
  best = try fits.filter(fit => fit.misfit <= close_enough).min_by(fit => cost(fit, variance))
  lead = lead_over_lone_dent * oval.misfit
  if cost(best, variance) + lead < cost(lone, variance) { best } else { none }
}

// Each figure that's fitted has to explain clearly more than noise would let it. A dent has three.
fn cost(fit: RingFit, variance: F64) -> F64 {
  fit.misfit + cost_of_a_figure * F64(fit.waviness.wave_count + 3 * fit.dents.size) * variance
}
