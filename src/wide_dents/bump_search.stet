// Searches for the bump that best explains some deviations, trying eight neighboring bumps at once.
//
// What a bump comes to at each sample is only worked out once, and so is how much of it the curves
// that have been fitted already can mimic.
import ./bumps { Bump, reach_of }

// In degrees.
const widths: [F64; 7] = [50.0, 44.0, 38.0, 32.0, 24.0, 18.0, 12.0]

const lanes = 8
type Row = [F64; lanes]

// Neighboring bumps of one width. Each takes the samples from its start on, just inside its rim.
data Batch { middles: Row = [0.0; lanes], starts: Row = [0.0; lanes], reach: F64 }

const batches: List<Batch> = widths.flat_map(width => batches_of(width))

// Bumps are tried a sixteenth of their width apart. The last is repeated to fill its batch.
fn batches_of(width: F64) -> List<Batch> {
  count = (16.0 * 360.0 / width).round().to_int() else panic("a width is positive")
  List.filled_by(count.ceil_div(lanes), index => {
    var batch = Batch { reach: reach_of(width) }
    for k in 0..lanes {
      batch.middles[k] = F64(min(index * lanes + k, count - 1)) / F64(count)
      batch.starts[k] = (batch.middles[k] - 0.99 * batch.reach).floor_mod(1.0)
    }

    batch
  })
}

// A batch that's laid over `count` samples from `first` on, which may go on past the last sample.
data Trial {
  first: Size,
  count: Size,
  peaks: Row,
  squares: Row,
  mimicked: Row = [0.0; lanes],  // the part of each square that lies along the fitted curves
}

// `values` has a row for each sample of each trial.
pub type Search { trials: List<Trial>, values: List<Row> }

// The samples' directions are in order, and spread wider than any bump.
pub simd fn Search.new(directions: [F64]) -> Search {
  var trials = List<Trial>(), values = List<Row>()
  trials.reserve(batches.size)
  values.reserve(24 * directions.size)  // About this many batches reach a sample.
  for batch in batches {
    (start, end) = (batch.starts[0], batch.starts[lanes - 1] + 2.0 * batch.reach)
    first = directions.count(direction => direction < start)
    last_turn = if end < 1.0 { end } else { end - 1.0 }
    last = directions.count(direction => direction < last_turn)
      + if last_turn < start { directions.size } else { 0 }

    var peaks = [0.0; lanes], squares = [0.0; lanes]
    for step in first..last {
      direction = directions[wrapped(step, directions.size)]
      var row = [0.0; lanes]
      for k in 0..lanes {
        value = Bump { middle: batch.middles[k], reach: batch.reach }.at(direction)
        past_start = direction - batch.starts[k]
        has_started = ((0.0 <= past_start) & (past_start < 0.5)) | (past_start < -0.5)
        row[k] = if has_started { value } else { 0.0 }
        peaks[k] = if row[k] > peaks[k] { row[k] } else { peaks[k] }
        squares[k] += row[k] * row[k]
      }

      values.push(row)
    }

    trials.push(Trial { first, count: last - first, peaks, squares })
  }

  Search { trials, values }
}

inline fn wrapped(step: Size, count: Size) -> Size {
  if step < count { step } else { step - count }
}

// Returns the bump that would lessen the misfit most, if that's by more than `least_gain`. For each
// sample, `curves` has the orthonormal curves that were fitted since the last call, and then what
// the fit leaves.
pub simd fn Search.best<n>(edit self, curves: [[F64; n]], least_gain: F64) -> Bump? {
  var best: Bump? = none, best_gain = least_gain, done: Size = 0
  for index, edit trial in @trials {
    var along = [[0.0; lanes]; n]
    for step, row in @values[done..done + trial.count] {
      sample = curves[wrapped(trial.first + step, curves.size)]
      for curve in 0..n {
        for k in 0..lanes { along[curve][k] += row[k] * sample[curve] }
      }
    }

    done += trial.count
    for curve in 0..n - 1 {
      for k in 0..lanes { trial.mimicked[k] += along[curve][k] * along[curve][k] }
    }

    // A bump is no use if too little of it is among the samples to tell its depth.
    var gains = [0.0; lanes]
    for k in 0..lanes {
      new_part = trial.squares[k] - trial.mimicked[k]
      is_unseen = (trial.peaks[k] < 0.5) | (new_part < 0.02 * trial.squares[k])
      gain = along[n - 1][k] * along[n - 1][k] / new_part
      gains[k] = if is_unseen { least_gain } else { gain }
    }

    var better = u8(0)
    for k in 0..lanes {
      better |= if gains[k] > best_gain { u8(1) << k } else { 0 }
    }

    if better == 0 { continue }
    for k, gain in gains {
      if gain > best_gain {
        best = Bump { middle: batches[index].middles[k], reach: batches[index].reach }
        best_gain = gain
      }
    }
  }

  best
}
