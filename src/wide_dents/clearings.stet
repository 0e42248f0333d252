// Finds the ovals that fit a circuit best once four arcs of 45 degrees are left out of it.
//
// Dents that lie side by side can pass for bulges between them, on quite another oval, so finding
// them one at a time goes astray. But four of them leave half of the wall clear, and that's all on
// the true oval. So every layout of the arcs is tried, in all of its turns at once.
import ./bumps { most_dents }
import ./circuits { Circuit, add, circuit_of, spokes, waves }
import ../equations { Equations }

// Arcs begin at one of this many steps around the circuit.
const steps = 32
const spokes_in_a_step = spokes / steps
const steps_in_an_arc = steps / 8

const terms = 5

// The first arc begins at step 0, and comes after the widest gap. `inverse` is that of the normal
// equations for the spokes between the arcs.
data Layout { starts: [Size; most_dents], inverse: [[F32; terms]; terms] }

const layouts: List<Layout> = all_layouts()

fn all_layouts() -> List<Layout> {
  (arc, clear) = (steps_in_an_arc, steps - most_dents * steps_in_an_arc)
  var found = List<Layout>()
  for a in 0..clear {
    for b in 0..clear {
      for c in 0..clear {
        if clear - a - b - c >= max(a, max(b, c)) {
          found.push(Layout.new([0, arc + a, 2 * arc + a + b, 3 * arc + a + b + c]))
        }
      }
    }
  }

  found
}

fn Layout.new(starts: [Size; most_dents]) -> Layout {
  var equations = Equations.new<terms>(), inverse = [[F32(0); terms]; terms]
  for spoke in 0..spokes {
    if starts.any(start => start <= spoke / spokes_in_a_step < start + steps_in_an_arc) { continue }
    var values = [0.0; terms]
    for term, edit value in values { value = F64(waves[term][spoke]) }
    equations.add(values, 0.0)
  }

  for term, edit row in inverse {
    equations.sums.fill(0.0)
    equations.sums[term] = 1.0
    for column, entry in equations.solve() { row[column] = F32(entry) }
  }

  Layout { starts, inverse }
}

// A value for each turn of a layout.
type Row = [F32; steps]

// Over one arc, these are the sums of the deviations times each wave, and then of their squares.
type Sums = [Row; terms + 1]

// Noise can put a wrong layout slightly ahead of the true one.
const ovals_to_try = 4

// Returns how far a circuit is from each of a few such ovals, best first. The one that fits all of
// the circuit has to be subtracted beforehand.
pub fn from_clear_ovals(rest: Circuit) -> List<Circuit> {
  arcs = arc_sums(rest)
  (best, gains) = best_layouts(arcs)
  turns = List
    .filled_by(steps, turn => turn)
    .filter(turn => [1, steps - 1].all(step => gains[turn] >= gains[(turn + step) % steps]))
    .sorted_by(turn => -gains[turn])
  turns.first_items(ovals_to_try).map(turn => from_oval(rest, arcs, layouts[best[turn]], turn))
}

fn from_oval(rest: Circuit, arcs: [Sums], layout: Layout, turn: Int) -> Circuit {
  Layout { starts, inverse } = layout
  var correction = [F32(0); spokes]
  for term, row in inverse {
    for column, entry in row {
      left_out = starts.sum(start => arcs[start][column][turn])
      add(edit correction, waves[term], F64(entry * left_out))
    }
  }

  circuit_of(spoke => {
    F64(rest[spoke] + correction[(spoke - turn * spokes_in_a_step).floor_mod(spokes)])
  })
}

// Returns those of the arc that begins at each step.
simd fn arc_sums(rest: Circuit) -> List<Sums> {
  turned = List.filled_by(spokes, spoke => {
    var row = [F32(0); steps]
    for turn in 0..steps { row[turn] = rest[(spoke + turn * spokes_in_a_step) % spokes] }
    row
  })

  var arcs = List.filled(steps - steps_in_an_arc + 1, [[F32(0); steps]; terms + 1])
  for start, edit sums in arcs {
    for spoke in start * spokes_in_a_step..(start + steps_in_an_arc) * spokes_in_a_step {
      row = turned[spoke]
      for term in 0..terms {
        wave = waves[term][spoke]
        for turn in 0..steps { sums[term][turn] += wave * row[turn] }
      }

      for turn in 0..steps { sums[terms][turn] += row[turn] * row[turn] }
    }
  }

  arcs
}

// Returns the best layout for each turn, and its gain, which is how much less the misfit is with
// its arcs left out and the oval fitted again.
simd fn best_layouts(arcs: [Sums]) -> ([u32; steps], Row) {
  var best = [u32(0); steps], best_gains = [F32(0); steps]
  for index, layout in layouts {
    [a, b, c, d] = layout.starts
    (first, second, third, fourth) = (arcs[a], arcs[b], arcs[c], arcs[d])
    var sums = [[F32(0); steps]; terms + 1]
    for term in 0..=terms {
      for turn in 0..steps {
        sums[term][turn] =
          first[term][turn] + second[term][turn] + third[term][turn] + fourth[term][turn]
      }
    }

    var gains = copy sums[terms]
    for i in 0..terms {
      for j in 0..terms {
        entry = layout.inverse[i][j]
        for turn in 0..steps { gains[turn] += entry * sums[i][turn] * sums[j][turn] }
      }
    }

    for turn in 0..steps {
      is_better = gains[turn] > best_gains[turn]
      best[turn] = if is_better { u32(index) } else { best[turn] }
      best_gains[turn] = if is_better { gains[turn] } else { best_gains[turn] }
    }
  }

  (best, best_gains)
}
