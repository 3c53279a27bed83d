// Advises the search by spot, by solving the easier problem in which trucks can be split into
// fractions. It works in floats, and nothing relies on its being right: bad advice only makes the
// search slower.
//
// It uses the simplex method on the dual: give the junctions weights, so that the needs weigh as
// much as they can while no candidate reaches a weight of more than 1. That total is the number of
// fractional trucks that it takes. A candidate with room for just one truck may reach more, and its
// excess comes off the total. No junction needs a third truck, so more room is as good as no limit.
import ./candidates { Candidate, Weight }

// Each junction's weight, and the fraction of a truck that each candidate would get.
pub data Advice { weights: List<Weight>, shares: List<F64> }

const tolerance = 1e-7
const weight_scale = 1_000_000_000

// What a row or a column of the tableau stands for: a junction's weight, or a candidate's slack or
// excess. Each of those is the other negated, so the tableau only holds one of them at a time.
type Variable = junction(Size) | slack(Size) | excess(Size)

// Each row has a cell for each column, and then its variable's value. `goal` is laid out the same
// way, with each column's gain, and then the total, negated.
type Tableau {
  rows: List<List<F64>>,
  goal: List<F64>,
  basis: List<Variable>,
  columns: List<Variable>,
}

// Stops early once the weights show that `trucks` aren't enough.
pub fn advise(open: [Candidate], needs: [Size], trucks: Int, should_stop: fn() -> Bool) -> Advice {
  claim result.weights.size == needs.size

  var tableau = Tableau.new(open, needs)

  // Rounding could make the pivots go in a circle, so there's a limit on them.
  for _ in 0..20 * needs.size {
    if tableau.total() > F64(trucks) + 0.01 or should_stop() { break }
    tableau.turn_columns(open)
    column = tableau.steepest_column() else break
    row = tableau.tightest_row(column) else break
    tableau.pivot(row, column)
  }

  var weights = List.filled(needs.size, Weight(0)), shares = List.filled(open.size, 0.0)
  var ceiling = 1.0  // No weight is above this.
  for row, variable in tableau.basis {
    if variable is :excess(at) {
      shares[at] = 1.0
      ceiling = max(ceiling, 1.0 + tableau.value(row))
    }
  }

  for row, variable in tableau.basis {
    if variable is :junction(junction) {
      scaled = tableau.value(row) / ceiling * F64(weight_scale)
      weights[junction] = Weight(scaled.to_int_clamped(0, weight_scale))
    }
  }

  for column, variable in tableau.columns {
    match variable {
      :slack(at) => shares[at] = -tableau.goal[column]
      :excess(at) => shares[at] = 1.0 + tableau.goal[column]
      :junction(_) => {}
    }
  }

  Advice { weights, shares }
}

fn Tableau.new(open: [Candidate], needs: [Size]) -> Tableau {
  var needy = List<Size>()
  for junction, need in needs {
    if need > 0 { needy.push(junction) }
  }

  // Limits that differ a little keep the pivots from stalling on ties.
  rows = List.filled_by(open.size, at => {
    limit = 1.0 + 1e-5 * F64(at) / F64(open.size)
    needy.map(junction => F64(Int(open[at].reach.has(junction)))) + [limit]
  })

  Tableau {
    rows,
    goal: needy.map(junction => F64(needs[junction])) + [0.0],
    basis: List.filled_by(open.size, at => Variable.slack(at)),
    columns: needy.map(junction => Variable.junction(junction)),
  }
}

fn Tableau.value(self, row: Size) -> F64 { @rows[row][@columns.size] }

fn Tableau.total(self) -> F64 { -@goal[@columns.size] }

// Swaps a column's slack for its excess, or back, wherever the other one gains.
fn Tableau.turn_columns(edit self, open: [Candidate]) {
  for column in 0..@columns.size {
    gain = -@goal[column] - 1.0
    if gain <= tolerance { continue }
    @columns[column] = match @columns[column] {
      :slack(at) if open[at].room == 1 => :excess(at)
      :excess(at) => :slack(at)
      :slack(_) | :junction(_) => continue
    }

    @goal[column] = gain
    for edit row in @rows { row[column] = -row[column] }
  }
}

// Returns the column that gains the most for the distance moved, or none if none gains.
fn Tableau.steepest_column(self) -> Size? {
  var lengths = List.filled(@goal.size, 1.0)
  for row in @rows { add_squares(edit lengths, row) }

  var steepest: Size? = none, slope = 0.0
  for column in 0..@columns.size {
    gain = @goal[column]
    if gain > tolerance and gain * gain > slope * lengths[column] {
      steepest = column
      slope = gain * gain / lengths[column]
    }
  }

  steepest
}

// Returns the row whose value is the first to fall to 0 as the column's grows.
fn Tableau.tightest_row(self, column: Size) -> Size? {
  var tightest: Size? = none, room = F64.infinity()
  for at, row in @rows {
    if row[column] > tolerance and @value(at) < room * row[column] {
      tightest = at
      room = @value(at) / row[column]
    }
  }

  tightest
}

fn Tableau.pivot(edit self, row: Size, column: Size) {
  var scaled = copy @rows[row]
  divisor = replace(edit scaled[column], 1.0)
  for edit cell in scaled { cell /= divisor }

  for edit other in @rows { eliminate(edit other, scaled, column) }
  eliminate(edit @goal, scaled, column)
  @rows[row] = scaled
  swap(edit @basis[row], edit @columns[column])
}

simd fn eliminate(edit row: [F64], scaled: [F64], column: Size) {
  require row.size == scaled.size

  factor = replace(edit row[column], 0.0)
  if factor.abs() < 1e-12 { return }
  for at in 0..row.size { row[at] -= factor * scaled[at] }
}

simd fn add_squares(edit sums: [F64], row: [F64]) {
  require sums.size == row.size

  for at in 0..row.size { sums[at] += row[at] * row[at] }
}
