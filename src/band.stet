// Symmetric linear equations in which each unknown is coupled only to the next few.
//
// Elimination can stop early. The equations that are left then describe the last unknowns alone,
// which is how a whole pile is reduced to the stiffness of its head.

const width = 6  // A beam element couples two nodes, with three unknowns each.

pub type Equations {
  rows: List<[F64; width]>,  // Each row starts at the diagonal.
  pub loads: List<F64>,      // the right-hand side
}

pub fn Equations.new(size: Size) -> Equations {
  Equations { rows: List.filled(size, [0.0; width]), loads: List.filled(size, 0.0) }
}

pub fn Equations.entry(self, row: Int, column: Int) -> F64 {
  @rows[min(row, column)][(column - row).abs()]
}

// Adds a symmetric block, whose first row and column go at `first`. Only its upper half is read.
pub fn Equations.add_block<n>(edit self, first: Int, block: [[F64; n]; n]) {
  for row in 0..n {
    for column in row..n { @rows[first + row][column - row] += block[row][column] }
  }
}

// Eliminates the first `count` unknowns from the equations after them. Rows aren't swapped, so a
// singular matrix gives numbers that aren't finite.
pub fn Equations.eliminate(edit self, count: Int) {
  for pivot in 0..count {
    row = @rows[pivot]
    load = @loads[pivot]
    inverse = 1.0 / row[0]
    for offset in 1..min(width, @rows.size - pivot) {
      factor = row[offset] * inverse
      edit below = @rows[pivot + offset]
      for column in offset..width { below[column - offset] -= factor * row[column] }
      @loads[pivot + offset] -= factor * load
    }
  }
}

// After `eliminate(count)`, says whether that part of the matrix was positive definite.
pub fn Equations.has_positive_pivots(self, count: Int) -> Bool {
  @rows[..count].all(row => row[0] > 0.0)
}

// Returns all the unknowns, given the values of those that weren't eliminated.
pub fn Equations.substitute(self, last: [F64]) -> List<F64> {
  count = @rows.size - last.size
  var values = List.filled(count, 0.0)
  values.extend(last)
  for index in reverse 0..count {
    row = @rows[index]
    var rest = @loads[index]
    for offset in 1..min(width, values.size - index) {
      rest -= row[offset] * values[index + offset]
    }

    values[index] = rest / row[0]
  }

  values
}
