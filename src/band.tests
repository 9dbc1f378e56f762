import random

// A chain of springs with a stiffness of 6, whose first node is tied to the ground by another.
fn chain(springs: Size) -> Equations {
  var equations = Equations.new(springs)
  equations.add_block(0, [[6.0]])
  for first in 0..springs - 1 { equations.add_block(first, [[6.0, -6.0], [-6.0, 6.0]]) }
  equations
}

test "a chain of springs reduces to the stiffness of its end" {
  var equations = chain(3)
  equations.eliminate(2)
  expect equations.entry(2, 2).is_near(2.0, 1e-12)
  expect equations.substitute([3.0]) == [1.0, 2.0, 3.0]
}

test "the pivots show whether a matrix is positive definite" {
  var equations = chain(3)
  equations.add_block(2, [[-2.5]])
  equations.eliminate(3)
  expect equations.has_positive_pivots(2) and not equations.has_positive_pivots(3)
}

test "a solution satisfies its equations" (seed: u32, extra: u8) {
  var rng = random.new(seed)
  size = width + Int(extra) % 20
  var equations = Equations.new(size)
  for first in 0..=size - width {
    var block = [[0.0; width]; width]
    for row in 0..width {
      for column in row..width { block[row][column] = rng.float() - 0.5 }
      block[row][row] += 4.0
    }

    equations.add_block(first, block)
  }

  for edit load in equations.loads { load = rng.float() }
  var solved = copy equations
  solved.eliminate(size)
  values = solved.substitute([])
  for row in 0..size {
    var total = 0.0
    for column in max(0, row - width + 1)..min(size, row + width) {
      total += equations.entry(row, column) * values[column]
    }

    expect total.is_near(equations.loads[row], 1e-12)
  }
}
