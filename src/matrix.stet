// Inverts a matrix of whole numbers exactly.
import big { Integer }
import ./fraction { divide_exactly }

// The inverse is `rows` divided by `determinant`.
pub data Inverse { rows: List<List<Integer>>, determinant: Integer }

// This is Bareiss's form of Gauss-Jordan elimination. Every entry stays a minor of the matrix, so
// each division is exact, and the numbers grow no more than they must.
//
// No rows are swapped, so each leading principal minor has to be positive. That holds for the
// equations of a chain in which every stage can reach an outcome.
pub fn invert(take rows: List<List<Integer>>) -> Inverse {
  var previous = Integer.from_int(1)
  for step in 0..rows.size {
    pivot_row = copy rows[step]
    pivot = pivot_row[step]
    if pivot.sign() <= 0 { panic("each leading principal minor is positive") }

    rows.parallel_each((at, edit row) => {
      if at != step { eliminate(edit row, pivot_row, step, previous) }
    })

    rows[step][step] = previous
    previous = pivot
  }

  Inverse { rows, determinant: previous }
}

// Clears one column of a row. Its place is then reused for the same column of the inverse.
fn eliminate(edit row: List<Integer>, pivot_row: [Integer], column: Size, previous: Integer) {
  pivot = pivot_row[column]
  factor = copy row[column]
  for at, edit entry in row {
    entry = divide_exactly(entry.mul(pivot).sub(factor.mul(pivot_row[at])), previous)
  }

  row[column] = factor.neg()
}
