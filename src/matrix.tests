fn integers(rows: [List<Int>]) -> List<List<Integer>> {
  rows.map(row => row.map(entry => Integer.from_int(entry)))
}

test "a small inverse" {
  expect invert(integers([[5, -2], [-3, 4]]))
    == Inverse { rows: integers([[4, 2], [3, 5]]), determinant: Integer.from_int(14) }
}

test "the inverse times the matrix is the identity" (counts: [[u32; 5]; 5]) {
  var rows = List<List<Int>>()
  for from, row in counts {
    rows.push(List.filled_by(5, to => if to == from {
      row.sum(n => Int(n)) + 1
    } else {
      -Int(row[to])
    }))
  }

  inverse = invert(integers(rows))
  for from in 0..5 {
    for to in 0..5 {
      var entry = Integer.from_int(0)
      for via in 0..5 {
        entry = entry.add(inverse.rows[from][via].mul_int(rows[via][to]))
      }

      expect entry == inverse.determinant.mul_int(if from == to { 1 } else { 0 })
    }
  }
}
