import random

fn any_number(edit rng: random.Rng) -> Number { Number { re: rng.normal(), im: rng.normal() } }

test "a cubic's roots are found" (seed: u32) {
  var rng = random.new(seed), found = [zero; 3]
  (a, b, c) = (any_number(edit rng), any_number(edit rng), any_number(edit rng))
  sums = [a.times(b).times(c), a.times(b).plus(c.times(a.plus(b))), a.plus(b).plus(c)]
  find_roots([sums[0].scaled(-1.0), sums[1], sums[2].scaled(-1.0), one], edit found)
  for root in [a, b, c] { expect found.any(it => it.minus(root).power() < 1e-12) }
}

test "a least-squares fit gives back exact coefficients, and its equations' inverse" (seed: u32) {
  var rng = random.new(seed), matrix: Matrix = [[zero; most_unknowns]; most_unknowns]
  var sides: Vector = [zero; most_unknowns]
  size = each(1, 4, most_unknowns)
  exact = List.filled_by(size, _ => any_number(edit rng))
  for _ in 0..20 {
    terms = List.filled_by(size, _ => any_number(edit rng))
    for row in 0..size {
      for column in 0..size {
        product = terms[row].conjugate().times(terms[column])
        matrix[row][column] = matrix[row][column].plus(product)
        sides[row] = sides[row].plus(product.times(exact[column]))
      }
    }
  }

  equations = matrix
  solve(edit matrix, edit sides, size)
  for row in 0..size {
    expect sides[row].minus(exact[row]).power() < 1e-16
    for column in 0..size {
      var product = zero
      for n in 0..size {
        product = product.plus(matrix[row][n].times(equations[n][column]))
      }

      expect product.minus(if row == column { one } else { zero }).power() < 1e-16
    }
  }
}
