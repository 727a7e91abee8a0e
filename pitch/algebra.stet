// Small equations in complex numbers. One that has no answer gives NaN.

// A fit's equations lose too many digits for the spectrum's single precision.
pub data Number { re: F64 = 0.0, im: F64 = 0.0 }

pub const zero = Number {}
pub const one = Number { re: 1.0 }

pub fn Number.plus(self, z: Number) -> Number { Number { re: @re + z.re, im: @im + z.im } }
pub fn Number.minus(self, z: Number) -> Number { Number { re: @re - z.re, im: @im - z.im } }
pub fn Number.scaled(self, by: F64) -> Number { Number { re: @re * by, im: @im * by } }
pub fn Number.conjugate(self) -> Number { Number { re: @re, im: -@im } }
pub fn Number.power(self) -> F64 { @re * @re + @im * @im }
pub fn Number.over(self, z: Number) -> Number { @times(z.conjugate()).scaled(1.0 / z.power()) }

pub fn Number.times(self, z: Number) -> Number {
  Number { re: @re * z.re - @im * z.im, im: @re * z.im + @im * z.re }
}

// The coefficients begin with the constant.
pub fn polynomial(coefficients: [Number], x: Number) -> Number {
  var sum = zero
  for _, coefficient in reverse coefficients { sum = sum.times(x).plus(coefficient) }
  sum
}

// Fills `roots` with those of a polynomial whose highest coefficient is 1, by Durand and Kerner's
// method.
pub fn find_roots(coefficients: [Number], edit roots: [Number]) {
  var guess = Number { re: 0.5 }
  for edit root in roots {
    guess = guess.times(Number { re: 0.4, im: 0.9 })
    root = guess
  }

  for _ in 0..25 {
    for n in 0..roots.size {
      roots[n] = roots[n].minus(polynomial(coefficients, roots[n]).over(slope_at(roots, n)))
    }
  }
}

// Returns that polynomial's slope at one of its roots.
pub fn slope_at(roots: [Number], at: Size) -> Number {
  require at < roots.size

  var product = one
  for n, other in roots {
    if n != at { product = product.times(roots[at].minus(other)) }
  }

  product
}

pub const most_unknowns = 8
pub type Vector = [Number; most_unknowns]
pub type Matrix = [Vector; most_unknowns]

// Solves the first `size` equations of a least-squares fit. It leaves their answer in `sides`, and
// their inverse in `matrix`. Such equations never need their rows swapped.
pub fn solve(edit matrix: Matrix, edit sides: Vector, size: Size) {
  require size <= most_unknowns

  for pivot in 0..size {
    scale = one.over(replace(edit matrix[pivot][pivot], one))
    for column in 0..size { matrix[pivot][column] = matrix[pivot][column].times(scale) }
    sides[pivot] = sides[pivot].times(scale)
    for row in 0..size {
      if row == pivot { continue }
      factor = replace(edit matrix[row][pivot], zero)
      for column in 0..size {
        matrix[row][column] = matrix[row][column].minus(factor.times(matrix[pivot][column]))
      }

      sides[row] = sides[row].minus(factor.times(sides[pivot]))
    }
  }
}
