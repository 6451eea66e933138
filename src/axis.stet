// Extracts the main ordering from the similarity matrix, by repeated products (Lanczos iteration).
//
// The matrix's first eigenvector only reflects how rich each grave is. The second is the ordering:
// the first axis of correspondence analysis. Plain power iteration would find it too, but needs
// about n * n products for a chain of n graves, where Lanczos needs n at the most.
import math
import random
import ./abundance { Table }
import ./similarity { Matrix }
import ./tridiagonal { Eigenpair, Tridiagonal, normalize }

pub data Axis {
  // The table's graves from one end to the other. Either end may be the earlier.
  order: List<Size>,
  has_trend: Bool,  // If not, every grave has the same mix of styles, and the order is arbitrary.
}

// An eigenvalue below this can't be told from the rounding of the matrix's F32s.
const least_trend = 1e-6

// Shared styles have to connect all of the table's graves. `matrix` is only scratch space.
pub fn main_axis(table: Table, edit matrix: Matrix, edit rng: random.Rng) -> Axis {
  require table.grave_count() >= 2

  matrix.rebuild(table)
  var richness = table.grave_totals().map(total => total.sqrt())
  _ = normalize(edit richness)
  found = second_eigenpair(matrix, richness, edit rng)

  scores = List.filled_by(matrix.size, grave => found.vector[grave] / richness[grave])
  graves = List.filled_by(matrix.size, grave => Size(grave))
  Axis { order: graves.sorted_by(grave => scores[grave]), has_trend: found.value > least_trend }
}

// A test for convergence costs more than a small product does.
const steps_between_tests = 4
const relative_tolerance = 1e-5
const least_tolerance = 1e-11

fn second_eigenpair(matrix: Matrix, first: [F64], edit rng: random.Rng) -> Eigenpair {
  // Where the finds give no order, the start decides it. Scaling by `first` makes every grave's
  // score equally random, whether it's rich or poor.
  var basis: List<List<F64>> = [first], reduced = Tridiagonal {}, next = List<F64>()
  for x in first { next.push(x * (rng.float() - 0.5)) }
  _ = orthonormalize(edit next, basis)

  loop {
    var product = matrix.times(next)
    reduced.diagonal.push(math.dot(product, next))
    basis.push(next)
    remainder = orthonormalize(edit product, basis)

    is_complete = basis.size == matrix.size
    if is_complete or remainder < relative_tolerance or basis.size % steps_between_tests == 0 {
      found = reduced.largest()
      if is_complete or has_converged(found, remainder) {
        return Eigenpair { value: found.value, vector: combination(basis[1..], found.vector) }
      }
    }

    reduced.beside.push(remainder)
    next = product
  }
}

// In a long sequence the eigenvalues crowd toward 1, so the tolerance shrinks with that distance.
fn has_converged(found: Eigenpair, remainder: F64) -> Bool {
  residual = remainder * found.vector[found.vector.size - 1]
  residual <= max(relative_tolerance * (1.0 - found.value), least_tolerance)
}

// Removes all of `vector` that lies along the basis, and scales the rest to length 1. Returns the
// length that the rest had.
fn orthonormalize(edit vector: [F64], basis: [List<F64>]) -> F64 {
  project_out(edit vector, basis)
  length = normalize(edit vector)
  if length > 1e-3 { return length }

  // So little was left that scaling it up has magnified the first pass's rounding.
  project_out(edit vector, basis)
  length * normalize(edit vector)
}

simd fn project_out(edit vector: [F64], basis: [List<F64>]) {
  for unit in reverse basis { add_scaled(edit vector, unit, -math.dot(vector, unit)) }
}

simd fn combination(vectors: [List<F64>], factors: [F64]) -> List<F64> {
  var total = List.filled(vectors[0].size, 0.0)
  for i, vector in vectors { add_scaled(edit total, vector, factors[i]) }
  total
}

inline fn add_scaled(edit total: [F64], vector: [F64], factor: F64) {
  require total.size == vector.size

  for i in 0..total.size { total[i] = vector[i].mul_add(factor, total[i]) }
}
