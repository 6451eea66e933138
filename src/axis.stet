// Extracts the main ordering from the similarity matrix, by repeated products (Lanczos iteration).
//
// The matrix's first eigenvector only reflects how rich each grave is. The second is the ordering:
// the first axis of correspondence analysis. Plain power iteration would find it too, but needs
// about n * n products for a chain of n graves, where Lanczos needs n at the most.
import math
import random
import ./abundance { Table }
import ./ranking
import ./similarity { Matrix }
import ./sparse { Sparse }
import ./tridiagonal { Eigenpair, Tridiagonal, normalize }

pub data Axis {
  // Where each of the table's graves lies along the axis. Either end may be the earlier.
  scores: List<F64>,
  has_trend: Bool,  // If not, every grave has the same mix of styles, and the order is arbitrary.

  // What the search had found when it stopped: its orthonormal vectors, and the matrix in their
  // terms.
  basis: List<List<F64>>,
  reduced: Tridiagonal,
}

// The table's graves from one end to the other.
pub fn Axis.order(self) -> List<Size> { ranking.by_score(@scores) }

// The search's estimate of the axis that has `rank` stronger ones. The weaker it is, the rougher.
pub fn Axis.estimate(self, rank: Size) -> Eigenpair {
  found = @reduced.eigenpair(rank)
  Eigenpair { value: found.value, vector: combination(@basis, found.vector) }
}

// An eigenvalue below this can't be told from the rounding of the matrix's F32s.
const least_trend = 1e-6

// Shared styles have to connect all of the table's graves. `matrix` is only scratch space.
pub fn main_axis(table: Table, edit matrix: Matrix, edit rng: random.Rng) -> Axis {
  require table.grave_count() >= 2

  matrix.rebuild(table)
  search(table, random_scores(table, edit rng), vector => matrix.times(vector))
}

// What `main_axis` gives for a table of recorded finds, but quicker if it's large, and sure not to
// miss a trend.
pub fn recorded_axis(table: Table, edit rng: random.Rng) -> Axis {
  require table.grave_count() >= 2

  if not sparse.suits(table) {
    var matrix = Matrix()
    matrix.rebuild(table)
    return careful_search(table, vector => matrix.times(vector), edit rng)
  }

  built = Sparse.of(table)
  careful_search(table, vector => built.times(vector), edit rng)
}

// A random start may happen to have almost nothing of the axis in it, and the search then stops at
// once. So if it finds no trend, another starts from the graves' mixes.
fn careful_search(table: Table, times: fn([F64]) -> List<F64>, edit rng: random.Rng) -> Axis {
  first = search(table, random_scores(table, edit rng), times)
  if first.has_trend { return first }

  second = search(table, scores_by_mix(table, edit rng), times)
  if second.has_trend { second } else { first }
}

// `start` has a score for each grave, and they can't all be the same.
fn search(table: Table, start: [F64], times: fn([F64]) -> List<F64>) -> Axis {
  size = table.grave_count()
  var richness = table.grave_totals().map(total => total.sqrt())
  _ = normalize(edit richness)

  var basis: List<List<F64>> = [richness], reduced = Tridiagonal {}
  var next = List.filled_by(size, grave => richness[grave] * start[grave])
  _ = orthonormalize(edit next, basis)

  loop {
    var product = times(next)
    reduced.diagonal.push(math.dot(product, next))
    basis.push(next)
    remainder = orthonormalize(edit product, basis)

    is_complete = basis.size == size
    if is_complete or remainder < relative_tolerance or basis.size % steps_between_tests == 0 {
      found = reduced.eigenpair(0)
      if is_complete or remainder * found.vector[found.vector.size - 1] <= tolerance(found.value) {
        _ = basis.remove(0)
        vector = combination(basis, found.vector)
        scores = List.filled_by(size, grave => vector[grave] / richness[grave])
        return Axis { scores, has_trend: found.value > least_trend, basis, reduced }
      }
    }

    reduced.beside.push(remainder)
    next = product
  }
}

// Where the finds give no order, the start decides it, and it always decides which end comes first.
fn random_scores(table: Table, edit rng: random.Rng) -> List<F64> {
  List.filled_by(table.grave_count(), _ => rng.float() - 0.5)
}

// Gives each style a random score, and each grave the average of its finds. A trace of chance keeps
// graves of one mix apart.
fn scores_by_mix(table: Table, edit rng: random.Rng) -> List<F64> {
  style_scores = List.filled_by(table.style_count, _ => rng.float())
  totals = table.grave_totals()
  List.filled_by(totals.size, grave => {
    sum = table.row(grave).sum(cell => cell.amount * style_scores[cell.style])
    sum / totals[grave] + 1e-10 * rng.float()
  })
}

// A test for convergence costs more than a small product does.
const steps_between_tests = 4
const relative_tolerance = 1e-5
const least_tolerance = 1e-11

// The residual that an eigenvector may be left with. In a long sequence the eigenvalues crowd
// toward 1, so it shrinks with that distance.
pub fn tolerance(eigenvalue: F64) -> F64 {
  max(relative_tolerance * (1.0 - eigenvalue), least_tolerance)
}

// Removes all of `vector` that lies along the basis, and scales the rest to length 1. Returns the
// length that the rest had.
fn orthonormalize(edit vector: [F64], basis: [List<F64>]) -> F64 {
  project_out(edit vector, basis)
  length = normalize(edit vector)
  if length > 1e-3 { return length }

  // So little was left that scaling it up has magnified the first pass's rounding.
  project_out(edit vector, basis)
  length * normalize(edit vector)
}

simd fn project_out(edit vector: [F64], basis: [List<F64>]) {
  for unit in reverse basis { add_scaled(edit vector, unit, -math.dot(vector, unit)) }
}

simd fn combination(vectors: [List<F64>], factors: [F64]) -> List<F64> {
  var total = List.filled(vectors[0].size, 0.0)
  for i, vector in vectors { add_scaled(edit total, vector, factors[i]) }
  total
}

pub inline fn add_scaled(edit total: [F64], vector: [F64], factor: F64) {
  require total.size == vector.size

  for i in 0..total.size { total[i] = vector[i].mul_add(factor, total[i]) }
}
