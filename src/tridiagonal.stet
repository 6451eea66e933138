// The small eigenproblem that Lanczos iteration reduces a large one to.
import math

// `vector` has length 1.
pub data Eigenpair { value: F64, vector: List<F64> }

// A symmetric matrix. `beside[i]` joins rows i and i + 1, and is positive.
pub data Tridiagonal { diagonal: List<F64> = [], beside: List<F64> = [] }

const bisections = 48
const inverse_iterations = 3
const least_pivot = 1e-30

// The eigenvalue that has `rank` others above it, and its vector. It has to be between -1 and 2.
pub fn Tridiagonal.eigenpair(self, rank: Size) -> Eigenpair {
  require @diagonal.size == @beside.size + 1, rank < @diagonal.size

  var low = -1.0, high = 2.0, pivots = List.filled(@diagonal.size, 0.0)
  for _ in 0..bisections {
    middle = (low + high) / 2.0
    if @factor(middle, rank, edit pivots) { high = middle } else { low = middle }
  }

  if not @factor(high, rank, edit pivots) { panic("the eigenvalues are below 2") }

  // With `beside` positive, so is all of the first eigenvector, so this isn't orthogonal to it.
  var vector = List.filled(@diagonal.size, 1.0)
  for _ in 0..inverse_iterations {
    @solve(pivots, edit vector)
    _ = normalize(edit vector)
  }

  Eigenpair { value: high, vector }
}

// Factors `shift * I - self` as L D L', and puts D in `pivots`. Returns whether `shift` is above
// all but `rank` of the eigenvalues, each of which leaves a pivot that isn't positive.
fn Tridiagonal.factor(self, shift: F64, rank: Size, edit pivots: [F64]) -> Bool {
  var above = 0, pivot = 0.0
  for i, entry in @diagonal {
    carried = if i == 0 { 0.0 } else { @beside[i - 1] * @beside[i - 1] / pivot }
    pivot = shift - entry - carried
    if pivot <= 0.0 {
      if above == rank { return false }
      above += 1
      pivot = min(pivot, -least_pivot)
    }

    pivots[i] = pivot
  }

  true
}

// Multiplies `vector` by the inverse of the matrix that was factored.
fn Tridiagonal.solve(self, pivots: [F64], edit vector: [F64]) {
  for i, entry in @beside { vector[i + 1] += entry / pivots[i] * vector[i] }
  vector[@beside.size] /= pivots[@beside.size]
  for i, entry in reverse @beside { vector[i] = (vector[i] + entry * vector[i + 1]) / pivots[i] }
}

// Scales a vector to length 1, unless it's all zeros, and returns the length that it had.
pub simd fn normalize(edit vector: [F64]) -> F64 {
  length = math.dot(vector, vector).sqrt()
  if length > 0.0 {
    for edit x in vector { x /= length }
  }

  length
}

test "a path's eigenvectors are sine waves" {
  (size, rank) = each((1, 0), (2, 0), (3, 0), (40, 0), (3, 2), (40, 2), (40, 14))
  path = Tridiagonal { diagonal: List.filled(size, 0.5), beside: List.filled(size - 1, 0.25) }
  found = path.eigenpair(rank)
  angle = F64(rank + 1) * math.pi / F64(size + 1)
  sign = if rank == 0 { 1.0 } else { found.vector[0].sign() }
  expect (found.value - (0.5 + 0.5 * angle.cos())).abs() < 1e-12
  for i, x in found.vector {
    expect (sign * x - (2.0 / F64(size + 1)).sqrt() * (F64(i + 1) * angle).sin()).abs() < 1e-10
  }
}
