// The small eigenproblem that Lanczos iteration reduces a large one to.
import math

// `vector` has length 1.
pub data Eigenpair { value: F64, vector: List<F64> }

// A symmetric matrix. `beside[i]` joins rows i and i + 1, and is positive.
pub data Tridiagonal { diagonal: List<F64> = [], beside: List<F64> = [] }

const bisections = 48
const inverse_iterations = 3

// The largest eigenvalue, which has to be between -1 and 2, and its vector.
pub fn Tridiagonal.largest(self) -> Eigenpair {
  require @diagonal.size == @beside.size + 1

  var low = -1.0, high = 2.0, pivots = List.filled(@diagonal.size, 0.0)
  for _ in 0..bisections {
    middle = (low + high) / 2.0
    if @factor(middle, edit pivots) { high = middle } else { low = middle }
  }

  if not @factor(high, edit pivots) { panic("the eigenvalues are below 2") }

  // With `beside` positive, so is all of the eigenvector, and this start can't be orthogonal to it.
  var vector = List.filled(@diagonal.size, 1.0)
  for _ in 0..inverse_iterations {
    @solve(pivots, edit vector)
    _ = normalize(edit vector)
  }

  Eigenpair { value: high, vector }
}

// Factors `shift * I - self` as L D L', and puts D in `pivots`. Returns whether they're all
// positive, which is so just when `shift` is above every eigenvalue.
fn Tridiagonal.factor(self, shift: F64, edit pivots: [F64]) -> Bool {
  for i, entry in @diagonal {
    carried = if i == 0 { 0.0 } else { @beside[i - 1] * @beside[i - 1] / pivots[i - 1] }
    pivots[i] = shift - entry - carried
    if pivots[i] <= 0.0 { return false }
  }

  true
}

// Multiplies `vector` by the inverse of the matrix that was factored.
fn Tridiagonal.solve(self, pivots: [F64], edit vector: [F64]) {
  for i, entry in @beside { vector[i + 1] += entry / pivots[i] * vector[i] }
  vector[@beside.size] /= pivots[@beside.size]
  for i, entry in reverse @beside { vector[i] = (vector[i] + entry * vector[i + 1]) / pivots[i] }
}

// Scales a vector to length 1, unless it's all zeros, and returns the length that it had.
pub simd fn normalize(edit vector: [F64]) -> F64 {
  length = math.dot(vector, vector).sqrt()
  if length > 0.0 {
    for edit x in vector { x /= length }
  }

  length
}

test "a path's largest eigenvector is half a sine wave" {
  size = each(1, 2, 3, 40)
  path = Tridiagonal { diagonal: List.filled(size, 0.5), beside: List.filled(size - 1, 0.25) }
  found = path.largest()
  angle = math.pi / F64(size + 1)
  expect (found.value - (0.5 + 0.5 * angle.cos())).abs() < 1e-12
  for i, x in found.vector {
    expect (x - (2.0 / F64(size + 1)).sqrt() * (F64(i + 1) * angle).sin()).abs() < 1e-10
  }
}
