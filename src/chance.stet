// Makes the choices that the evidence leaves open. The proposed sequence takes the typical choice,
// and each resample draws one, so that what's unknown shows up as a wide range.
import random

pub type Chance = typical | drawn(random.Rng)

// The least of `count` uniform fractions.
pub fn Chance.least_of(edit self, count: Size) -> F64 {
  require count > 0

  if edit self is :drawn(rng) { return 1.0 - rng.float().pow(1.0 / F64(count)) }
  1.0 / F64(count + 1)
}

// `count` uniform fractions, in rising order.
pub simd fn Chance.rising(edit self, count: Size) -> List<F64> {
  // Each is the least of those that are left, as a part of the way from the last one to 1.
  var fractions = List.filled(count, 0.0)
  if edit self is :drawn(shared_rng) {
    var rng = shared_rng
    for edit fraction in fractions { fraction = rng.float() }
    shared_rng = rng
    for done, edit fraction in fractions {
      fraction = 1.0 - (fraction.ln() / F64(count - done)).exp()
    }
  } else {
    for done, edit fraction in fractions { fraction = 1.0 / F64(count - done + 1) }
  }

  var last = 0.0
  for edit fraction in fractions {
    last += (1.0 - last) * fraction
    fraction = last
  }

  fractions
}

// Makes the draws that `rising` would, where its answer isn't needed. Without them every later draw
// would differ, so the short cut would change a seed's figures, and no longer match the plain model
// in plain_timeline.tests. It's the logarithms that are worth saving.
pub fn Chance.skip(edit self, count: Size) {
  if edit self is :drawn(shared_rng) {
    var rng = shared_rng
    for _ in 0..count { _ = rng.next() }
    shared_rng = rng
  }
}

pub fn Chance.flips(edit self) -> Bool {
  if edit self is :drawn(rng) { rng.chance(0.5) } else { false }
}

pub fn Chance.delays(edit self, count: Size) -> List<u16> {
  var delays = List.filled(count, u16(0))
  if edit self is :drawn(shared_rng) {
    var rng = shared_rng
    for edit delay in delays { delay = u16.wrap(rng.next()) }
    shared_rng = rng
  }

  delays
}

test "drawn fractions rise, and average out to the typical ones" {
  var typical = Chance.typical, drawn = Chance.drawn(random.new(1)), totals = [0.0; 3]
  for _ in 0..2000 {
    fractions = drawn.rising(3)
    expect 0.0 <= fractions[0] <= fractions[1] <= fractions[2] <= 1.0
    for i, fraction in fractions { totals[i] += fraction }
  }

  for i, fraction in typical.rising(3) { expect (totals[i] / 2000.0 - fraction).abs() < 0.02 }
}
