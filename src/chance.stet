// Makes the choices that the evidence leaves open. The proposed sequence takes the typical choice,
// and each resample draws one, so that what's unknown shows up as a wide range.
import random

pub type Chance = typical | drawn(random.Rng)

// The least of `count` uniform fractions.
pub fn Chance.least_of(edit self, count: Size) -> F64 {
  require count > 0

  if edit self is :drawn(rng) { return 1.0 - rng.float().pow(1.0 / F64(count)) }
  1.0 / F64(count + 1)
}

// `count` uniform fractions, in rising order.
pub fn Chance.rising(edit self, count: Size) -> List<F64> {
  var fractions = List<F64>(), last = 0.0
  for done in 0..count {
    last += (1.0 - last) * @least_of(count - done)
    fractions.push(last)
  }

  fractions
}

pub fn Chance.flips(edit self) -> Bool {
  if edit self is :drawn(rng) { rng.chance(0.5) } else { false }
}

pub fn Chance.delay(edit self) -> u16 {
  if edit self is :drawn(rng) { u16.wrap(rng.next()) } else { 0 }
}

test "drawn fractions rise, and average out to the typical ones" {
  var typical = Chance.typical, drawn = Chance.drawn(random.new(1)), totals = [0.0; 3]
  for _ in 0..2000 {
    fractions = drawn.rising(3)
    expect 0.0 <= fractions[0] <= fractions[1] <= fractions[2] <= 1.0
    for i, fraction in fractions { totals[i] += fraction }
  }

  for i, fraction in typical.rising(3) { expect (totals[i] / 2000.0 - fraction).abs() < 0.02 }
}
