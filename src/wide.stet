// A vector of F32s, and the sums of its lanes, which take more than a plain loop to be quick.

pub const lanes = 16

pub type Lanes = [F32; lanes]

pub const zero_lanes: Lanes = [F32(0); lanes]

// The sum of a vector's lanes, in four steps where adding them in order takes sixteen.
pub inline fn sum_of(vector: Lanes) -> F32 {
  var halves = [F32(0); 8], quarters = [F32(0); 4]
  for k in 0..8 { halves[k] = vector[k] + vector[k + 8] }
  for k in 0..4 { quarters[k] = halves[k] + halves[k + 4] }
  (quarters[0] + quarters[2]) + (quarters[1] + quarters[3])
}

// The sum of each of 16 vectors. Summing one at a time would leave all but one lane idle.
pub inline fn sums_of(vectors: [Lanes; lanes]) -> Lanes {
  var halves = [zero_lanes; 8], quarters = [zero_lanes; 4]
  for i in 0..8 { halves[i] = pair_sums(vectors[2 * i], vectors[2 * i + 1]) }
  for i in 0..4 { quarters[i] = pair_sums(halves[2 * i], halves[2 * i + 1]) }
  pair_sums(pair_sums(quarters[0], quarters[1]), pair_sums(quarters[2], quarters[3]))
}

// The sums of neighboring lanes, first those of `low` and then those of `high`.
inline fn pair_sums(low: Lanes, high: Lanes) -> Lanes {
  var both = [F32(0); 2 * lanes], sums = zero_lanes
  for k in 0..lanes { both[k] = low[k] }
  for k in 0..lanes { both[lanes + k] = high[k] }
  for k in 0..lanes { sums[k] = both[2 * k] + both[2 * k + 1] }
  sums
}

test "each vector's lanes are added up" (numbers: [[i8; lanes]; lanes]) {
  var vectors = [zero_lanes; lanes]
  for i in 0..lanes {
    for k in 0..lanes { vectors[i][k] = F32(numbers[i][k]) }
  }

  for i, sum in sums_of(vectors) { expect sum == vectors[i].sum() and sum == sum_of(vectors[i]) }
}
