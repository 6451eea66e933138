// A quick sort, for the orders that every resample has to make.
import sorted/numbers

// A shorter list isn't worth packing.
const fewest_packed = 32

// The numbers from 0 up to `fractions.size` in order of `key`, with the lower number first in a
// tie. Each has a fraction from 0 to 1, which is never higher than that of a number with a higher
// key.
pub fn ranked<K: Ordered>(fractions: [F64], key: fn(Size) -> K) -> List<Size> {
  if fractions.size < fewest_packed {
    return List.filled_by(fractions.size, number => Size(number)).sorted_by(key)
  }

  (order, ties) = roughly_ranked(fractions)
  var exact = order
  for (first, end) in ties { exact[first..end].sort_by(key) }
  exact
}

// Sorts each number in one word with the first bits of its fraction. Returns the numbers, and the
// stretches of them where those bits were the same.
simd fn roughly_ranked(fractions: [F64]) -> (List<Size>, List<(Size, Size)>) {
  count = u32(fractions.size)
  number_bits = count.bit_width()
  steps = 1 << (32 - number_bits)
  var words = List.filled(count, u32(0))
  for number, edit word in words {
    step = (fractions[number] * F64(steps)).to_int_clamped(0, steps - 1)
    word = u32.wrap(step <<% number_bits) | u32(number)
  }

  numbers.sort_u32s(edit words)

  number_mask = u32((1 << number_bits) - 1)
  var ties = List<(Size, Size)>()
  for at in 1..words.size {
    if words[at] ^ words[at - 1] > number_mask { continue }
    if ties.last()?.1 == at { ties[ties.size - 1].1 = at + 1 } else { ties.push((at - 1, at + 1)) }
  }

  (words.map(word => Size(word & number_mask)), ties)
}

// Ranks numbers by their scores.
pub simd fn by_score(scores: [F64]) -> List<Size> {
  // Lanes let this be vectorized, since the least of some floats is otherwise found in order.
  var extents = [F64.smallest_normal(); 8]
  for part in scores.chunks(8) {
    for k, score in part { extents[k] = max(extents[k], score.abs()) }
  }

  scale = 0.5 / (extents.max() else 1.0)
  ranked(scores.map(score => score.mul_add(scale, 0.5)), number => scores[number])
}

test "scores are ranked as a plain sort would" (coarse: List<(i8, u8)>, copies: u8) {
  var scores = List<F64>()
  for _ in 0..=copies % 8 {
    for (whole, tiny) in coarse { scores.push(F64(whole / 8) + F64(tiny) * 1e-12) }
  }

  expect by_score(scores)
    == List.filled_by(scores.size, number => Size(number)).sorted_by(number => scores[number])
}

expect by_score(List.filled(40, 0.0)) == List.filled_by(40, number => Size(number))
