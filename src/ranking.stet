// A quick sort, for the orders that every resample has to make.
import sorted/numbers

// A shorter list isn't worth packing.
const fewest_packed = 32

// Whether `order` has each of the numbers from 0 up to `count` exactly once.
pub spec fn has_each_once(order: [Size], count: Int) -> Bool {
  order.size == count
    and (every number in order { number < count })
    and (every number in 0..count { order.has(number) })
    and order.all_distinct(number => number)
}

// Whether a lower rough key always means a lower key.
pub spec fn agrees_with<K: Ordered + Plain>(keys: [K], rough: [u32]) -> Bool {
  rough.size == keys.size and every a in 0..keys.size {
    every b in 0..keys.size {
      if rough[a] < rough[b] { keys[a] < keys[b] }
    }
  }
}

pub spec fn is_in_order<K: Ordered + Plain>(order: [Size], keys: [K]) -> Bool {
  (every number in order { number < keys.size }) and every j in 0..order.size {
    every i in 0..j { not (keys[order[j]] < keys[order[i]]) }
  }
}

// The numbers from 0 up to `keys.size` in order of their keys, with the lower number first in a
// tie. The rough keys do most of the sorting, so they have to agree with the keys.
pub fn ranked<K: Ordered + Plain>(keys: [K], rough: [u32]) -> List<Size> {
  require rough.size == keys.size
  claim has_each_once(result, keys.size)
  claim if agrees_with(keys, rough) { is_in_order(result, keys) }

  if keys.size < fewest_packed {
    return List.filled_by(keys.size, number => Size(number)).sorted_by(number => keys[number])
  }

  number_mask = u32((1 << u32(keys.size).bit_width()) - 1)
  (words, rough_order) = roughly_ranked(rough, number_mask)

  // Numbers whose words begin with the same bits are put in order by their keys.
  var order = rough_order, first = 0
  while first < order.size {
    invariant has_each_once(order, keys.size)
    invariant every at in 0..order.size {
      rough[order[at]] | number_mask == words[at] | number_mask
    }

    invariant if 0 < first < order.size {
      words[first - 1] | number_mask < words[first] | number_mask
    }

    invariant if agrees_with(keys, rough) { is_in_order(order[..first], keys) }

    var end = first + 1
    while end < words.size and words[end] | number_mask == words[first] | number_mask { end += 1 }
    prove every at in first..end { words[at] | number_mask == words[first] | number_mask }
    if end - first > 1 { sort_stretch(edit order, first, end, keys) }
    prove every at in first..end { rough[order[at]] | number_mask == words[first] | number_mask }
    prove every i in 0..first {
      every j in first..end { rough[order[i]] < rough[order[j]] }
    } by {
      masking_keeps_order(rough[order[i]], rough[order[j]], number_mask)
    }

    first = end
  }

  order
}

inline fn sort_stretch<K: Ordered + Plain>(
  edit order: List<Size>,
  first: Size,
  end: Size,
  keys: [K],
) {
  proved require first <= end <= order.size and has_each_once(order, keys.size)
  claim has_each_once(order, keys.size)
  claim every at in 0..order.size {
    if at < first or at >= end { order[at] == (old order)[at] }
  }

  claim every at in first..end {
    any was in first..end { order[at] == (old order)[was] }
  }

  claim every j in first..end {
    every i in first..j { not (keys[order[j]] < keys[order[i]]) }
  }

  order[first..end].sort_by(number => keys[number])
  proof reordering_keeps_each_once(order, old order, keys.size)
}

// Sorts each number in one word with the first bits of its rough key. Returns the words and the
// numbers.
simd fn roughly_ranked(rough: [u32], number_mask: u32) -> (List<u32>, List<Size>) {
  proved require rough.size <= number_mask and is_low_bits(number_mask)
  claim result.0.size == rough.size and has_each_once(result.1, rough.size)
  claim every at in 0..rough.size {
    rough[result.1[at]] | number_mask == result.0[at] | number_mask
  }

  claim every j in 0..rough.size {
    every i in 0..j { result.0[i] | number_mask <= result.0[j] | number_mask }
  }

  var words =
    List.filled_by(rough.size, number => (rough[number] & ~number_mask) | u32.wrap(number))
  spec unsorted = words
  prove every number in 0..rough.size {
    words[number] & number_mask == number
      and words[number] | number_mask == rough[number] | number_mask
  }

  numbers.sort_u32s(edit words)
  order = words.map(word => Size(word & number_mask))
  spec plain = unsorted.map(word => Size(word & number_mask))
  proof reordering_keeps_each_once(order, plain, rough.size)

  (words, order)
}

proof fn reordering_keeps_each_once(after: [Size], before: [Size], count: Int) {
  require is_permutation(after, before), has_each_once(before, count)
  claim has_each_once(after, count)
}

spec fn is_low_bits(mask: u32) -> Bool { mask & (mask +% 1) == 0 }

proof fn masking_keeps_order(a: u32, b: u32, mask: u32) {
  require is_low_bits(mask)
  claim if a | mask < b | mask { a < b }
}

// Ranks numbers by their scores.
pub simd fn by_score(scores: [F64]) -> List<Size> {
  // Lanes let this be vectorized, since the least of some floats is otherwise found in order.
  var extents = [F64.smallest_normal(); 8]
  for part in scores.chunks(8) {
    for k, score in part { extents[k] = max(extents[k], score.abs()) }
  }

  scale = 0.5 / (extents.max() else 1.0)
  ranked(scores, scores.map(score => rough_key(score.mul_add(scale, 0.5))))
}

inline fn rough_key(fraction: F64) -> u32 {
  u32((fraction * F64(1 << 32)).to_int_clamped(0, u32.max_value()))
}

test "scores are ranked as a plain sort would" (coarse: List<(i8, u8)>, copies: u8) {
  var scores = List<F64>()
  for _ in 0..=copies % 8 {
    for (whole, tiny) in coarse { scores.push(F64(whole / 8) + F64(tiny) * 1e-12) }
  }

  expect by_score(scores)
    == List.filled_by(scores.size, number => Size(number)).sorted_by(number => scores[number])
}

expect by_score(List.filled(40, 0.0)) == List.filled_by(40, number => Size(number))
