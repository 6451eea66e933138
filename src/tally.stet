// Where the trials put each grave. Graves are known here by their proposed positions.
import parallel
import ./wide { lanes }

pub type Tally {
  grave_count: Size,
  pub readonly trial_count: Size = 0,

  // For each grave but the last, how many trials put it before the next one.
  pub readonly kept: List<Size>,

  // Each trial's positions, one trial after another. Their high halves are only stored in a
  // sequence that's long enough to need them.
  low_halves: List<u16> = [],
  high_halves: List<u16> = [],
}

// A tally with room for `trial_count` trials.
pub fn Tally.new(grave_count: Size, trial_count: Size) -> Tally {
  require grave_count > 0

  var tally = Tally { grave_count, kept: List.filled(grave_count - 1, 0) }
  tally.low_halves.reserve(grave_count * trial_count)
  tally
}

// Adds a trial, which put grave g at `positions[g]`. The order of the trials makes no difference.
pub simd fn Tally.add(edit self, positions: [u32]) {
  require positions.size == @grave_count, @kept.size == @grave_count - 1

  @trial_count += 1
  for grave, edit count in @kept { count += Int(positions[grave] < positions[grave + 1]) }
  for position in positions { @low_halves.push(u16.wrap(position)) }
  if @grave_count > 1 << 16 {
    for position in positions { @high_halves.push(u16(position >> 16)) }
  }
}

// Each grave's first and last position, leaving out `tail` trials at each end.
pub fn Tally.bounds(self, tail: Size) -> List<(Size, Size)> {
  require tail < @trial_count

  parallel
    .filled_by(@grave_count.ceil_div(lanes), part => @bounds_from(part * lanes, tail))
    .flatten()
}

type Positions = [u32; lanes]

// The bounds of as many graves as there are lanes.
simd fn Tally.bounds_from(self, first: Size, tail: Size) -> List<(Size, Size)> {
  count = min(lanes, @grave_count - first)
  var trials: List<Positions> = List.filled(@trial_count, [u32(0); lanes])
  for number, edit trial in trials {
    start = number * @grave_count + first
    for k, low in @low_halves[start..start + count] { trial[k] = low }
    if @high_halves.is_empty() { continue }
    for k, high in @high_halves[start..start + count] { trial[k] |= u32(high) << 16 }
  }

  bits = u32(@grave_count - 1).bit_width()
  lows = nth_lowest(trials, u32(tail), bits)
  highs = nth_lowest(trials, u32(@trial_count - 1 - tail), bits)
  List.filled_by(count, k => (Size(lows[k]), Size(highs[k])))
}

// In each lane, the position that would be at `rank` if they were sorted. It's found a bit at a
// time, as the highest number that has no more than `rank` positions below it.
inline fn nth_lowest(trials: [Positions], rank: u32, bits: Int) -> Positions {
  var found = [u32(0); lanes]
  for bit in reverse 0..bits {
    var guess = copy found, below = [u32(0); lanes]
    step = u32(1) << bit
    for k in 0..lanes { guess[k] |= step }
    for trial in trials {
      for k in 0..lanes { below[k] += u32(trial[k] < guess[k]) }
    }

    for k in 0..lanes {
      found[k] = if below[k] <= rank { guess[k] } else { found[k] }
    }
  }

  found
}
