// Where the trials put each grave. Graves are known here by their proposed positions.
import ./spans { Span }
import ./wide { lanes }

// One trial's positions for as many graves as there are lanes.
type Row = [u32; lanes]

pub type Tally {
  grave_count: Size,
  pub readonly trial_count: Size = 0,

  // For each grave but the last, how many trials put it before the next one.
  pub readonly kept: List<Size>,

  // How many trials a grave's bounds leave out at each end.
  tail: Size,

  // Each vector of graves has a shelf of rows, of which `used` are filled. When they all are, the
  // middle positions are dropped, since those can never be a bound.
  shelves: List<List<Row>>,
  used: Size = 0,
}

pub fn Tally.new(grave_count: Size, tail: Int) -> Tally {
  require grave_count > 0, tail >= 0

  shelf: List<Row> = List.filled(4 * (tail + 1), [u32(0); lanes])
  shelves = List.filled(grave_count.ceil_div(lanes), shelf)
  Tally { grave_count, kept: List.filled(grave_count - 1, 0), tail, shelves }
}

// Adds a trial, which put grave g at `positions[g]`. The order of the trials makes no difference.
pub simd fn Tally.add(edit self, positions: [u32]) {
  require positions.size == @grave_count, @kept.size == @grave_count - 1

  if @used == @shelves[0].size { @drop_middles() }
  for grave, edit count in @kept { count += Int(positions[grave] < positions[grave + 1]) }
  for number, part in positions.chunks(lanes) {
    @shelves[number][@used][..part.size].copy_from(part)
  }

  @used += 1
  @trial_count += 1
}

fn Tally.drop_middles(edit self) {
  outer = @tail + 1
  for edit rows in @shelves {
    sort_lanes(edit rows)
    for at in 0..outer { rows[outer + at] = rows[rows.size - outer + at] }
  }

  @used = 2 * outer
}

// Each grave's first and last position, leaving out the tail at each end.
pub fn Tally.bounds(self) -> List<Span> {
  require @tail < @trial_count

  var bounds = List<Span>()
  for shelf in @shelves {
    var rows = copy shelf[..@used]
    sort_lanes(edit rows)
    for k in 0..lanes {
      bounds.push(Span { first: rows[@tail][k], last: rows[@used - 1 - @tail][k] })
    }
  }

  bounds.truncate(@grave_count)
  bounds
}

// Sorts each lane by itself. Batcher's merge exchange compares the same rows whatever they hold, so
// all the lanes can go at once (Knuth's Algorithm 5.2.2M).
simd fn sort_lanes(edit rows: [Row]) {
  if rows.size < 2 { return }

  levels = u64(rows.size - 1).bit_width()
  for level in reverse 0..levels {
    width = 1 << level
    exchange(edit rows, 0, width, width)
    for upper in reverse level + 1..levels {
      exchange(edit rows, width, width, (1 << upper) - width)
    }
  }
}

// Orders pairs of rows that are `distance` apart. The lower ones are every other `width` rows,
// starting at `first`.
inline fn exchange(edit rows: [Row], first: Size, width: Size, distance: Size) {
  for start in first..rows.size - distance by 2 * width {
    for at in start..min(start + width, rows.size - distance) {
      var low = [u32(0); lanes], high = [u32(0); lanes]
      for k in 0..lanes { low[k] = min(rows[at][k], rows[at + distance][k]) }
      for k in 0..lanes { high[k] = max(rows[at][k], rows[at + distance][k]) }
      rows[at] = low
      rows[at + distance] = high
    }
  }
}
