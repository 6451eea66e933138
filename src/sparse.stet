// The similarity matrix (see similarity.stet) of a large table in which most graves share nothing.
// It needs no order to be known, and stores just the entries that aren't zero.
//
// It adds a product's terms in the same order as the dense matrix does. So on recorded finds the
// two agree to the last bit, and which of them is used never changes a proposed sequence, even
// between graves that only rounding tells apart.
import masks
import parallel
import ./abundance { Table }
import ./similarity { Weight, lanes, strip_width }

// Whether this is quicker for a table than the dense matrix.
pub fn suits(table: Table) -> Bool {
  var holders = List.filled(table.style_count, 0.0)
  for cell in table.cells { holders[cell.style] += 1.0 }
  size = F64(table.grave_count())
  size >= 1024.0 and holders.sum(count => count * count) < size * size / 3.0
}

// A *bundle* is a sum in each lane, and a Step has the next term of each. A lane that has run out
// of terms gets an entry of 0.
type Step { columns: [u32; lanes], entries: [F32; lanes] }

// The rows of `strip_width` graves. Each has a bundle for its entries to the left of the strip, in
// which a column's lane is its number modulo `lanes`. The rest of a row is one sum, so after those
// come bundles with a row in each lane, taken in the order of `by_length`.
// `starts` says where each bundle begins among the strip's steps, and where the last one ends.
type Strip { starts: List<Size>, by_length: List<Size> }

// Strip n has the steps from `bounds[n]` up to `bounds[n + 1]`. They're counted first, so that they
// can be in one list, whose memory goes back to the system for the resamples to use.
pub type Sparse { size: Size, strips: List<Strip>, steps: List<Step>, bounds: List<Int> }

type Holder { grave: u32, value: F32 }

// A table's weights, both grave by grave and style by style.
type Source { starts: [Size], weights: List<Weight>, holders: List<List<Holder>> }

pub fn Sparse.of(table: Table) -> Sparse {
  weights = similarity.weights_of(table)
  size = table.grave_count()
  var holders = List.filled(table.style_count, List<Holder>())
  for grave in 0..size {
    for weight in weights[table.starts[grave]..table.starts[grave + 1]] {
      holders[weight.style].push(Holder { grave: u32(grave), value: weight.value })
    }
  }

  source = Source { starts: table.starts, weights, holders }
  strips = parallel.filled_by(size.ceil_div(strip_width), n => source.plan(n * strip_width))
  var bounds: List<Int> = [0]
  for n, strip in strips { bounds.push(bounds[n] + strip.starts[strip.starts.size - 1]) }

  var steps =
    List.filled(bounds[strips.size], Step { columns: [0; lanes], entries: [F32(0); lanes] })
  parallel.parts(
    edit steps,
    bounds,
    (n, edit part) => source.fill(n * strip_width, strips[n], edit part),
  )
  Sparse { size, strips, steps, bounds }
}

fn Source.empty_row(self) -> List<F32> {
  List.filled((@starts.size - 1).round_up(strip_width), F32(0))
}

// Adds a grave's row of the matrix to `row`. The last strip may run past the last grave.
inline fn Source.add_row(self, grave: Size, edit row: [F32]) {
  if grave + 1 >= @starts.size { return }

  for weight in @weights[@starts[grave]..@starts[grave + 1]] {
    for holder in @holders[weight.style] {
      row[holder.grave] = holder.value.mul_add(weight.value, row[holder.grave])
    }
  }
}

simd fn Source.plan(self, first: Size) -> Strip {
  var row = @empty_row(), starts: List<Size> = [0], lengths = List<Size>()
  for at in 0..strip_width {
    @add_row(first + at, edit row)
    starts.push(starts[at] + (counts_by_lane(row[..first]).max() else 0))
    lengths.push(counts_by_lane(row[first..]).sum())
    row.fill(0.0)
  }

  // Rows of about the same length share a bundle, so that few lanes are idle.
  by_length = List.filled_by(strip_width, at => Size(at)).sorted_by(at => -lengths[at])
  for rows in by_length.chunks(lanes) { starts.push(starts[starts.size - 1] + lengths[rows[0]]) }
  Strip { starts, by_length }
}

inline fn counts_by_lane(entries: [F32]) -> [u32; lanes] {
  var counts = [u32(0); lanes]
  for number in 0..entries.size / lanes {
    part = entries.chunk(number, lanes)
    for k in 0..lanes { counts[k] += u32(part[k] > 0.0) }
  }

  counts
}

simd fn Source.fill(self, first: Size, strip: Strip, edit steps: [Step]) {
  var row = @empty_row()
  for rank, at in strip.by_length {
    @add_row(first + at, edit row)

    var next = [strip.starts[at]; lanes]
    take_entries(edit row, 0, first, (column, value) => {
      lane = column % lanes
      steps[next[lane]].columns[lane] = u32(column)
      steps[next[lane]].entries[lane] = value
      next[lane] += 1
    })

    var next_of_rest = strip.starts[strip_width + rank / lanes]
    take_entries(edit row, first, row.size, (column, value) => {
      steps[next_of_rest].columns[rank % lanes] = u32(column)
      steps[next_of_rest].entries[rank % lanes] = value
      next_of_rest += 1
    })
  }
}

// Visits the entries of a row from `first` up to `end` that aren't zero, and leaves them zero.
inline fn take_entries(edit row: [F32], first: Size, end: Size, visit: fn(Size, F32)) {
  for start in first..end by 32 {
    edit part = row[start..start + 32]
    var found = u64(masks.bitmask_x32(k => part[k] > 0.0))
    while found != 0 {
      k = masks.first_set_bit(found)
      visit(start + k, replace(edit part[k], 0.0))
      found = masks.clear_first_set_bit(found)
    }
  }
}

// The product of the matrix and a vector.
pub fn Sparse.times(self, vector: [F64]) -> List<F64> {
  require vector.size == @size

  factors = vector.map(x => F32(x))
  var product = List.filled(@strips.size * strip_width, 0.0)
  product.parallel_chunks(strip_width, (first, edit part) => {
    n = first / strip_width
    @strips[n].multiply(@steps[@bounds[n]..@bounds[n + 1]], factors, edit part)
  })

  product.truncate(@size)
  product
}

simd fn Strip.multiply(self, steps: [Step], factors: [F32], edit product: [F64]) {
  for row, edit sum in product { sum = F64(@bundle_sums(steps, row, factors).sum()) }
  for number in 0..strip_width / lanes {
    for lane, sum in @bundle_sums(steps, strip_width + number, factors) {
      product[@by_length[number * lanes + lane]] += F64(sum)
    }
  }
}

inline fn Strip.bundle_sums(self, steps: [Step], bundle: Int, factors: [F32]) -> [F32; lanes] {
  var sums = [F32(0); lanes]
  for step in steps[@starts[bundle]..@starts[bundle + 1]] {
    var gathered = [F32(0); lanes]
    for k in 0..lanes { gathered[k] = factors[step.columns[k]] }
    for k in 0..lanes { sums[k] = step.entries[k].mul_add(gathered[k], sums[k]) }
  }

  sums
}
