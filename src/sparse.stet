// The similarity matrix (see similarity.stet) of a large table in which most graves share nothing.
// It needs no order to be known, and stores just the entries that aren't zero.
//
// It adds a product's terms in the same order as the dense matrix does. So on recorded finds the
// two agree to the last bit, and which of them is used never changes a proposed sequence, even
// between graves that only rounding tells apart.
import masks
import parallel
import ./abundance { Table }
import ./similarity { Weight, lanes, strip_width }

// Whether this is quicker for a table than the dense matrix.
pub fn suits(table: Table) -> Bool {
  var holders = List.filled(table.style_count, 0.0)
  for cell in table.cells { holders[cell.style] += 1.0 }
  size = F64(table.grave_count())
  size >= 1024.0 and holders.sum(count => count * count) < size * size / 3.0
}

// A *bundle* is a sum in each lane, and a Step has the next term of each. A lane that has run out
// of terms gets an entry of 0.
type Step { columns: [u32; lanes], entries: [F32; lanes] }

const empty_step = Step { columns: [0; lanes], entries: [F32(0); lanes] }

// The rows of `strip_width` graves. Each has a bundle for its entries to the left of the strip, in
// which a column's lane is its number modulo `lanes`. The rest of a row is one sum, so after those
// come bundles with a row in each lane, taken in the order of `by_length`.
type Strip { steps: List<Step> = [], starts: List<Size> = [0], by_length: List<Size> = [] }

pub type Sparse { size: Size, strips: List<Strip> }

// One grave's weight in a style, or one entry of a row.
type Entry { column: u32, value: F32 }

pub fn Sparse.of(table: Table) -> Sparse {
  weights = similarity.weights_of(table)
  size = table.grave_count()
  var holders = List.filled(table.style_count, List<Entry>())
  for grave in 0..size {
    for weight in weights[table.starts[grave]..table.starts[grave + 1]] {
      holders[weight.style].push(Entry { column: u32(grave), value: weight.value })
    }
  }

  strips = parallel.filled_by(size.ceil_div(strip_width), number => {
    Strip.of(table.starts, weights, holders, number * strip_width)
  })

  Sparse { size, strips }
}

simd fn Strip.of(starts: [Size], weights: [Weight], holders: [List<Entry>], first: Size) -> Strip {
  size = starts.size - 1
  var strip = Strip {}, row = List.filled(size.round_up(strip_width), F32(0))
  var left = List.filled(first / lanes, empty_step), rests = List<List<Entry>>()
  for grave in first..first + strip_width {
    for weight in weights[starts[min(grave, size)]..starts[min(grave + 1, size)]] {
      for holder in holders[weight.style] {
        row[holder.column] = holder.value.mul_add(weight.value, row[holder.column])
      }
    }

    var counts = [0; lanes]
    take_entries(edit row, 0, first, (column, value) => {
      lane = column % lanes
      left[counts[lane]].columns[lane] = u32(column)
      left[counts[lane]].entries[lane] = value
      counts[lane] += 1
    })

    edit bundle = left[..counts.max() else 0]
    strip.steps.extend(bundle)
    strip.starts.push(strip.steps.size)
    bundle.fill(empty_step)

    var rest = List<Entry>()
    take_entries(edit row, first, row.size, (column, value) => {
      rest.push(Entry { column: u32(column), value })
    })

    rests.push(rest)
  }

  strip.add_rests(rests)
  strip
}

// Visits the entries of a row from `first` up to `end` that aren't zero, and leaves them zero.
inline fn take_entries(edit row: [F32], first: Size, end: Size, visit: fn(Size, F32)) {
  for start in first..end by 32 {
    edit part = row[start..start + 32]
    var found = u64(masks.bitmask_x32(k => part[k] > 0.0))
    while found != 0 {
      k = masks.first_set_bit(found)
      visit(start + k, replace(edit part[k], 0.0))
      found = masks.clear_first_set_bit(found)
    }
  }
}

// Rows of about the same length share a bundle, so that few lanes are idle.
fn Strip.add_rests(edit self, rests: [List<Entry>]) {
  @by_length = List.filled_by(rests.size, row => Size(row)).sorted_by(row => -rests[row].size)
  var steps = List<Step>()
  steps.reserve(@steps.size + @by_length.chunks(lanes).list().sum(rows => rests[rows[0]].size))
  steps.extend(@steps)
  for rows in @by_length.chunks(lanes) {
    start = steps.size
    steps.grow_by(rests[rows[0]].size, empty_step)
    @starts.push(steps.size)
    for lane, row in rows {
      for at, entry in rests[row] {
        steps[start + at].columns[lane] = entry.column
        steps[start + at].entries[lane] = entry.value
      }
    }
  }

  @steps = steps
}

// The product of the matrix and a vector.
pub fn Sparse.times(self, vector: [F64]) -> List<F64> {
  require vector.size == @size

  factors = vector.map(x => F32(x))
  var product = List.filled(@strips.size * strip_width, 0.0)
  product.parallel_chunks(strip_width, (first, edit part) => {
    @strips[first / strip_width].multiply(factors, edit part)
  })

  product.truncate(@size)
  product
}

simd fn Strip.multiply(self, factors: [F32], edit product: [F64]) {
  for row, edit sum in product { sum = F64(@bundle_sums(row, factors).sum()) }
  for number in 0..strip_width / lanes {
    for lane, sum in @bundle_sums(strip_width + number, factors) {
      product[@by_length[number * lanes + lane]] += F64(sum)
    }
  }
}

inline fn Strip.bundle_sums(self, bundle: Int, factors: [F32]) -> [F32; lanes] {
  var sums = [F32(0); lanes]
  for step in @steps[@starts[bundle]..@starts[bundle + 1]] {
    var gathered = [F32(0); lanes]
    for k in 0..lanes { gathered[k] = factors[step.columns[k]] }
    for k in 0..lanes { sums[k] = step.entries[k].mul_add(gathered[k], sums[k]) }
  }

  sums
}
