// The grave-by-grave similarity matrix, and the vector code that builds and multiplies it.
//
// The similarity is that of correspondence analysis. With n(g, s) for grave g's amount of style s,
//
//     S(g, h) = sum over s of w(g, s) w(h, s), where w(g, s) = n(g, s) / sqrt(total(g) total(s))
//
// so a rare style counts for more than a common one, and a rich grave for no more than a poor one.
import ./abundance { Table }

pub const lanes = 8
pub const strip_width = 32

type Lanes = [F32; lanes]
type StripRow = [F32; strip_width]

// A large product waits on memory, so the entries are F32s, and only the lower half is kept. It's
// cut into vertical strips, each of which runs from the diagonal to the last grave. `rows` holds
// the strips one after another, which is the order that both kernels visit them in.
pub type Matrix { pub readonly size: Size = 0, rows: List<StripRow> = [] }

pub fn Matrix.new() -> Matrix { Matrix {} }

pub data Weight { style: u32, value: F32 }

// The w of each of the table's cells.
pub fn weights_of(table: Table) -> List<Weight> {
  style_scales = table.style_totals().map(total => 1.0 / total.sqrt())
  var weights = List<Weight>()
  for grave, total in table.grave_totals() {
    grave_scale = 1.0 / total.sqrt()
    for cell in table.row(grave) {
      value = F32(cell.amount * grave_scale * style_scales[cell.style])
      weights.push(Weight { style: u32(cell.style), value })
    }
  }

  weights
}

// Replaces the matrix with that of `table`, in the memory that it already has.
pub simd fn Matrix.rebuild(edit self, table: Table) {
  weights = weights_of(table)
  starts = table.starts
  @size = table.grave_count()
  @rows.clear()

  // For each style, its weight in each grave of the current strip.
  var panel: List<StripRow> = List.filled(table.style_count, [F32(0); strip_width])
  for first in 0..@size by strip_width {
    end = min(first + strip_width, @size)
    for grave in first..end {
      for weight in weights[starts[grave]..starts[grave + 1]] {
        panel[weight.style][grave - first] += weight.value
      }
    }

    for grave in first..@size {
      var sums = [F32(0); strip_width]
      for weight in weights[starts[grave]..starts[grave + 1]] {
        others = panel[weight.style]
        for k in 0..strip_width { sums[k] = others[k].mul_add(weight.value, sums[k]) }
      }

      @rows.push(sums)
    }

    for weight in weights[starts[first]..starts[end]] {
      panel[weight.style] = [F32(0); strip_width]
    }
  }
}

// The product of the matrix and a vector.
pub simd fn Matrix.times(self, vector: [F64]) -> List<F64> {
  require vector.size == @size

  var factors = vector.map(x => F32(x))
  factors.grow_to(@size.round_up(strip_width), F32(0))

  // Each stored entry is used twice: down its column, and across its row for its mirror image. The
  // sums across stay in lanes until the end, so the hot loop never adds one lane to another.
  var product = List<F64>(), across: List<Lanes> = List.filled(@size, [F32(0); lanes]), at = 0
  for first in 0..@size by strip_width {
    strip = @rows[at..at + @size - first]
    at += strip.size

    // The square on the diagonal is stored whole, so it has no mirror image. Its graves' sums
    // across are taken before this strip adds to them.
    end = min(first + strip_width, @size)
    for grave in first..end { product.push(F64(across[grave].sum())) }
    down = multiply_strip(strip, factors[first..], edit across[first..])
    for grave in first..end { product[grave] += F64(down[grave - first]) }
  }

  product
}

// Returns the sums down the strip's columns, and adds the sums across its rows to `across`.
inline fn multiply_strip(strip: [StripRow], factors: [F32], edit across: [Lanes]) -> StripRow {
  require factors.size >= strip_width, factors.size >= strip.size, across.size == strip.size

  var down = [F32(0); strip_width], column_factors = [F32(0); strip_width]
  for k in 0..strip_width { column_factors[k] = factors[k] }

  for i in 0..strip.size {
    row = strip[i]
    factor = factors[i]
    for k in 0..strip_width { down[k] = row[k].mul_add(factor, down[k]) }

    var sums = across[i]
    for part in 0..strip_width / lanes {
      for k in 0..lanes {
        sums[k] = row[part * lanes + k].mul_add(column_factors[part * lanes + k], sums[k])
      }
    }

    across[i] = sums
  }

  down
}
