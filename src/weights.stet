// The w of each cell of a table (see similarity.stet), laid out for the loops that a large
// cluster's resamples run. Graves are known here by their positions in a chosen order.
import ./abundance { Table }

// Loops take a *squad* of graves side by side, so that they don't wait on one grave's sum, and
// don't have to guess where each grave's cells end.
pub const squad_size = 4

// A *block* of graves is what one tile of the matrix spans. Empty graves fill up the last one.
pub const block_size = 32
pub const squads_in_block = block_size / squad_size

// One cell from each grave of a squad. A grave that has run out of cells gets a value of 0.
pub data Step { styles: [u32; squad_size], values: [F32; squad_size] }

pub type Weights {
  // The square root of each style's total.
  pub readonly abundance: List<F64> = [],

  // The square root of each grave's total, which is the matrix's first eigenvector.
  pub readonly richness: List<F64> = [],
  pub readonly steps: List<Step> = [],

  // Squad q's steps are those from `starts[q]` up to `starts[q + 1]`.
  starts: List<Size> = [0],
}

pub fn Weights.new() -> Weights { Weights {} }

// How many positions there are, including the empty ones at the end.
pub fn Weights.size(self) -> Size { @richness.size }

pub fn Weights.style_count(self) -> Size { @abundance.size }

pub fn Weights.squad_count(self) -> Size { @starts.size - 1 }

pub fn Weights.squad(self, number: Int) -> [Step] { @steps[@starts[number]..@starts[number + 1]] }

// Replaces the weights with those of `table`. `graves` gives the grave at each position.
pub fn Weights.refill(edit self, table: Table, graves: [Size]) {
  @abundance = table.style_totals().map(total => total.sqrt())
  style_scales = @abundance.map(root => 1.0 / root)
  size = graves.size.round_up(block_size)
  @richness.clear()
  @steps.clear()
  @starts.truncate(1)

  for first in 0..size by squad_size {
    squad = graves[min(first, graves.size)..min(first + squad_size, graves.size)]
    var longest = 0
    for grave in squad { longest = max(longest, table.row(grave).size) }

    start = @steps.size
    @steps.grow_by(longest, Step { styles: [0; squad_size], values: [F32(0); squad_size] })
    @starts.push(@steps.size)
    for lane, grave in squad {
      row = table.row(grave)
      richness = row.sum(cell => cell.amount).sqrt()
      @richness.push(richness)
      grave_scale = 1.0 / richness
      for at, cell in row {
        edit step = @steps[start + at]
        step.styles[lane] = u32(cell.style)
        step.values[lane] = F32(cell.amount * grave_scale * style_scales[cell.style])
      }
    }
  }

  @richness.grow_to(size, 0.0)
}

// For each style, the sum of `vector` over its graves, each by its weight.
pub fn Weights.style_sums(self, vector: [F64]) -> List<F64> {
  require vector.size == @size()

  var sums = List.filled(@style_count(), 0.0)
  for squad in 0..@squad_count() {
    own = vector.chunk(squad, squad_size)
    for step in @squad(squad) {
      for lane in 0..squad_size {
        sums[step.styles[lane]] += F64(step.values[lane]) * own[lane]
      }
    }
  }

  sums
}

// What the similarity matrix would make of `vector` if its entries weren't rounded.
pub fn Weights.exact_product(self, vector: [F64], edit product: [F64]) {
  require vector.size == @size(), product.size == @size()

  by_style = @style_sums(vector)
  for squad in 0..@squad_count() {
    var sums = [0.0; squad_size]
    for step in @squad(squad) {
      for lane in 0..squad_size {
        sums[lane] += F64(step.values[lane]) * by_style[step.styles[lane]]
      }
    }

    product.chunk(squad, squad_size).copy_from(sums)
  }
}
