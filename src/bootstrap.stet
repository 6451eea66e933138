// Resamples a cluster's finds.
//
// This is the Bayesian bootstrap: each object gets a random weight that averages 1. Unlike drawing
// with replacement, it never empties a grave or cuts a cluster in two, so every resample has an
// order. But weights alone can't move a grave that has a single style, and the poorest graves would
// look the surest. So each grave also gets one more object, from a grave like itself.
import random
import ./abundance { Cell, Table }
import ./urns { Batch, Urns }

pub type Bootstrap {
  recorded: read Table,
  styles_in: Urns,  // for each grave, the styles of its objects
  graves_of: Urns,  // for each style, the graves of its objects
}

pub fn Bootstrap.new(recorded: Table) -> Bootstrap {
  var styles_in = Urns(), graves_of = Urns()
  var holders = List.filled(recorded.style_count, List<Batch>())
  for grave in 0..recorded.grave_count() {
    row = recorded.row(grave)
    styles_in.add(row.map(cell => Batch { number: cell.style, count: cell.amount }))
    for cell in row {
      holders[cell.style].push(Batch { number: grave, count: cell.amount })
    }
  }

  for batches in holders { graves_of.add(batches) }
  Bootstrap { recorded, styles_in, graves_of }
}

// Replaces `table` with a resample, in the memory that it already has.
pub simd fn Bootstrap.resample(self, edit table: Table, edit rng: random.Rng) {
  table.reshape_like(@recorded, extra_cells: 1)
  var trails = List.filled(@recorded.grave_count(), [0.0; 3])
  draw(@recorded, edit table, edit trails, edit rng)

  // These lookups miss the cache, so each has a loop where many can be under way at once.
  var reached = List.filled_by(trails.size, grave => @styles_in.draw(grave, trails[grave][0]))
  for grave, edit number in reached { number = @graves_of.draw(number, trails[grave][1]) }
  for grave, similar in reached {
    edit row = table.row(grave)
    row[row.size - 1].style = @styles_in.draw(similar, trails[grave][2])
  }
}

// Draws each cell's weight, and the three fractions that lead to each grave's extra object: to one
// of the grave's styles, to a grave that has it, and on to one of that grave's styles.
simd fn draw(
  recorded: Table,
  edit table: Table,
  edit trails: [[F64; 3]],
  edit shared_rng: random.Rng,
) {
  // A generator of its own can stay in registers.
  var rng = shared_rng
  for grave, edit trail in trails {
    cells = recorded.row(grave)
    edit row = table.row(grave)
    edit kept = row[..cells.size]
    for at, cell in cells {
      kept[at] = Cell { style: cell.style, amount: total_weight(cell.amount, edit rng) }
    }

    for edit fraction in trail { fraction = rng.float() }
    row[cells.size].amount = total_weight(1.0, edit rng)
  }

  shared_rng = rng
}

// The sum of `count` exponential weights, which is a gamma variate. Marsaglia and Tsang's method
// draws it in the same time for any count.
inline fn total_weight(count: F64, edit rng: random.Rng) -> F64 {
  require count >= 1.0

  shape = count - 1.0 / 3.0
  root = (9.0 * shape).sqrt()
  loop {
    normal = rng.normal()
    if normal <= -root { continue }

    uniform = rng.float()
    square = normal * normal
    if uniform < 1.0 - 0.0331 * (square * square) or is_accepted(shape, normal, root, uniform) {
      base = 1.0 + normal / root
      return shape * (base * base * base)
    }
  }
}

// The method's full test, of whether `uniform` is below exp(-loss).
fn is_accepted(shape: F64, normal: F64, root: F64, uniform: F64) -> Bool {
  // Bounds on the loss nearly always settle it without a logarithm. They're only trusted where
  // they're well clear of the rounding in the test itself.
  offset = normal / root
  rough_loss = 0.75 * shape * (offset * offset) * (offset * offset)
  margin = 1e-13 * shape
  most = rough_loss / min(1.0 + offset, 1.0)
  least = rough_loss / max(1.0 + offset, 1.0)
  if uniform < 1.0 - most - margin { return true }
  if uniform * (1.0 + least + 0.5 * least * least) > 1.0 + margin { return false }

  cube = (1.0 + offset).powi(3)
  uniform.ln() < 0.5 * normal * normal + shape * (1.0 - cube + cube.ln())
}
