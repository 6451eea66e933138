// Resamples a cluster's finds.
//
// This is the Bayesian bootstrap: each object gets a random weight that averages 1. Unlike drawing
// with replacement, it never empties a grave or cuts a cluster in two, so every resample has an
// order. But weights alone can't move a grave that has a single style, and the poorest graves would
// look the surest. So each grave also gets one more object, from a grave like itself.
import random
import ./abundance { Cell, Table }

type Holder { grave: Size, running_total: F64 }

// `holders` lists the graves that have each style.
pub type Bootstrap { recorded: read Table, holders: List<List<Holder>> }

pub fn Bootstrap.new(recorded: Table) -> Bootstrap {
  var holders = List.filled(recorded.style_count, List<Holder>())
  for grave in 0..recorded.grave_count() {
    for cell in recorded.row(grave) {
      so_far = holders[cell.style].last()?.running_total else 0.0
      holders[cell.style].push(Holder { grave, running_total: so_far + cell.amount })
    }
  }

  Bootstrap { recorded, holders }
}

pub fn Bootstrap.resample(self, edit rng: random.Rng) -> Table {
  var table = Table()
  for grave in 0..@recorded.grave_count() {
    row = @recorded.row(grave)
    for cell in row { table.add(cell.style, total_weight(cell.amount, edit rng)) }

    similar = pick_holder(@holders[pick_style(row, edit rng)], edit rng)
    extra_style = pick_style(@recorded.row(similar), edit rng)
    table.add(extra_style, total_weight(1.0, edit rng))
    table.end_grave()
  }

  table
}

// The style of one of a grave's objects.
fn pick_style(row: [Cell], edit rng: random.Rng) -> Size {
  row[rng.weighted(row.map(cell => cell.amount)) else panic("every grave has a cell")].style
}

// The grave of one of a style's objects.
fn pick_holder(holders: [Holder], edit rng: random.Rng) -> Size {
  target = rng.float() * holders[holders.size - 1].running_total
  holders[holders.partition_point(holder => holder.running_total < target)].grave
}

// The sum of `count` exponential weights, which is a gamma variate. Marsaglia and Tsang's method
// draws it in the same time for any count.
fn total_weight(count: F64, edit rng: random.Rng) -> F64 {
  require count >= 1.0

  shape = count - 1.0 / 3.0
  loop {
    normal = rng.normal()
    cube = (1.0 + normal / (9.0 * shape).sqrt()).powi(3)
    if cube <= 0.0 { continue }

    uniform = rng.float()
    is_accepted = uniform < 1.0 - 0.0331 * normal.powi(4)
      or uniform.ln() < 0.5 * normal * normal + shape * (1.0 - cube + cube.ln())
    if is_accepted { return shape * cube }
  }
}
