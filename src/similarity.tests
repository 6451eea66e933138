import random

// A style may come twice in a grave, as it does in a resample.
fn random_table(graves: Size, edit rng: random.Rng) -> Table {
  var table = Table()
  for _ in 0..graves {
    for _ in 0..rng.between(1, 4) {
      table.add(rng.below(min(table.style_count + 1, 12)), 0.01 + 9.0 * rng.float())
    }

    table.end_grave()
  }

  table
}

// The formula as it's written, on a dense table.
fn plain_product(table: Table, vector: [F64]) -> List<F64> {
  var amounts = List.filled(vector.size, List.filled(table.style_count, 0.0))
  for grave in 0..vector.size {
    for cell in table.row(grave) { amounts[grave][cell.style] += cell.amount }
  }

  grave_totals = amounts.map(row => row.sum())
  var product = List.filled(vector.size, 0.0)
  for s in 0..table.style_count {
    style_total = amounts.sum(row => row[s])
    for g in 0..vector.size {
      for h in 0..vector.size {
        scale = style_total * (grave_totals[g] * grave_totals[h]).sqrt()
        product[g] += amounts[g][s] * amounts[h][s] / scale * vector[h]
      }
    }
  }

  product
}

fn expect_plain_product(edit matrix: Matrix, graves: Size, seed: Int) {
  var rng = random.new(seed), vector = List<F64>()
  table = random_table(graves, edit rng)
  for _ in 0..graves { vector.push(rng.float() - 0.5) }

  matrix.rebuild(table)
  product = matrix.times(vector)
  expect product.size == graves
  for grave, expected in plain_product(table, vector) {
    expect (product[grave] - expected).abs() < 1e-6
  }
}

test "the product matches the plain one on both sides of each strip's edge" {
  var matrix = Matrix()
  expect_plain_product(edit matrix, each(0, 1, 2, 31, 32, 33, 63, 64, 65, 130), 1)
}

type GraveCount = Int where 0 <= it <= 70

test "a rebuilt matrix keeps nothing of the last one" (
  first: GraveCount,
  second: GraveCount,
  seed: u32,
) {
  var matrix = Matrix()
  expect_plain_product(edit matrix, first, seed)
  expect_plain_product(edit matrix, second, Int(seed) + 1)
}
