import random
import ./abundance { Table }
import ./similarity { Matrix }

// Graves in order of age, with one stray in twenty. A style may come twice in a grave.
fn banded_table(graves: Size, edit rng: random.Rng) -> Table {
  var table = Table()
  for grave in 0..graves {
    table.add(grave / 6, 1.0)
    for _ in 0..rng.below(6) {
      latest = if rng.chance(0.05) { rng.below(graves) } else { grave + rng.below(20) }
      table.add(min(latest, graves - 1) / 6, 0.01 + 9.0 * rng.float())
    }

    table.end_grave()
  }

  table
}

fn weights_of(table: Table, graves: [Size]) -> Weights {
  var weights = Weights()
  weights.refill(table, graves)
  weights
}

// Compares both of the products with the dense matrix's. The outline is made for another table.
fn expect_dense_product(edit band: Band, size: Size, is_shuffled: Bool, seed: Int) {
  var rng = random.new(seed), graves = List.filled_by(size, grave => Size(grave))
  if is_shuffled { rng.shuffle(edit graves) }
  outline = Outline.of(weights_of(banded_table(size, edit rng), graves))
  table = banded_table(size, edit rng)
  weights = weights_of(table, graves)

  var vector = List<F64>(), dense = Matrix(), by_position = List.filled(weights.size(), 0.0)
  for _ in 0..size { vector.push(rng.float() - 0.5) }
  for position, grave in graves { by_position[position] = vector[grave] }
  dense.rebuild(table)
  expected = dense.times(vector)

  var rounded = List.filled(weights.size(), F32(9)), exact = List.filled(weights.size(), 9.0)
  band.rebuild(weights, outline)
  band.multiply(outline, by_position.map(x => F32(x)), edit rounded)
  weights.exact_product(by_position, edit exact)
  for position, grave in graves {
    expect (exact[position] - expected[grave]).abs() < 1e-6
    expect (F64(rounded[position]) - expected[grave]).abs() < 5e-4
  }

  expect rounded[size..].all(x => x == 0.0) and exact[size..].all(x => x == 0.0)
}

test "the product matches the dense one on both sides of each block's edge" {
  var band = Band()
  expect_dense_product(edit band, each(1, 2, 31, 32, 33, 64, 65, 130, 400), each(false, true), 1)
}

test "strays are kept outside a narrow band" {
  var rng = random.new(1), band = Band()
  weights = weights_of(banded_table(400, edit rng), List.filled_by(400, grave => Size(grave)))
  outline = Outline.of(weights)
  band.rebuild(weights, outline)
  expect 13 < band.tiles.size < 40 and band.runs.size > 20
}

type GraveCount = Int where 1 <= it <= 130

test "a rebuilt band keeps nothing of the last one" (
  first: GraveCount,
  second: GraveCount,
  is_shuffled: Bool,
  seed: u32,
) {
  var band = Band()
  expect_dense_product(edit band, first, is_shuffled, seed)
  expect_dense_product(edit band, second, is_shuffled, Int(seed) + 1)
}
