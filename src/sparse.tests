import random
import ./samples
import ./similarity { Matrix }

fn expect_dense_product(table: Table, seed: Int) {
  var rng = random.new(seed), vector = List<F64>(), dense = Matrix()
  for _ in 0..table.grave_count() { vector.push(rng.float() - 0.5) }
  dense.rebuild(table)
  expect Sparse.of(table).times(vector) == dense.times(vector)
}

fn regional(graves: Int, styles: Int, span: Int, seed: Int) -> Table {
  Table.of_cluster(samples.regional(graves, styles, span, 12, seed).graves)
}

test "the product is exactly the dense one on both sides of each strip's edge" {
  expect_dense_product(regional(each(2, 31, 32, 33, 64, 65, 300), 30, 6, 1), 1)
}

type Few = Int where 1 <= it <= 100

test "any survey's product is exactly the dense one" (
  graves: Few,
  styles: Few,
  span: Few,
  seed: u32,
) {
  expect_dense_product(regional(graves, styles, span, seed), seed)
}

test "it suits a large survey whose styles are short-lived" {
  table = regional(1100, 300, 10, 1)
  expect suits(table) and not suits(regional(1100, 5, 10, 1)) and not suits(regional(99, 99, 2, 1))
  expect_dense_product(table, 1)
}
