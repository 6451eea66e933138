import random

fn relations(size: Size, pairs: [(Size, Size)]) -> Precedence {
  Precedence {
    earlier: List.filled_by(
      size,
      grave => pairs.filter(pair => pair.1 == grave).map(pair => pair.0),
    ),
  }
}

fn typical(precedence: Precedence, chains: [List<Size>], holds_first: Bool = false) -> Arrangement {
  var chance = Chance.typical
  arrange(precedence, chains, holds_first, edit chance)
}

// The different orders that 300 draws give, sorted.
fn drawn(precedence: Precedence, chains: [List<Size>]) -> List<List<Size>> {
  var chance = Chance.drawn(random.new(1)), orders = Set<List<Size>>()
  for _ in 0..300 {
    orders.add(arrange(precedence, chains, true, edit chance).order)
  }

  orders.keys().sorted()
}

test "with no relations, the style order stands and has no direction" {
  expect typical(relations(3, []), [[2, 0, 1]])
    == Arrangement { order: [2, 0, 1], leanings: [:neither] }
}

test "one relation turns the whole chain" {
  expect typical(relations(4, [(1, 2)]), [[3, 2, 1, 0]])
    == Arrangement { order: [0, 1, 2, 3], leanings: [:backward] }
}

test "relations through an empty grave turn the chain too" {
  expect typical(relations(4, [(0, 1), (1, 2)]), [[3, 2, 0]])
    == Arrangement { order: [0, 1, 2, 3], leanings: [:backward] }
}

test "graves whose styles run against a relation meet halfway" {
  expect typical(relations(6, [(0, 1)]), [[2, 1, 3, 4, 0, 5]], true).order == [2, 3, 0, 1, 4, 5]
}

test "a small cluster doesn't reorder a large one" {
  expect drawn(relations(6, [(3, 4)]), [[0, 1, 2, 3], [4, 5]])
    .all(order => order.filter(grave => grave < 4) == [0, 1, 2, 3])
}

test "a cluster takes its direction from its relations to another" {
  found = typical(relations(6, [(0, 2), (3, 5)]), [[1, 2, 3, 4], [5, 0]])
  expect found.leanings == [:neither, :backward]
}

test "an empty grave is drawn in every place that its relations allow" {
  expect drawn(relations(5, [(0, 1), (1, 4)]), [[0, 2, 3, 4]])
    == [[0, 1, 2, 3, 4], [0, 2, 1, 3, 4], [0, 2, 3, 1, 4]]
}

test "a cluster with no direction is drawn both ways round, and in every overlap" {
  expect drawn(relations(4, [(1, 2)]), [[0, 1], [2, 3]])
    == [[0, 1, 2, 3], [0, 1, 3, 2], [0, 3, 1, 2], [3, 0, 1, 2]]
}

test "each of a long series of clusters keeps its style order" {
  var pairs = List<(Size, Size)>(), chains = List<List<Size>>()
  for first in 0..400 by 4 {
    chains.push([first, first + 2, first + 1, first + 3])
    pairs.push((first, first + 3))
    if first > 0 { pairs.push((first - 1, first)) }
  }

  expect typical(relations(400, pairs), chains).order == chains.flat_map(chain => chain)
}
