import random
import ./plain_timeline
import ./samples

fn relations(size: Size, pairs: [(Size, Size)]) -> Precedence {
  Precedence(
    List.filled_by(size, grave => pairs.filter(pair => pair.1 == grave).map(pair => pair.0))
  )
}

fn no_twins(precedence: Precedence) -> Twins { Twins(precedence.grave_count()) }

fn typical(precedence: Precedence, chains: [List<Size>], holds_first: Bool = false) -> Arrangement {
  var chance = Chance.typical
  arrange(precedence, chains, no_twins(precedence), holds_first, edit chance)
}

// The different orders that 300 draws give, sorted.
fn drawn(precedence: Precedence, chains: [List<Size>]) -> List<List<Size>> {
  var chance = Chance.drawn(random.new(1)), orders = Set<List<Size>>()
  for _ in 0..300 {
    orders.add(arrange(precedence, chains, no_twins(precedence), true, edit chance).order)
  }

  orders.keys().sorted()
}

test "with no relations, the style order stands and has no direction" {
  expect typical(relations(3, []), [[2, 0, 1]])
    == Arrangement { order: [2, 0, 1], leanings: [:neither] }
}

test "one relation turns the whole chain" {
  expect typical(relations(4, [(1, 2)]), [[3, 2, 1, 0]])
    == Arrangement { order: [0, 1, 2, 3], leanings: [:backward] }
}

test "relations through an empty grave turn the chain too" {
  expect typical(relations(4, [(0, 1), (1, 2)]), [[3, 2, 0]])
    == Arrangement { order: [0, 1, 2, 3], leanings: [:backward] }
}

test "graves whose styles run against a relation meet halfway" {
  expect typical(relations(6, [(0, 1)]), [[2, 1, 3, 4, 0, 5]], true).order == [2, 3, 0, 1, 4, 5]
}

test "a small cluster doesn't reorder a large one" {
  expect drawn(relations(6, [(3, 4)]), [[0, 1, 2, 3], [4, 5]])
    .all(order => order.filter(grave => grave < 4) == [0, 1, 2, 3])
}

test "a cluster takes its direction from its relations to another" {
  found = typical(relations(6, [(0, 2), (3, 5)]), [[1, 2, 3, 4], [5, 0]])
  expect found.leanings == [:neither, :backward]
}

test "an empty grave is drawn in every place that its relations allow" {
  expect drawn(relations(5, [(0, 1), (1, 4)]), [[0, 2, 3, 4]])
    == [[0, 1, 2, 3, 4], [0, 2, 1, 3, 4], [0, 2, 3, 1, 4]]
}

test "a cluster with no direction is drawn both ways round, and in every overlap" {
  expect drawn(relations(4, [(1, 2)]), [[0, 1], [2, 3]])
    == [[0, 1, 2, 3], [0, 1, 3, 2], [0, 3, 1, 2], [3, 0, 1, 2]]
}

test "each of a long series of clusters keeps its style order" {
  var pairs = List<(Size, Size)>(), chains = List<List<Size>>()
  for first in 0..400 by 4 {
    chains.push([first, first + 2, first + 1, first + 3])
    pairs.push((first, first + 3))
    if first > 0 { pairs.push((first - 1, first)) }
  }

  expect typical(relations(400, pairs), chains).order == chains.flat_map(chain => chain)
}

fn has_no_circle(size: Size, steps: [(Size, Size)]) -> Bool {
  leads = samples.closure(size, (a, b) => steps.any(step => step.0 == a and step.1 == b))
  List.filled_by(size, grave => leads[grave][grave]).all(is_on_circle => not is_on_circle)
}

fn steps_along(order: [Size]) -> List<(Size, Size)> {
  List.filled_by(max(order.size - 1, 0), at => (order[at], order[at + 1]))
}

fn keeps_order(order: [Size], chain: [Size]) -> Bool {
  found = order.filter(grave => chain.has(grave))
  found == chain or found.reversed() == chain
}

test "styles only give way where relations and the larger clusters leave no choice" (seed: u32) {
  var rng = random.new(seed), graves = List.filled_by(16, grave => Size(grave))
  rng.shuffle(edit graves)
  chains: List<List<Size>> = [copy graves[..5], copy graves[5..10], copy graves[10..15]]
  pairs = List.filled_by(each(2, 4, 8, 16), _ => {
    later = rng.between(1, 15)
    (Size(rng.below(later)), Size(later))
  })

  precedence = relations(16, pairs)
  var chance = if each(false, true) { Chance.drawn(rng) } else { Chance.typical }
  order = arrange(precedence, chains, no_twins(precedence), holds_first: false, edit chance).order
  for at, chain in chains {
    expect keeps_order(order, chain.filter(grave => not precedence.is_related[grave]))

    fixed = pairs + steps_along(order.filter(grave => graves[..5 * at].has(grave)))
    if [copy chain, chain.reversed()].any(way => has_no_circle(16, fixed + steps_along(way))) {
      expect keeps_order(order, chain)
    }
  }
}

type Few = Int where 0 <= it <= 4

test "any group is arranged as the plain version does it" (
  extra_graves: u8,
  relation_count: u8,
  chain_count: Few,
  loose_count: Few,
  holds_first: Bool,
  seed: u32,
) {
  size = 2 * chain_count + loose_count + 2 + extra_graves % 80
  var rng = random.new(seed), pairs = List<(Size, Size)>()
  for _ in 0..relation_count % 40 {
    later = rng.between(1, size - 1)
    pairs.push((rng.below(later), later))
  }

  var graves = List.filled_by(size, grave => Size(grave))
  rng.shuffle(edit graves)
  chained = graves[loose_count..]
  chains = List.filled_by(chain_count, at => {
    copy chained[chained.size * at / chain_count..chained.size * (at + 1) / chain_count]
  })

  // Twins needn't be neighbors, since a resample scatters them.
  mix_count = each(size, 3)
  var twins = Twins(size)
  for set in chains.flat_map(chain => chain.group_by(grave => grave % mix_count).values()) {
    for grave in set { twins.labels[grave] = set[0] }
  }

  precedence = relations(size, pairs)
  var chance = if each(false, true) { Chance.drawn(rng) } else { Chance.typical }
  var plain_chance = copy chance
  expect arrange(precedence, chains, twins, holds_first, edit chance)
    == plain_timeline.arrange(precedence, chains, twins.labels, holds_first, edit plain_chance)
}
