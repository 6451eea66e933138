import ./bootstrap { Bootstrap }
import ./groups
import ./ranking
import ./samples
import ./similarity { Matrix }
import ./survey { Survey }

fn largest_cluster(found: Survey) -> Table {
  group = groups.split(found.graves, [])[0]
  Table.of_cluster(group.clusters[0].map(member => found.graves[group.graves[member]]))
}

fn plain_axis(table: Table, edit rng: random.Rng) -> Axis {
  var matrix = Matrix()
  axis.main_axis(table, edit matrix, edit rng)
}

fn guide_of(recorded: Table) -> Guide? {
  var rng = random.new(0)
  Guide.of(recorded, plain_axis(recorded, edit rng))
}

// Orders a few resamples both ways, and returns how many of them the guide was a help with. Graves
// may only change places where the plain search has all but the same score for them.
fn expect_plain_orders(recorded: Table, seed: Int) -> Int {
  guide = guide_of(recorded) else return 0
  var search = Search(), table = Table(), rng = random.new(seed), helped = 0
  for _ in 0..3 {
    Bootstrap(recorded).resample(edit table, edit rng)
    var plain_rng = copy rng, unused_rng = copy rng
    plain = plain_axis(table, edit plain_rng)
    found = search.scores(table, guide, edit rng) else {
      expect rng.next() == unused_rng.next()
      continue
    }

    helped += 1
    var order = ranking.by_score(found)
    expect rng.next() == plain_rng.next()
    expect order.sorted() == plain.order().sorted()

    vector = plain.estimate(0).vector
    scores = table.grave_totals().map(total => total.sqrt())
    rising = plain.order().map(grave => vector[grave] / scores[grave])

    // Where the start is all but square to the axis, rounding decides which end comes first.
    is_toss_up = plain.reduced.eigenpair(0).vector[0] < 1e-5
    if is_toss_up and vector[order[0]] > 0.0 { order.reverse() }

    spread = rising[rising.size - 1] - rising[0]
    for position, grave in order {
      expect (vector[grave] / scores[grave] - rising[position]).abs() < 1e-4 * spread
    }
  }

  helped
}

test "a regional survey's resamples get their plain orders" {
  (graves, styles, span, most_finds) = each((100, 20, 6, 9), (300, 40, 8, 15), (200, 3, 2, 4))
  recorded = largest_cluster(samples.regional(graves, styles, span, most_finds, 1))
  expect expect_plain_orders(recorded, 1) == 3
}

type Few = Int where 1 <= it <= 30

// These run from a clear sequence to noise with no strongest trend.
test "any survey's resamples get their plain orders" (
  styles: Few,
  span: Few,
  most: Few,
  seed: u32,
) {
  _ = expect_plain_orders(largest_cluster(samples.regional(110, styles, span, most, seed)), seed)
}

test "a start that's square to the axis still gets the plain order, one way round or the other" {
  seed = 3228543405
  expect expect_plain_orders(largest_cluster(samples.regional(110, 2, 6, 28, seed)), seed) > 0
}

fn chain(count: fn(Int) -> F64) -> Table {
  var table = Table()
  for grave in 0..120 {
    table.add(max(grave - 1, 0), count(grave))
    table.add(min(grave, 118), 1.0)
    table.end_grave()
  }

  table
}

test "a chain's resamples get their plain orders, whatever its counts" {
  _ = expect_plain_orders(chain(_ => 1.0), 1)
  _ = expect_plain_orders(chain(grave => if grave % 7 == 0 { 30.0 } else { 2.0 }), 1)
}

test "a misleading guide is given up" {
  recorded = chain(_ => 1.0)
  var guide = guide_of(recorded) else panic("a chain has a trend")
  var search = Search(), rng = random.new(1)
  rng.shuffle(edit guide.style_scores)
  guide.most_products = 3
  expect search.scores(recorded, guide, edit rng) is none
}

test "a small cluster has no guide, nor does one with no trend" {
  expect guide_of(largest_cluster(samples.regional(fewest_graves - 1, 9, 3, 5, 1))) is none

  var same = Table()
  for _ in 0..fewest_graves {
    same.add(0, 1.0)
    same.end_grave()
  }

  expect guide_of(same) is none
}

test "graves tie if they have just the same one style" {
  var table = Table()
  for row in [[0, 0], [0, 0], [0, 1], [1, 1], [2, 2], [2, 2], [2, 2]] {
    for style in row { table.add(style, 1.0) }
    table.end_grave()
  }

  expect tied_count(table) == 5 and has_many_ties(table)
  expect not has_many_ties(chain(_ => 1.0))
}

test "a faint trend in large counts has no guide" {
  var table = Table(), rng = random.new(1)
  for _ in 0..fewest_graves {
    for style in 0..5 { table.add(style, F64(rng.between(97_000, 103_000))) }
    table.end_grave()
  }

  expect plain_axis(table, edit rng).has_trend and guide_of(table) is none
}
