import ./groups
import ./samples { Sample }
import ./survey { Survey }

test "a count's weight has that count as its mean and its variance" {
  count = each(1.0, 3.0, 1e12)
  var rng = random.new(1), errors = List<F64>()
  for _ in 0..20_000 {
    errors.push((total_weight(count, edit rng) - count) / count.sqrt())
  }

  expect (errors.sum() / 20_000.0).abs() < 0.03
  expect (errors.sum(error => error * error) / 20_000.0 - 1.0).abs() < 0.08
}

test "a grave keeps its styles, and gains one from a grave like itself" {
  recorded = Table.of_cluster(samples.sketch("A:x B:xxxy C:yz D:z").graves)
  bootstrap = Bootstrap(recorded)
  var rng = random.new(1), table = Table(), gained = [0; 3]
  for _ in 0..1600 {
    bootstrap.resample(edit table, edit rng)
    expect table.grave_count() == 4 and table.row(0).size == 2 and table.row(0)[0].style == 0
    gained[table.row(0)[1].style] += 1
  }

  // B has 3/4 of style x, and 1/4 of B is y, so A should gain y about 300 times.
  expect 250 < gained[1] < 350 and gained[2] == 0
}

// The plain version, which makes each draw as it comes to it.
fn plain_resample(recorded: Table, edit rng: random.Rng) -> Table {
  var table = Table()
  for grave in 0..recorded.grave_count() {
    row = recorded.row(grave)
    for cell in row { table.add(cell.style, plain_weight(cell.amount, edit rng)) }

    style = plain_pick(row, edit rng)
    holdings = List.filled_by(recorded.grave_count(), other => {
      recorded.row(other).sum(cell => if cell.style == style { cell.amount } else { 0.0 })
    })

    similar = rng.weighted(holdings) else panic("every style has a cell")
    extra_style = plain_pick(recorded.row(similar), edit rng)
    table.add(extra_style, plain_weight(1.0, edit rng))
    table.end_grave()
  }

  table
}

fn plain_pick(row: [Cell], edit rng: random.Rng) -> Size {
  row[rng.weighted(row.map(cell => cell.amount)) else panic("every grave has a cell")].style
}

fn plain_weight(count: F64, edit rng: random.Rng) -> F64 {
  shape = count - 1.0 / 3.0
  loop {
    normal = rng.normal()
    cube = (1.0 + normal / (9.0 * shape).sqrt()).powi(3)
    if cube <= 0.0 { continue }

    uniform = rng.float()
    passes = uniform < 1.0 - 0.0331 * normal.powi(4)
      or uniform.ln() < 0.5 * normal * normal + shape * (1.0 - cube + cube.ln())
    if passes { return shape * cube }
  }
}

test "weights are the plain version's" {
  count = each(1.0, 2.0, 7.0, 1e6, 1e15)
  var rng = random.new(1), plain_rng = random.new(1)
  for _ in 0..20_000 {
    expect total_weight(count, edit rng) == plain_weight(count, edit plain_rng)
  }
}

fn expect_plain_resamples(found: Survey, seed: Int) {
  var table = Table(), rng = random.new(seed), plain_rng = random.new(seed)
  for group in groups.split(found.graves, []) {
    for cluster in group.clusters {
      recorded = Table.of_cluster(cluster.map(member => found.graves[group.graves[member]]))
      Bootstrap(recorded).resample(edit table, edit rng)
      expect table == plain_resample(recorded, edit plain_rng)
    }
  }

  expect rng.next() == plain_rng.next()
}

test "any survey's resamples are the plain version's" (sample: Sample, seed: Int) {
  expect_plain_resamples(sample.survey(), seed)
}

test "a regional survey's resamples are the plain version's" {
  expect_plain_resamples(samples.regional(200, 30, 8, 15, 1), each(0..5))
}
