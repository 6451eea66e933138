import ./samples

test "a count's weight has that count as its mean and its variance" {
  count = each(1.0, 3.0, 1e12)
  var rng = random.new(1), errors = List<F64>()
  for _ in 0..20_000 {
    errors.push((total_weight(count, edit rng) - count) / count.sqrt())
  }

  expect (errors.sum() / 20_000.0).abs() < 0.03
  expect (errors.sum(error => error * error) / 20_000.0 - 1.0).abs() < 0.08
}

test "a grave keeps its styles, and gains one from a grave like itself" {
  recorded = Table.of_cluster(samples.sketch("A:x B:xxxy C:yz D:z").graves)
  bootstrap = Bootstrap(recorded)
  var rng = random.new(1), gained = [0; 3]
  for _ in 0..1600 {
    table = bootstrap.resample(edit rng)
    expect table.grave_count() == 4 and table.row(0).size == 2 and table.row(0)[0].style == 0
    gained[table.row(0)[1].style] += 1
  }

  // B has 3/4 of style x, and 1/4 of B is y, so A should gain y about 300 times.
  expect 250 < gained[1] < 350 and gained[2] == 0
}
