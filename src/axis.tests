fn table_of(rows: [List<Int>]) -> Table {
  var table = Table()
  for row in rows {
    for style, count in row {
      if count > 0 { table.add(style, F64(count)) }
    }

    table.end_grave()
  }

  table
}

fn axis_of(rows: [List<Int>], seed: Int = 0) -> Axis {
  var matrix = Matrix(), rng = random.new(seed)
  main_axis(table_of(rows), edit matrix, edit rng)
}

test "a shuffled chain of graves is put back in order" {
  size = each(2, 3, 4, 33, 150)
  var ages = List.filled_by(size, age => age), rng = random.new(size)
  rng.shuffle(edit ages)
  found = axis_of(ages.map(age => List.filled_by(size + 1, style => Int(age <= style <= age + 1))))
  found_ages = found.order().map(grave => ages[grave])
  expect found.has_trend
  expect found_ages.is_sorted() or found_ages.reversed().is_sorted()
}

test "graves with the same mix of styles have no trend" (seed: u32) {
  expect not axis_of([[1], [1]], seed).has_trend
  expect not axis_of([[1, 2], [2, 4], [300, 600]], seed).has_trend
  expect not axis_of(List.filled_by(40, grave => [grave + 1]), seed).has_trend

  var rng = random.new(seed)
  rows: List<List<Int>> = List.filled_by(each(2, 3, 40), grave => [grave + 1, 3 * grave + 3])
  expect not recorded_axis(table_of(rows), edit rng).has_trend
  expect not recorded_axis(table_of(rows.map(_ => [1, 3])), edit rng).has_trend
}

type Graves = Int where 3 <= it <= 60
type Tilt = Int where 10 <= it <= 1000

// One style gains on the other from the first grave to the last. The fainter that is, the likelier
// that a start shows nothing of it.
test "a trend is found whatever the search starts from" (size: Graves, tilt: Tilt, seed: u32) {
  var rng = random.new(seed)
  rows: List<List<Int>> = List.filled_by(size, grave => [1000, 1000 + tilt * grave, 1000])
  expect recorded_axis(table_of(rows), edit rng).has_trend
}

// Reciprocal averaging, the textbook route to the same scores, which has no similarity matrix.
fn plain_scores(rows: [List<Int>]) -> List<F64> {
  graves = List.filled_by(rows.size, g => g)
  styles = List.filled_by(rows[0].size, s => s)
  var scores = graves.map(g => F64(g).sin())
  for _ in 0..300 {
    ages = styles.map(s => graves.sum(g => F64(rows[g][s]) * scores[g]) / F64(rows.sum(r => r[s])))
    averages = rows.map(row => styles.sum(s => F64(row[s]) * ages[s]) / F64(row.sum()))
    mean = graves.sum(g => F64(rows[g].sum()) * averages[g]) / F64(rows.sum(row => row.sum()))
    spread = averages.sum(x => (x - mean).abs())
    scores = averages.map(x => (x - mean) / spread)
  }

  scores
}

test "the order is that of reciprocal averaging" {
  var rng = random.new(each(0..10)), rows = List.filled(20, List.filled(14, 0))
  for grave in 0..20 {
    for style in grave / 2..grave / 2 + 5 { rows[grave][style] = rng.between(1, 30) }
  }

  scores = plain_scores(rows)
  found = axis_of(rows).order().map(grave => scores[grave])
  expect found.is_sorted() or found.reversed().is_sorted()
}
