// A cluster's main axis in its recorded finds, for its resamples' axes to be compared with.
//
// Scores are compared, and not ranks. Graves that all but tie get their ranks by chance, and a
// crowd of them would outweigh the few graves that do differ.
import math
import ./abundance { Table }

// Both lists have an item for each of the table's graves, which counts by its share of the finds.
// `factors` is that share times the grave's standard score.
pub type Trend { shares: List<F64>, factors: List<F64> }

// `scores` is the main axis of `recorded`.
pub fn Trend.of(recorded: Table, scores: [F64]) -> Trend {
  totals = recorded.grave_totals()
  total = totals.sum()
  shares = totals.map(own => own / total)
  (mean, deviation) = mean_and_deviation(scores, shares)
  Trend {
    shares,
    factors: List.filled_by(shares.size, g => shares[g] * (scores[g] - mean) / deviation),
  }
}

pub fn Trend.reverse(edit self) {
  for edit factor in @factors { factor = -factor }
}

// How closely another axis follows this one, from 1 if it's the same to -1 if it's the mirror
// image.
pub fn Trend.correlation(self, scores: [F64]) -> F64 {
  math.dot(@factors, scores) / mean_and_deviation(scores, @shares).1
}

// Whether an axis with this correlation owes more to the trend than to all other trends together.
// Where two trends are equally strong, that's a toss-up.
pub fn is_followed(correlation: F64) -> Bool { correlation * correlation > 0.5 }

expect is_followed(0.71) and is_followed(-0.71) and not is_followed(0.7)

fn mean_and_deviation(scores: [F64], shares: [F64]) -> (F64, F64) {
  mean = math.dot(shares, scores)
  (mean, math.dot(shares, scores.map(score => (score - mean) * (score - mean))).sqrt())
}

test "a correlation ignores scale and offset, and counts a grave by its finds" {
  var table = Table()
  for amount in [1.0, 1.0, 2.0] {
    table.add(0, amount)
    table.end_grave()
  }

  var trend = Trend.of(table, [2.0, 0.0, 1.0])
  expect (trend.correlation([70.0, 50.0, 60.0]) - 1.0).abs() < 1e-12
  expect trend.correlation([0.0, 0.0, 1.0]).abs() < 1e-12

  trend.reverse()
  expect (trend.correlation([1.0, 0.0, 0.0]) + (2.0 / 3.0).sqrt()).abs() < 1e-12
}
