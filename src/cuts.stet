// Chooses where to cut a sequence, so that its phases differ most in their styles.
//
// A phase's *score* is the sum over styles of c² / (p × s), where c of the phase's p finds are in a
// style that has s in all. The table here has a row for each grave that has finds.
import ./abundance { Table }
import ./gaps { Gap }
import ./survey { Grave }

// Phases are named by letter.
pub const most_phases = 26

pub type PhaseCount = Int where 2 <= it <= most_phases

// Sums of scores that are this close count as equal.
const tolerance = 1e-9

const impossible = -F64.infinity()

// For each number of phases from 0 up, the highest sum of their scores, or `impossible`.
type Sums = [F64; most_phases + 1]

// The position where each phase but the first starts. `graves` are in their printed order, with
// just the finds that count, and `weighed` has the gaps between them.
pub fn choose(graves: [Grave], weighed: [Gap], wanted: PhaseCount) -> List<Size> {
  claim result.size < wanted
  claim every cut in result { 0 < cut < graves.size and is_cuttable(weighed, cut) }
  claim every j in 0..result.size {
    every i in 0..j { result[i] < result[j] }
  }

  places = places_to_cut(graves, weighed)
  table = Table.of_cluster(graves.filter(grave => grave.finds.size > 0))
  scorer = Scorer(table)
  best = best_sums(scorer, places)
  count = best[0][..wanted + 1].find_last_where(sum => sum > impossible) else return []

  // Each cut is the earliest that can still lead to a sum within `tolerance` of the highest.
  var cuts = List<Size>(), start: Size = 0, slack = tolerance
  for left in reverse 1..count {
    invariant every cut in cuts {
      start < places.size and places[start] is some(at) and cut <= at
    }

    scores = scorer.scores_from(start)
    nearest = start + 2
    totals = List.filled_by(
      places.size - nearest,
      at => scores[nearest + at][0] + best[nearest + at][left],
    )
    highest = totals.max() else panic("there's room for the phases that are left")
    chosen = totals.find_where(total => highest - total <= slack) else panic("one is the highest")
    slack -= highest - totals[chosen]
    start = nearest + chosen
    cuts.push(places[start] else panic("a phase only starts at a place"))
  }

  cuts
}

// Whether something orders the grave at `position` and the one above it.
pub spec fn is_cuttable(weighed: [Gap], position: Int) -> Bool {
  weighed.get(position - 1) != Gap.open
}

// For each row, the first position at which a phase could start with that row, if there is one. A
// later position would give the same scores, so it would never be chosen.
fn places_to_cut(graves: [Grave], weighed: [Gap]) -> List<Size?> {
  claim every row, place in result {
    if place is some(at) { row <= at < graves.size and is_cuttable(weighed, at) }
  }

  claim every j in 0..result.size {
    every i in 0..j {
      if result[i] is some(above) and result[j] is some(below) { above < below }
    }
  }

  var places = List<Size?>(), place: Size? = 0
  for position, grave in graves {
    if place is none and weighed[position - 1] is not :open { place = position }
    if grave.finds.size > 0 { places.push(place.take()) }
  }

  places
}

// For each row, the best that phases can do from there to the end. One more is for the end itself.
simd fn best_sums(scorer: Scorer, places: [Size?]) -> List<Sums> {
  var best: List<Sums> = List.filled(places.size + 1, [impossible; most_phases + 1])
  best[places.size][0] = 0.0
  var scores = List<Lanes>()
  for start, place in reverse places {
    lane = start % lane_count
    if scores.is_empty() or lane == lane_count - 1 { scores = scorer.scores_from(start - lane) }
    if place is none { continue }

    var highest = [impossible; most_phases]
    for end in start..scores.size {
      (score, rest) = (scores[end][lane], best[end])
      for left in 0..most_phases {
        sum = score + rest[left]
        highest[left] = if sum > highest[left] { sum } else { highest[left] }
      }
    }

    best[start][1..].copy_from(highest)
  }

  best
}

// `weights` has 1 / s for each style.
type Scorer { table: Table, weights: List<F64>, row_totals: List<F64> }

fn Scorer.new(take table: Table) -> Scorer {
  weights = table.style_totals().map(total => 1.0 / total)
  row_totals = table.grave_totals()
  Scorer { table, weights, row_totals }
}

// Phases with this many different starts are scored side by side.
const lane_count = 16

type Lanes = [F64; lane_count]

// `result[end][lane]` is the score of the rows from `first + lane` up to `end`, if that's at least
// two rows.
simd fn Scorer.scores_from(self, first: Size) -> List<Lanes> {
  var scores: List<Lanes> = List.filled(@row_totals.size + 1, [impossible; lane_count])
  var held: List<Lanes> = List.filled(@weights.size, [0.0; lane_count])
  var has_begun = [0.0; lane_count], squares = [0.0; lane_count], totals = [0.0; lane_count]
  for row in first..@row_totals.size {
    if row - first < lane_count { has_begun[row - first] = 1.0 }

    // Nothing is subtracted, so rounding stays far below `tolerance` however large the counts are.
    for cell in @table.row(row) {
      share = cell.amount * @weights[cell.style]
      edit counts = held[cell.style]
      for lane in 0..lane_count {
        after = counts[lane] + cell.amount * has_begun[lane]
        squares[lane] += (counts[lane] + after) * share
        counts[lane] = after
      }
    }

    for lane in 0..lane_count {
      totals[lane] += @row_totals[row] * has_begun[lane]
      if first + lane < row { scores[row + 1][lane] = squares[lane] / totals[lane] }
    }
  }

  scores
}
