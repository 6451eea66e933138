// What puts each grave of a sequence before the next, and how firmly.
import ./groups { Group }
import ./precedence { Precedence }
import ./proposal { Cluster }
import ./survey { Grave }

pub type Percent = Int where 0 <= it <= 100

// An order is barely supported if fewer of the trials than this keep it. Chance alone gives 50%.
pub const firm_percent = 75

pub type Gap =
  | known                             // A known relation orders the two.
  | styles(kept: Percent, ties: Int)  // `ties` counts the finds that are matched across the gap.
  | open                              // Nothing orders the two, so either could come first.

pub fn Gap.is_weak(self) -> Bool {
  match self {
    :known => false
    :styles(kept, _) => kept < firm_percent
    :open => true
  }
}

// Resampling never takes a find away, so it can't show that a sequence hangs on one object, which
// may be an heirloom or have been misread. This does.
pub fn Gap.is_thin(self) -> Bool { self is :styles(_, ties) and ties <= 1 }

// The gap after each grave of `order` but the last. `positions` has each grave's position in each
// trial.
pub fn weigh(
  graves: [Grave],
  group: Group,
  clusters: [Cluster],
  order: [Size],
  positions: [List<Size>],
) -> List<Gap> {
  var trend_of: List<Size?> = List.filled(group.graves.size, none)
  for number, cluster in clusters {
    if not cluster.has_trend { continue }
    for member in cluster.members { trend_of[member] = number }
  }

  is_known = known_gaps(group.precedence, order)
  ties = ties_across(order.map(member => graves[group.graves[member]]))
  List.filled_by(order.size - 1, at => {
    (before, after) = (order[at], order[at + 1])
    if is_known[at] { return Gap.known }
    if trend_of[before] is none or trend_of[before] != trend_of[after] { return Gap.open }
    Gap.styles(percent_before(positions[before], positions[after]), ties[at])
  })
}

// Whether relations order each two neighbors, directly or through graves that `order` leaves out.
fn known_gaps(precedence: Precedence, order: [Size]) -> List<Bool> {
  var positions = List.filled(precedence.grave_count(), -1)
  for position, member in order { positions[member] = position }
  latest = precedence.raised(positions)
  List.filled_by(
    order.size - 1,
    at => precedence.earlier[order[at + 1]].any(other => latest[other] == at),
  )
}

// After each grave, how many finds so far can be paired with a later one of the same style.
fn ties_across(graves: [Grave]) -> List<Int> {
  var sides = Map<Size, (Int, Int)>(), ties = List<Int>(), total = 0
  for grave in graves {
    for find in grave.finds { sides.get_or_insert(find.style, (0, 0)).1 += find.count }
  }

  for grave in graves {
    for find in grave.finds {
      (before, after) = sides.get(find.style) else panic("every style was counted")
      sides[find.style] = (before + find.count, after - find.count)
      total += min(before + find.count, after - find.count) - min(before, after)
    }

    ties.push(total)
  }

  ties
}

fn percent_before(first: [Size], second: [Size]) -> Percent {
  var count = 0
  for trial, position in first { count += Int(position < second[trial]) }
  Percent(count * 100 / first.size)
}
