// What puts each grave of a sequence before the next, and how firmly.
import ./groups { Group }
import ./precedence { Precedence }
import ./proposal { Proposal }
import ./spans { Span }
import ./tally { Tally }

pub type Percent = Int where 0 <= it <= 100

// An order is barely supported if fewer of the trials than this keep it. Chance alone gives 50%.
pub const firm_percent = 75

// With fewer trials than this, chance could make any order look firm. With this many, it does that
// to a toss-up less than once in a million.
pub const fewest_trials = 100

pub type Gap =
  | known            // A known relation orders the two.
  | styles(Percent)  // Styles order the two, and this part of the trials keeps that order.
  | open             // Nothing orders the two, so either could come first.

pub fn Gap.is_weak(self) -> Bool {
  match self {
    :known => false
    :styles(kept) => kept < firm_percent
    :open => true
  }
}

expect Gap.styles(74).is_weak() and not Gap.styles(75).is_weak()

// Whether relations order all the graves of the span.
pub fn are_all_known(weighed: [Gap], span: Span) -> Bool {
  weighed[span.first..span.last].all(gap => gap is :known)
}

// The gap after each grave of `order` but the last. `mix_of` labels each grave's mix of styles.
pub fn weigh(
  group: Group,
  proposed: Proposal,
  mix_of: [Size],
  order: [Size],
  tally: Tally,
) -> List<Gap> {
  claim result.size == order.size - 1
  claim every at, gap in result {
    match gap {
      :known => group.precedence.leads(order[at], order[at + 1])
      :styles(_) => mix_of[order[at]] != mix_of[order[at + 1]]
        and proposed.offshoot_of[order[at]] == proposed.offshoot_of[order[at + 1]]
      :open => true
    }
  }

  var trend_of: List<Size?> = List.filled(group.graves.size, none)
  for number, cluster in proposed.clusters {
    if not cluster.has_trend { continue }
    for member in cluster.members { trend_of[member] = number }
  }

  is_known = known_gaps(group.precedence, order)
  List.filled_by(order.size - 1, at => {
    (before, after) = (order[at], order[at + 1])
    if is_known[at] { return Gap.known }
    if proposed.offshoot_of[before] != proposed.offshoot_of[after] { return Gap.open }
    if trend_of[before] is none or trend_of[before] != trend_of[after] { return Gap.open }
    if mix_of[before] == mix_of[after] { return Gap.open }
    Gap.styles(Percent(tally.kept[at] * 100 / tally.trial_count))
  })
}

// Whether relations order each two neighbors, directly or through graves that `order` leaves out.
fn known_gaps(precedence: Precedence, order: [Size]) -> List<Bool> {
  claim result.size == order.size - 1
  claim every at, is_known in result {
    if is_known { precedence.leads(order[at], order[at + 1]) }
  }

  var positions = List.filled(precedence.grave_count(), -1)
  for position, member in order { positions[member] = position }
  prove every member, position in positions { position == -1 or order.get(position) == member }
  latest = precedence.raised(positions)

  List.filled_by(
    order.size - 1,
    at => precedence.earlier[order[at + 1]].any(other => latest[other] == at),
  )
}
