// Which end of a sequence is the earlier, and what that rests on.
import ./gaps { Gap, Percent }
import ./labeled_max { LabeledMax }
import ./lineups { Lineup }
import ./trials { Outcome }

// How it's known which end of a sequence is the earlier. Styles alone never say.
pub type Direction =
  | by_relations     // All the order that there is comes from known relations.
  | backed(Percent)  // Relations turn the styles' order this way, in this part of the trials.
  | unknown          // The styles give an order, which may be upside down.
  | no_order         // The graves are linked, but nothing orders them.

// It speaks only of the graves in the lineup, since a reader sees no others.
pub fn Direction.of(lineup: Lineup, weighed: [Gap], tried: Outcome) -> Direction {
  if weighed.all(gap => gap is :known) { return :by_relations }

  shows_trend = lineup.styled.map(positions => {
    positions.any(at => lineup.mix_at(at) != lineup.mix_at(positions[0]))
  })

  if not shows_trend.has(true) {
    has_relations = lineup.precedence.rooms(lineup.order).any(room => room.first > 0)
    return if has_relations { :by_relations } else { :no_order }
  }

  lead = lineup.proposed.clusters[0]
  if not shows_trend[0] or not lead.is_directed or not orders_two_mixes(lineup, lead.members) {
    return :unknown
  }

  :backed(Percent(tried.backing * 100 / tried.tally.trial_count))
}

// Whether relations put any of `members` before another that has a different mix. If they only
// order graves that styles can't tell apart, they don't say which way the styles run.
fn orders_two_mixes(lineup: Lineup, members: [Size]) -> Bool {
  highest_before(lineup, members, List.filled(members.size, 1)).has(1)
}

// Whether no chain of relations orders two of the lead cluster's printed graves that have different
// mixes, and are at least a quarter of their number apart.
pub fn relates_only_close_graves(lineup: Lineup) -> Bool {
  // A grave's height is how far it is above the cluster's end.
  lead = lineup.styled[0].map(at => lineup.order[at])
  heights = List.filled_by(lead.size, at => lead.size - at)
  every at, highest in highest_before(lineup, lead, heights) {
    4 * (highest - heights[at]) < lead.size
  }
}

// `values` has a number above 0 for each of `members`. This gives each the highest of those whose
// graves have another mix and are known to be earlier, or 0 if there are none.
fn highest_before(lineup: Lineup, members: [Size], values: [Int]) -> List<Int> {
  var highest = List.filled(lineup.mix_of.size, LabeledMax {})
  for at, member in members {
    highest[member] = LabeledMax { value: values[at], label: lineup.mix_of[member] }
  }

  for (earlier, later) in lineup.precedence.pairs { highest[later].merge(highest[earlier]) }
  members.map(member => highest[member].apart_from(lineup.mix_of[member]))
}
