// A grave's *range* is its plausible positions. It has those that the grave takes in the middle
// trials, and those that nothing in the evidence keeps it from.
import ./gaps { Gap }
import ./lineups { Lineup }
import ./precedence { Precedence }
import ./spans { Span }
import ./tally { Tally }

// A range leaves out this part of the trials at each end.
pub const tail_percent = 5

pub fn tail_of(trial_count: Int) -> Int { Int(i128(trial_count) * tail_percent / 100) }

// The range of the grave at each position. `weighed` has the gaps between them.
pub fn of(lineup: Lineup, weighed: [Gap], tally: Tally) -> List<Span> {
  require weighed.size == lineup.order.size - 1
  claim are_fair(result, weighed)

  (middles, free) = (tally.bounds(), free_spans(lineup, weighed))
  List.filled_by(free.size, at => middles[at].joined(free[at]))
}

// Whether each span has its own position, and its neighbor's if the gap between them is open.
pub spec fn are_fair(spans: [Span], weighed: [Gap]) -> Bool {
  spans.size == weighed.size + 1
    and (every at, span in spans { span.first <= at <= span.last })
    and every at, gap in weighed {
      if gap is :open { spans[at].last > at and spans[at + 1].first <= at }
    }
}

// For each grave that styles don't place, the positions that relations allow it. Only
// the style orders outside offshoots are taken as given, so any other grave may move along with it.
fn unstyled_reaches(lineup: Lineup) -> List<Span?> {
  Lineup { precedence, proposed, order, .. } = lineup
  styled = lineup.styled.map(positions => positions.filter(at => lineup.offshoot_at(at) is none))
  if styled.sum(positions => positions.size) == order.size { return List.filled(order.size, none) }

  // Here graves are numbered by their place in the whole proposal.
  var place_of: List<Size> = List.filled(proposed.order.size, 0)
  for place, member in proposed.order { place_of[member] = place }
  var earlier =
    proposed.order.map(member => precedence.earlier[member].map(other => place_of[other]))
  shown = order.map(member => place_of[member])
  for positions in styled {
    for at in 1..positions.size { earlier[shown[positions[at]]].push(shown[positions[at - 1]]) }
  }

  var reaches: List<Span?> = Precedence(earlier)
    .counts_around(shown)
    .map(((before, after)) => some(Span { first: before, last: order.size - 1 - after }))
  for at in styled.flat_map(positions => positions) { reaches[at] = none }
  reaches
}

// For each grave, the positions that it could take as well as its own, whatever the
// trials found. It can cross an open gap, and go anywhere in its reach. And as far as its relations
// allow, it can go wherever a grave of its mix is that has none.
fn free_spans(lineup: Lineup, weighed: [Gap]) -> List<Span> {
  require weighed.size == lineup.order.size - 1
  claim are_fair(result, weighed)

  Lineup { precedence, mix_of, order, .. } = lineup
  var firsts = List.filled(mix_of.size, order.size), lasts: List<Size> = List.filled(mix_of.size, 0)
  for at, member in order {
    if precedence.is_related[member] { continue }
    firsts[mix_of[member]] = min(firsts[mix_of[member]], at)
    lasts[mix_of[member]] = at
  }

  (rooms, reaches) = (precedence.rooms(order), unstyled_reaches(lineup))
  List.filled_by(order.size, at => {
    first = if at > 0 and weighed[at - 1] is :open { at - 1 } else { at }
    last = if at < weighed.size and weighed[at] is :open { at + 1 } else { at }
    (mix, room) = (mix_of[order[at]], rooms[at])
    reach = reaches[at] else Span { first, last }
    Span {
      first: min(min(first, reach.first), max(firsts[mix], room.first)),
      last: max(max(last, reach.last), min(lasts[mix], room.last)),
    }
  })
}
