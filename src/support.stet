// Weighs a proposed sequence against its trials, to say how well the evidence supports each part.
import ./gaps { Gap, Percent }
import ./groups { Group }
import ./labeled_max { LabeledMax }
import ./mixes
import ./precedence { Precedence }
import ./proposal { Proposal }
import ./spans { Span }
import ./survey { Grave, Relation }
import ./thin_links
import ./trials { Outcome, Resampling }

// `range` is the grave's plausible positions, which always include the one that's proposed.
pub data Entry { grave: Size, range: Span, is_in_offshoot: Bool = false }

// How it's known which end of a sequence is the earlier. Styles alone never say.
pub type Direction =
  | by_relations     // All the order that there is comes from known relations.
  | backed(Percent)  // Relations turn the styles' order this way, in this part of the trials.
  | unknown          // The styles give an order, which may be upside down.
  | no_order         // The graves are linked, but nothing orders them.

// Where an offshoot is printed, and how many finds tie it to the rest of its cluster.
pub data ShownOffshoot { span: Span, tie: Int }

// `gaps[i]` lies between entries i and i + 1. `unsteady` spans each cluster whose resamples often
// find some other trend, and `rivaled` each that has a branch just like one of its offshoots.
pub data Sequence {
  entries: List<Entry>,
  gaps: List<Gap>,
  thin: List<Span>,
  unsteady: List<Span> = [],
  rivaled: List<Span> = [],
  offshoots: List<ShownOffshoot> = [],  // from the top down
  opposed: List<Span> = [],             // the relations that the styles have the other way round
  direction: Direction,
  rests_on_close_graves: Bool = false,  // whether only their relations back the direction
  trial_count: Size,
}

// A range leaves out this part of the trials at each end.
pub const tail_percent = 5

// Whether chance could account for the figures. None are needed if relations order every grave.
pub fn Sequence.has_too_few_trials(self) -> Bool {
  @trial_count < gaps.fewest_trials and @gaps.any(gap => gap is not :known)
}

pub spec fn Sequence.graves(self) -> [Size] { @entries.map(entry => entry.grave) }

// Whether each grave's range has its position, and its neighbor's if the gap between them is open.
pub spec fn Sequence.has_fair_ranges(self) -> Bool {
  @gaps.size == @entries.size - 1
    and (every at, entry in @entries { entry.range.first <= at <= entry.range.last })
    and every at, gap in @gaps {
      if gap is :open {
        @entries[at].range.last > at and @entries[at + 1].range.first <= at
      }
    }
}

// Whether a gap is only known if relations lead across it, and is only put down to styles if the
// graves' finds differ.
pub spec fn Sequence.has_fair_gaps(self, graves: [Grave], relations: [Relation]) -> Bool {
  @gaps.size == @entries.size - 1 and every at, gap in @gaps {
    (a, b) = (@entries[at].grave, @entries[at + 1].grave)
    match gap {
      :known => survey.implies(relations, a, b)
      :styles(_) => a < graves.size and b < graves.size and graves[a].finds != graves[b].finds
      :open => true
    }
  }
}

// The sequence of the group's graves, less those that `is_unplaced` marks.
pub fn sequence_of(
  graves: [Grave],
  group: Group,
  is_unplaced: [Bool],
  resampling: Resampling,
) -> Sequence {
  claim group.is_ordered_as(result.graves(), is_unplaced)
  claim result.has_fair_ranges()
  claim every relations: [Relation] {
    if group.has_relations(relations) { result.has_fair_gaps(graves, relations) }
  }

  proposed = proposal.propose(graves, group)
  order = group.without(proposed.order, is_unplaced)
  mix_of = mixes.labels(graves, group.graves, proposed.offshoot_of)
  tail = tail_of(resampling.count)
  tried = trials.run(group.precedence, proposed, order, tail, resampling)

  weighed = gaps.weigh(group, proposed, mix_of, order, tried.tally)
  prove every relations: [Relation] {
    every at, gap in weighed {
      if gap is :known and group.has_relations(relations) {
        survey.implies(relations, group.graves[order[at]], group.graves[order[at + 1]])
      }
    }
  } by {
    groups.chains_are_real(group, relations, order[at], order[at + 1])
  }

  reaches = unstyled_reaches(group.precedence, proposed, order)
  free = free_spans(group.precedence, mix_of, order, weighed, reaches)
  middles = tried.tally.bounds()
  entries = List.filled_by(order.size, position => {
    range = middles[position].joined(free[position])
    is_in_offshoot = proposed.offshoot_of[order[position]] is not none
    Entry { grave: group.graves[order[position]], range, is_in_offshoot }
  })

  styled = styled_positions(proposed, order)
  shown = order.map(member => graves[group.graves[member]])
  direction = direction_of(group, proposed, mix_of, order, weighed, tried)
  Sequence {
    entries,
    gaps: weighed,
    thin: styled.flat_map(positions => thin_links.thin_spans(shown, weighed, positions)),
    unsteady: doubtful_spans(styled, weighed, cluster => is_unsteady(tried, cluster)),
    rivaled: doubtful_spans(styled, weighed, cluster => proposed.clusters[cluster].has_rival),
    offshoots: shown_offshoots(proposed, order),
    opposed: opposed_relations(group.precedence, proposed, mix_of, order),
    direction,
    rests_on_close_graves: direction is :backed(_)
      and relates_only_close_graves(group.precedence, mix_of, styled[0].map(at => order[at])),
    trial_count: tried.tally.trial_count,
  }
}

// For each cluster, the positions in `order` of the graves that its styles rank, in rising order.
fn styled_positions(proposed: Proposal, order: [Size]) -> List<List<Size>> {
  var position_of: List<Size?> = List.filled(proposed.order.size, none)
  for position, member in order { position_of[member] = position }

  proposed.clusters.map(cluster => {
    if not cluster.has_trend { return List<Size>() }
    cluster.members.filter_map(member => position_of[member]).sorted()
  })
}

// The offshoots that have a grave in `order`.
fn shown_offshoots(proposed: Proposal, order: [Size]) -> List<ShownOffshoot> {
  var shown = Map<Size, ShownOffshoot>()
  for at, member in order {
    number = proposed.offshoot_of[member] else continue
    tie = proposed.offshoots[number].tie
    shown.get_or_insert(number, ShownOffshoot {
      span: Span { first: at, last: at },
      tie,
    }).span.last = at
  }

  shown.values()
}

// The positions of each relation's graves, if their cluster's styles have them the other way round.
// They're sorted, with no repeats.
fn opposed_relations(
  precedence: Precedence,
  proposed: Proposal,
  mix_of: [Size],
  order: [Size],
) -> List<Span> {
  var position_of: List<Size?> = List.filled(proposed.order.size, none)
  for position, member in order { position_of[member] = position }
  var place_of: List<(Size, Size)?> = List.filled(proposed.order.size, none)
  for number, cluster in proposed.clusters {
    if not cluster.has_trend { continue }
    for place, member in cluster.chain { place_of[member] = (number, place) }
  }

  var spans = List<Span>()
  for (earlier, later) in precedence.pairs {
    (some(first), some(last)) = (position_of[earlier], position_of[later]) else continue
    (some((cluster, place)), some((later_cluster, later_place))) =
      (place_of[earlier], place_of[later]) else continue
    if cluster == later_cluster and later_place < place and mix_of[earlier] != mix_of[later] {
      spans.push(Span { first, last })
    }
  }

  spans.sort_by(span => (span.first, span.last))
  spans.dedup()
  spans
}

// A resample that finds another trend is still turned to agree with the proposal as best it can, so
// such a cluster's percentages run too high.
fn is_unsteady(tried: Outcome, cluster: Size) -> Bool {
  tried.following[cluster] * 100 / tried.tally.trial_count < gaps.firm_percent
}

// The span of each cluster that's in doubt, unless relations order all of it.
fn doubtful_spans(
  styled: [List<Size>],
  weighed: [Gap],
  is_in_doubt: fn(Size) -> Bool,
) -> List<Span> {
  var spans = List<Span>()
  for cluster, positions in styled {
    [first, .., last] = positions else continue
    if not is_in_doubt(cluster) or weighed[first..last].all(gap => gap is :known) { continue }
    spans.push(Span { first, last })
  }

  spans
}

// It speaks only of the graves in `order`, since a reader sees no others.
fn direction_of(
  group: Group,
  proposed: Proposal,
  mix_of: [Size],
  order: [Size],
  weighed: [Gap],
  tried: Outcome,
) -> Direction {
  if weighed.all(gap => gap is :known) { return :by_relations }

  shows_trend = styled_positions(proposed, order).map(positions => {
    positions.any(at => mix_of[order[at]] != mix_of[order[positions[0]]])
  })

  if not shows_trend.has(true) {
    has_relations = group.precedence.rooms(order).any(room => room.first > 0)
    return if has_relations { :by_relations } else { :no_order }
  }

  if not shows_trend[0] or not proposed.clusters[0].is_directed { return :unknown }
  if not orders_two_mixes(group.precedence, mix_of, proposed.clusters[0].members) {
    return :unknown
  }

  :backed(Percent(tried.backing * 100 / tried.tally.trial_count))
}

// Whether relations put any of `members` before another that has a different mix. If they only
// order graves that styles can't tell apart, they don't say which way the styles run.
fn orders_two_mixes(precedence: Precedence, mix_of: [Size], members: [Size]) -> Bool {
  [1, -1].any(sign => {
    var labels = List.filled(mix_of.size, Int.min_value())
    for member in members { labels[member] = sign * mix_of[member] }
    highest_so_far = precedence.raised(labels)
    members.any(member => highest_so_far[member] != labels[member])
  })
}

// Whether no chain of relations orders two of the graves of `lead` that have different mixes, and
// are at least a quarter of their number apart. `lead` is in printed order.
fn relates_only_close_graves(precedence: Precedence, mix_of: [Size], lead: [Size]) -> Bool {
  // A grave's height is how far it is above the end.
  var heights = List.filled(mix_of.size, LabeledMax {})
  for at, member in lead {
    heights[member] = LabeledMax { value: lead.size - at, label: mix_of[member] }
  }

  for (earlier, later) in precedence.pairs { heights[later].merge(heights[earlier]) }

  every at, member in lead {
    distance = heights[member].apart_from(mix_of[member]) - (lead.size - at)
    4 * distance < lead.size
  }
}

fn tail_of(trial_count: Int) -> Int { Int(i128(trial_count) * tail_percent / 100) }

// For each grave of `order` that styles don't place, the positions that relations allow it. Only
// the style orders outside offshoots are taken as given, so any other grave may move along with it.
fn unstyled_reaches(precedence: Precedence, proposed: Proposal, order: [Size]) -> List<Span?> {
  styled = styled_positions(proposed, order)
    .map(positions => positions.filter(at => proposed.offshoot_of[order[at]] is none))
  if styled.sum(positions => positions.size) == order.size { return List.filled(order.size, none) }

  // Here graves are numbered by their place in the whole proposal.
  var place_of: List<Size> = List.filled(proposed.order.size, 0)
  for place, member in proposed.order { place_of[member] = place }
  var earlier =
    proposed.order.map(member => precedence.earlier[member].map(other => place_of[other]))
  shown = order.map(member => place_of[member])
  for positions in styled {
    for at in 1..positions.size { earlier[shown[positions[at]]].push(shown[positions[at - 1]]) }
  }

  var reaches: List<Span?> = Precedence(earlier)
    .counts_around(shown)
    .map(((before, after)) => some(Span { first: before, last: order.size - 1 - after }))
  for at in styled.flat_map(positions => positions) { reaches[at] = none }
  reaches
}

// For each grave of `order`, the positions that it could take as well as its own, whatever the
// trials found. It can cross an open gap, and go anywhere in its reach. And as far as its relations
// allow, it can go wherever a grave of its mix is that has none.
fn free_spans(
  precedence: Precedence,
  mix_of: [Size],
  order: [Size],
  weighed: [Gap],
  reaches: [Span?],
) -> List<Span> {
  require weighed.size == order.size - 1
  claim result.size == order.size and every at, span in result { span.first <= at <= span.last }
  claim every at, gap in weighed {
    if gap is :open { result[at].last > at and result[at + 1].first <= at }
  }

  var firsts = List.filled(mix_of.size, order.size), lasts: List<Size> = List.filled(mix_of.size, 0)
  for at, member in order {
    if precedence.is_related[member] { continue }
    firsts[mix_of[member]] = min(firsts[mix_of[member]], at)
    lasts[mix_of[member]] = at
  }

  rooms = precedence.rooms(order)
  List.filled_by(order.size, at => {
    first = if at > 0 and weighed[at - 1] is :open { at - 1 } else { at }
    last = if at < weighed.size and weighed[at] is :open { at + 1 } else { at }
    (mix, room) = (mix_of[order[at]], rooms[at])
    reach = reaches[at] else Span { first, last }
    Span {
      first: min(min(first, reach.first), max(firsts[mix], room.first)),
      last: max(max(last, reach.last), min(lasts[mix], room.last)),
    }
  })
}
