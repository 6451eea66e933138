// Weighs a proposed sequence against its trials, to say how well the evidence supports each part.
import ./directions { Direction }
import ./gaps { Gap }
import ./groups { Group }
import ./lineups { Lineup }
import ./mixes
import ./proposal
import ./ranges
import ./spans { Span }
import ./survey { Grave, Relation }
import ./thin_links
import ./trials { Outcome, Resampling }

// `range` is the grave's plausible positions, which always include the one that's proposed.
pub data Entry { grave: Size, range: Span, is_in_offshoot: Bool = false }

// Where an offshoot is printed, and how many finds tie it to the rest of its cluster.
pub data ShownOffshoot { span: Span, tie: Int }

// `gaps[i]` lies between entries i and i + 1. `unsteady` spans each cluster whose resamples often
// find some other trend, and `rivaled` each that has a branch just like one of its offshoots.
pub data Sequence {
  entries: List<Entry>,
  gaps: List<Gap>,
  thin: List<Span>,
  unsteady: List<Span> = [],
  rivaled: List<Span> = [],
  offshoots: List<ShownOffshoot> = [],  // from the top down
  opposed: List<Span> = [],             // the relations that the styles have the other way round
  direction: Direction,
  rests_on_close_graves: Bool = false,  // whether only their relations back the direction
  trial_count: Size,
}

// Whether chance could account for the figures. None are needed if relations order every grave.
pub fn Sequence.has_too_few_trials(self) -> Bool {
  @trial_count < gaps.fewest_trials and @gaps.any(gap => gap is not :known)
}

pub spec fn Sequence.graves(self) -> [Size] { @entries.map(entry => entry.grave) }

// Whether each grave's range has its position, and its neighbor's if the gap between them is open.
pub spec fn Sequence.has_fair_ranges(self) -> Bool {
  @gaps.size == @entries.size - 1
    and (every at, entry in @entries { entry.range.first <= at <= entry.range.last })
    and every at, gap in @gaps {
      if gap is :open {
        @entries[at].range.last > at and @entries[at + 1].range.first <= at
      }
    }
}

// Whether a gap is only known if relations lead across it, and is only put down to styles if the
// graves' finds differ.
pub spec fn Sequence.has_fair_gaps(self, graves: [Grave], relations: [Relation]) -> Bool {
  @gaps.size == @entries.size - 1 and every at, gap in @gaps {
    (a, b) = (@entries[at].grave, @entries[at + 1].grave)
    match gap {
      :known => survey.implies(relations, a, b)
      :styles(_) => a < graves.size and b < graves.size and graves[a].finds != graves[b].finds
      :open => true
    }
  }
}

// The sequence of the group's graves, less those that `is_unplaced` marks.
pub fn sequence_of(
  graves: [Grave],
  group: Group,
  is_unplaced: [Bool],
  resampling: Resampling,
) -> Sequence {
  claim group.is_ordered_as(result.graves(), is_unplaced)
  claim result.has_fair_ranges()
  claim every relations: [Relation] {
    if group.has_relations(relations) { result.has_fair_gaps(graves, relations) }
  }

  proposed = proposal.propose(graves, group)
  order = group.without(proposed.order, is_unplaced)
  mix_of = mixes.labels(graves, group.graves, proposed.offshoot_of)
  tail = ranges.tail_of(resampling.count)
  tried = trials.run(group.precedence, proposed, order, tail, resampling)

  weighed = gaps.weigh(group, proposed, mix_of, order, tried.tally)
  prove every relations: [Relation] {
    every at, gap in weighed {
      if gap is :known and group.has_relations(relations) {
        survey.implies(relations, group.graves[order[at]], group.graves[order[at + 1]])
      }
    }
  } by {
    groups.chains_are_real(group, relations, order[at], order[at + 1])
  }

  lineup = Lineup(group.precedence, proposed, mix_of, order)
  plausible = ranges.of(lineup, weighed, tried.tally)
  entries = List.filled_by(order.size, at => Entry {
    grave: group.graves[order[at]],
    range: plausible[at],
    is_in_offshoot: lineup.offshoot_at(at) is not none,
  })

  styled = lineup.styled
  shown = order.map(member => graves[group.graves[member]])
  direction = Direction.of(lineup, weighed, tried)
  Sequence {
    entries,
    gaps: weighed,
    thin: styled.flat_map(positions => thin_links.thin_spans(shown, weighed, positions)),
    unsteady: doubtful_spans(styled, weighed, cluster => is_unsteady(tried, cluster)),
    rivaled: doubtful_spans(styled, weighed, cluster => proposed.clusters[cluster].has_rival),
    offshoots: shown_offshoots(lineup),
    opposed: opposed_relations(lineup),
    direction,
    rests_on_close_graves: direction is :backed(_) and directions.relates_only_close_graves(lineup),
    trial_count: tried.tally.trial_count,
  }
}

// The offshoots that have a grave in `order`.
fn shown_offshoots(lineup: Lineup) -> List<ShownOffshoot> {
  Lineup { proposed, order, .. } = lineup
  var shown = Map<Size, ShownOffshoot>()
  for at, member in order {
    number = proposed.offshoot_of[member] else continue
    tie = proposed.offshoots[number].tie
    shown.get_or_insert(number, ShownOffshoot {
      span: Span { first: at, last: at },
      tie,
    }).span.last = at
  }

  shown.values()
}

// The positions of each relation's graves, if their cluster's styles have them the other way round.
// They're sorted, with no repeats.
fn opposed_relations(lineup: Lineup) -> List<Span> {
  Lineup { precedence, proposed, mix_of, position_of, .. } = lineup
  var place_of: List<(Size, Size)?> = List.filled(proposed.order.size, none)
  for number, cluster in proposed.clusters {
    if not cluster.has_trend { continue }
    for place, member in cluster.chain { place_of[member] = (number, place) }
  }

  var spans = List<Span>()
  for (earlier, later) in precedence.pairs {
    (some(first), some(last)) = (position_of[earlier], position_of[later]) else continue
    (some((cluster, place)), some((later_cluster, later_place))) =
      (place_of[earlier], place_of[later]) else continue
    if cluster == later_cluster and later_place < place and mix_of[earlier] != mix_of[later] {
      spans.push(Span { first, last })
    }
  }

  spans.sort_by(span => (span.first, span.last))
  spans.dedup()
  spans
}

// A resample that finds another trend is still turned to agree with the proposal as best it can, so
// such a cluster's percentages run too high.
fn is_unsteady(tried: Outcome, cluster: Size) -> Bool {
  tried.following[cluster] * 100 / tried.tally.trial_count < gaps.firm_percent
}

// The span of each cluster that's in doubt, unless relations order all of it.
fn doubtful_spans(
  styled: [List<Size>],
  weighed: [Gap],
  is_in_doubt: fn(Size) -> Bool,
) -> List<Span> {
  var spans = List<Span>()
  for cluster, positions in styled {
    [first, .., last] = positions else continue
    if not is_in_doubt(cluster) or weighed[first..last].all(gap => gap is :known) { continue }
    spans.push(Span { first, last })
  }

  spans
}
