// Weighs a proposed sequence against its trials, to say how well the evidence supports each part.
import ./gaps { Gap, Percent }
import ./groups { Group }
import ./proposal { Proposal }
import ./survey { Grave }
import ./thin_links { Span }
import ./trials { Resampling, Trial }

// A grave's plausible positions run from `first` to `last`. They count from 0, and always include
// the position that's proposed.
pub data Entry { grave: Size, first: Size, last: Size }

// How it's known which end of a sequence is the earlier. Styles alone never say.
pub type Direction =
  | by_relations     // All the order that there is comes from known relations.
  | backed(Percent)  // Relations turn the styles' order this way, in this part of the trials.
  | unknown          // The styles give an order, which may be upside down.
  | no_order         // The graves are linked, but nothing orders them.

// `gaps[i]` lies between entries i and i + 1.
pub data Sequence { entries: List<Entry>, gaps: List<Gap>, thin: List<Span>, direction: Direction }

// A range leaves out this part of the trials at each end.
pub const tail_percent = 5

// The sequence of the group's graves that `is_placed` marks, by their positions in the group.
pub fn sequence_of(
  graves: [Grave],
  group: Group,
  is_placed: [Bool],
  resampling: Resampling,
) -> Sequence {
  proposed = proposal.propose(graves, group)
  tried = trials.run(group.precedence, proposed, resampling)
  order = proposed.order.filter(member => is_placed[member])
  positions = positions_in(tried, is_placed)

  var entries = List<Entry>()
  for position, member in order {
    (first, last) = plausible_range(positions[member], position)
    entries.push(Entry { grave: group.graves[member], first, last })
  }

  weighed = gaps.weigh(group, proposed.clusters, order, positions)
  thin = thin_spans(graves, group, proposed, order, weighed)
  Sequence {
    entries,
    gaps: weighed,
    thin,
    direction: direction_of(group, proposed, weighed, tried),
  }
}

fn thin_spans(
  graves: [Grave],
  group: Group,
  proposed: Proposal,
  order: [Size],
  weighed: [Gap],
) -> List<Span> {
  var position_of: List<Size?> = List.filled(group.graves.size, none)
  for position, member in order { position_of[member] = position }

  sequence = order.map(member => graves[group.graves[member]])
  var spans = List<Span>()
  for cluster in proposed.clusters {
    if not cluster.has_trend { continue }
    positions = cluster.members.filter_map(member => position_of[member]).sorted()
    spans.append(thin_links.thin_spans(sequence, weighed, positions))
  }

  spans
}

fn direction_of(group: Group, proposed: Proposal, weighed: [Gap], tried: [Trial]) -> Direction {
  if weighed.all(gap => gap is :known) { return :by_relations }
  if not proposed.has_lead() {
    has_relations = group.precedence.earlier.any(others => others.size > 0)
    return if has_relations { :by_relations } else { :no_order }
  }

  if not proposed.is_directed { return :unknown }
  :backed(Percent(tried.count(trial => trial.backs_direction) * 100 / tried.size))
}

// For each grave that's placed, its position in each trial.
fn positions_in(tried: [Trial], is_placed: [Bool]) -> List<List<Size>> {
  var positions = List.filled(is_placed.size, List<Size>())
  for trial in tried {
    for position, member in trial.order.filter(member => is_placed[member]) {
      positions[member].push(position)
    }
  }

  positions
}

fn plausible_range(positions: [Size], proposed: Size) -> (Size, Size) {
  require positions.size > 0
  claim result.0 <= proposed <= result.1

  sorted = positions.sorted()
  tail = sorted.size * tail_percent / 100
  (min(sorted[tail], proposed), max(sorted[sorted.size - 1 - tail], proposed))
}
