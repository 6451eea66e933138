// Weighs a proposed sequence against its trials, to say how well the evidence supports each part.
import ./directions { Direction }
import ./doubts { Doubt }
import ./gaps { Gap }
import ./groups { Group }
import ./lineups { Lineup }
import ./mixes
import ./proposal
import ./ranges
import ./spans { Span }
import ./survey { Grave, Relation }
import ./trials { Resampling }

// `range` is the grave's plausible positions, which always include the one that's proposed.
pub data Entry { grave: Size, range: Span, is_in_offshoot: Bool = false }

// `gaps[i]` lies between entries i and i + 1. `doubts` has all but those about phases.
pub data Sequence {
  entries: List<Entry>,
  gaps: List<Gap>,
  direction: Direction,
  doubts: List<Doubt> = [],
}

pub spec fn Sequence.graves(self) -> [Size] { @entries.map(entry => entry.grave) }

// Whether each grave's range has its position, and its neighbor's if the gap between them is open.
pub spec fn Sequence.has_fair_ranges(self) -> Bool {
  @gaps.size == @entries.size - 1
    and (every at, entry in @entries { entry.range.first <= at <= entry.range.last })
    and every at, gap in @gaps {
      if gap is :open {
        @entries[at].range.last > at and @entries[at + 1].range.first <= at
      }
    }
}

// Whether a gap is only known if relations lead across it, and is only put down to styles if the
// graves' finds differ.
pub spec fn Sequence.has_fair_gaps(self, graves: [Grave], relations: [Relation]) -> Bool {
  @gaps.size == @entries.size - 1 and every at, gap in @gaps {
    (a, b) = (@entries[at].grave, @entries[at + 1].grave)
    match gap {
      :known => survey.implies(relations, a, b)
      :styles(_) => a < graves.size and b < graves.size and graves[a].finds != graves[b].finds
      :open => true
    }
  }
}

// The sequence of the group's graves, less those that `is_unplaced` marks.
pub fn sequence_of(
  graves: [Grave],
  group: Group,
  is_unplaced: [Bool],
  resampling: Resampling,
) -> Sequence {
  claim group.is_ordered_as(result.graves(), is_unplaced)
  claim result.has_fair_ranges()
  claim every relations: [Relation] {
    if group.has_relations(relations) { result.has_fair_gaps(graves, relations) }
  }

  proposed = proposal.propose(graves, group)
  order = group.without(proposed.order, is_unplaced)
  mix_of = mixes.labels(graves, group.graves, proposed.offshoot_of)
  tail = ranges.tail_of(resampling.count)
  tried = trials.run(group.precedence, proposed, order, tail, resampling)

  weighed = gaps.weigh(group, proposed, mix_of, order, tried.tally)
  prove every relations: [Relation] {
    every at, gap in weighed {
      if gap is :known and group.has_relations(relations) {
        survey.implies(relations, group.graves[order[at]], group.graves[order[at + 1]])
      }
    }
  } by {
    groups.chains_are_real(group, relations, order[at], order[at + 1])
  }

  lineup = Lineup(group.precedence, proposed, mix_of, order)
  plausible = ranges.of(lineup, weighed, tried.tally)
  entries = List.filled_by(order.size, at => Entry {
    grave: group.graves[order[at]],
    range: plausible[at],
    is_in_offshoot: lineup.offshoot_at(at) is not none,
  })

  shown = order.map(member => graves[group.graves[member]])
  direction = Direction.of(lineup, weighed, tried)
  found = doubts.of(lineup, shown, weighed, direction, tried)
  Sequence { entries, gaps: weighed, direction, doubts: found }
}
