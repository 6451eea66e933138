// Weighs a proposed sequence against its trials, to say how well the evidence supports each part.
import ./groups { Group }
import ./proposal
import ./survey { Grave }
import ./trials { Resampling, Trial }

// A grave's plausible positions run from `first` to `last`. They count from 0, and always include
// the position that's proposed.
pub data Entry { grave: Size, first: Size, last: Size }

pub data Sequence { entries: List<Entry> }

// A range leaves out this part of the trials at each end.
pub const tail_percent = 5

// The sequence of the group's graves that `is_placed` marks, by their positions in the group.
pub fn sequence_of(
  graves: [Grave],
  group: Group,
  is_placed: [Bool],
  resampling: Resampling,
) -> Sequence {
  proposed = proposal.propose(graves, group)
  tried = trials.run(group.precedence, proposed, resampling)
  order = proposed.order.filter(member => is_placed[member])
  positions = positions_in(tried, is_placed)

  var entries = List<Entry>()
  for position, member in order {
    (first, last) = plausible_range(positions[member], position)
    entries.push(Entry { grave: group.graves[member], first, last })
  }

  Sequence { entries }
}

// For each grave that's placed, its position in each trial.
fn positions_in(tried: [Trial], is_placed: [Bool]) -> List<List<Size>> {
  var positions = List.filled(is_placed.size, List<Size>())
  for trial in tried {
    for position, member in trial.order.filter(member => is_placed[member]) {
      positions[member].push(position)
    }
  }

  positions
}

fn plausible_range(positions: [Size], proposed: Size) -> (Size, Size) {
  require positions.size > 0
  claim result.0 <= proposed <= result.1

  sorted = positions.sorted()
  tail = sorted.size * tail_percent / 100
  (min(sorted[tail], proposed), max(sorted[sorted.size - 1 - tail], proposed))
}
