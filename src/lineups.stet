// A proposal as a reader sees it, which is without the graves that are unplaced. A sequence's
// ranges, direction and doubts are all worked out from this.
import ./precedence { Precedence }
import ./proposal { Proposal }

// `order` has the member of the group at each position. `mix_of` labels each member's mix.
pub data Lineup {
  precedence: read Precedence,
  proposed: read Proposal,
  mix_of: [Size],
  order: [Size],
  position_of: List<Size?>,

  // For each cluster, the positions of the graves that its styles rank, in rising order.
  styled: List<List<Size>>,
}

pub fn Lineup.new(
  precedence: Precedence,
  proposed: Proposal,
  mix_of: [Size],
  order: [Size],
) -> Lineup {
  claim result.order == order

  var position_of: List<Size?> = List.filled(proposed.order.size, none)
  for position, member in order { position_of[member] = position }
  styled = proposed.clusters.map(cluster => {
    if not cluster.has_trend { return List<Size>() }
    cluster.members.filter_map(member => position_of[member]).sorted()
  })

  Lineup { precedence, proposed, mix_of, order, position_of, styled }
}

pub fn Lineup.mix_at(self, position: Size) -> Size { @mix_of[@order[position]] }

pub fn Lineup.offshoot_at(self, position: Size) -> Size? { @proposed.offshoot_of[@order[position]] }
