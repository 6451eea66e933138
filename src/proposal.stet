// The sequence that's proposed for one group, from its finds as they were recorded.
import random
import ./abundance { Table }
import ./axis
import ./chance { Chance }
import ./groups { Group }
import ./guided { Guide }
import ./survey { Grave }
import ./timeline
import ./trend { Trend }

// `members` gives the grave of each row of the table, and `chain` has them in style order, which
// is the way that `trend` runs. A large cluster has a `guide` for its resamples.
pub data Cluster {
  members: List<Size>,
  table: Table,
  chain: List<Size>,
  trend: Trend,
  has_trend: Bool,
  guide: Guide?,
}

fn Cluster.reverse(edit self) {
  @chain.reverse()
  @trend.reverse()
}

// The first cluster *leads* if it has a trend. Its chain then runs the same way as `order`, and
// `is_directed` says whether the relations chose that way.
pub data Proposal { order: List<Size>, clusters: List<Cluster>, is_directed: Bool }

pub fn Proposal.has_lead(self) -> Bool { @clusters.first()?.has_trend else false }

pub fn propose(graves: [Grave], group: Group) -> Proposal {
  claim group.precedence.is_honored_by(result.order)

  var clusters = group.clusters.map(members => order_cluster(graves, group, members))
  clusters.sort_by(cluster => not cluster.has_trend)

  var chance = Chance.typical
  chains = clusters.map(cluster => cluster.chain)
  arranged = timeline.arrange(group.precedence, chains, holds_first: false, edit chance)
  leaning = arranged.leanings.first() else :neither
  if leaning is :backward { clusters[0].reverse() }
  Proposal { order: arranged.order, clusters, is_directed: leaning is not :neither }
}

fn order_cluster(graves: [Grave], group: Group, members: [Size]) -> Cluster {
  table = Table.of_cluster(members.map(member => graves[group.graves[member]]))

  // The seed is fixed, so that the user's seed changes only the resamples.
  var rng = random.new(0)
  found = axis.recorded_axis(table, edit rng)
  chain = found.order().map(row => members[row])
  ends = (group.graves[chain[0]], group.graves[chain[chain.size - 1]])

  // Styles only say which graves lie between which, and that takes three.
  has_trend = found.has_trend and members.size >= 3
  trend = Trend.of(table, found.scores)
  guide = Guide.of(table, found)
  var cluster = Cluster { members, table, chain, trend, has_trend, guide }

  // Unless a relation turns it, a chain starts at the end whose name sorts first.
  if ends.0 > ends.1 { cluster.reverse() }
  cluster
}
