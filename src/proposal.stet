// The sequence that's proposed for one group, from its finds as they were recorded.
import random
import ./abundance { Table }
import ./axis
import ./chance { Chance }
import ./groups { Group }
import ./guided { Guide }
import ./mixes
import ./offshoots { Side }
import ./splice { Splice }
import ./survey { Grave }
import ./timeline
import ./trend { Trend }
import ./twins { Twins }

// `members` gives the grave of each row of the table, and `mix_of` labels its mix. `chain` has the
// members in style order, which is the way that `trend` runs. `is_directed` says whether relations
// chose that way. A large cluster has a `guide` for its resamples.
pub data Cluster {
  members: List<Size>,
  mix_of: List<Size>,
  table: Table,
  chain: List<Size>,
  trend: Trend,
  has_trend: Bool,
  is_directed: Bool = false,

  // Whether it's the rest of a cluster, and still has a branch just like an offshoot of that.
  has_rival: Bool = false,
  guide: Guide?,
}

fn Cluster.reverse(edit self) {
  @chain.reverse()
  @trend.reverse()
}

// The twins in these clusters of a group.
pub fn twins_in(grave_count: Size, clusters: [Cluster]) -> Twins {
  var twins = Twins(grave_count)
  for cluster in clusters { twins.add_cluster(cluster.members, cluster.mix_of) }
  twins
}

// Clusters with a trend are fitted before the others, and larger ones before smaller.
fn sort_by_priority(group: Group, edit clusters: List<Cluster>) {
  positions = group.positions_without_twins(twins_in(group.graves.size, clusters))
  clusters.sort_by(cluster => {
    first = cluster.members.map(member => positions[member]).min() else panic("it has graves")
    (not cluster.has_trend, -cluster.members.size, first)
  })
}

pub data Offshoot { members: List<Size>, tie: Int }

// The first cluster *leads* if it has a trend, and its chain then runs the same way as `order`.
// `offshoot_of` says which of the offshoots each of the group's graves is in. No cluster has graves
// both in and out of one.
pub data Proposal {
  order: List<Size>,
  clusters: List<Cluster>,
  offshoots: List<Offshoot>,
  offshoot_of: List<Size?>,
}

pub fn Proposal.has_lead(self) -> Bool { @clusters.first()?.has_trend else false }

pub fn propose(graves: [Grave], group: Group) -> Proposal {
  claim group.precedence.is_honored_by(result.order)

  var clusters = List<Cluster>(), aside = List<Offshoot>()
  for members in group.clusters {
    clusters.append(without_offshoots(graves, group, members, edit aside))
  }

  var offshoot_of: List<Size?> = List.filled(group.graves.size, none)
  for number, offshoot in aside {
    for member in offshoot.members { offshoot_of[member] = number }
  }

  if aside.is_empty() {
    order = fit(group, [], edit clusters)
    return Proposal { order, clusters, offshoots: aside, offshoot_of }
  }

  // An offshoot hangs on a rest that includes those found after it, so they go back first.
  var spliced = Splice(group, offshoot_of, fit_apart(group, edit clusters))
  for number, offshoot in reverse aside {
    var own = group.clusters_among(graves, offshoot.members)
      .map(members => order_cluster(graves, group, members))
    fitted = fit(group, [copy spliced.placed], edit own)
    spliced.add(graves, fitted.filter(member => offshoot_of[member] == number))
    clusters.append(own)
  }

  clusters.sort_by(cluster => not cluster.has_trend)
  Proposal { order: spliced.finish(), clusters, offshoots: aside, offshoot_of }
}

// What's left of the cluster `whole` once each of its offshoots has been put `aside`. That's
// several clusters if only an offshoot's finds linked them.
fn without_offshoots(
  graves: [Grave],
  group: Group,
  whole: [Size],
  edit aside: List<Offshoot>,
) -> List<Cluster> {
  var clusters = List<Cluster>(), waiting: List<List<Size>> = [copy whole], taken = List<Side>()
  while waiting.pop() is some(members) {
    var cluster = order_cluster(graves, group, members)
    ordered = cluster.chain.map(member => graves[group.graves[member]])
    if offshoots.find(ordered) is some(side) {
      taken.push(side)
      aside.push(Offshoot { members: cluster.chain[side.first..side.end].sorted(), tie: side.tie })
      rest = cluster.chain[..side.first] + cluster.chain[side.end..]
      waiting.append(group.clusters_among(graves, rest.sorted()))
    } else {
      cluster.has_rival = offshoots.has_rival(ordered, taken)
      clusters.push(cluster)
    }
  }

  clusters
}

// Orders the whole group. The `settled` chains stand as they are, and the clusters are sorted and
// turned as they're fitted around them.
fn fit(group: Group, settled: [List<Size>], edit clusters: List<Cluster>) -> List<Size> {
  claim group.precedence.is_honored_by(result)

  sort_by_priority(group, edit clusters)
  var chance = Chance.typical
  chains = settled + clusters.map(cluster => cluster.chain)
  twins = twins_in(group.graves.size, clusters)
  arranged =
    timeline.arrange(group.precedence, chains, twins, holds_first: settled.size > 0, edit chance)
  for at, edit cluster in clusters {
    leaning = arranged.leanings[settled.size + at]
    cluster.is_directed = leaning is not :neither
    if leaning is :backward { cluster.reverse() }
  }

  arranged.order
}

// Orders a group that has lost its offshoots' finds. The parts that nothing links any more are each
// fitted alone, so that one can't move another's graves, and then follow one another.
fn fit_apart(group: Group, edit clusters: List<Cluster>) -> List<Size> {
  var sets = group.precedence.linked_sets(_ => true)
  for cluster in clusters {
    for member in cluster.members { _ = sets.union(cluster.members[0], member) }
  }

  labels = sets.labels(group.graves.size)
  sort_by_priority(group, edit clusters)
  var parts = clusters.group_by(cluster => labels[cluster.members[0]]), order = List<Size>()
  for label, edit part in parts {
    order.append(fit(group, [], edit part).filter(member => labels[member] == label))
  }

  clusters = parts.values().flat_map(part => part)
  for member, label in labels {
    if not parts.has(label) { order.push(member) }
  }

  order
}

fn order_cluster(graves: [Grave], group: Group, listed: [Size]) -> Cluster {
  // The order of the rows can decide a close call, so relations between twins mustn't change it.
  listed_mixes = mixes.in_cluster(graves, group.graves, listed)
  var twins = Twins(group.graves.size)
  twins.add_cluster(listed, listed_mixes)
  positions = group.positions_without_twins(twins)
  rows = List.filled_by(listed.size, at => at).sorted_by(at => positions[listed[at]])
  (members, mix_of) = (rows.map(at => listed[at]), rows.map(at => listed_mixes[at]))
  table = Table.of_cluster(members.map(member => graves[group.graves[member]]))

  // The seed is fixed, so that the user's seed changes only the resamples.
  var rng = random.new(0)
  found = axis.recorded_axis(table, edit rng)
  chain = found.order().map(row => members[row])
  ends = (group.graves[chain[0]], group.graves[chain[chain.size - 1]])

  // Styles only say which graves lie between which, and that takes three.
  has_trend = found.has_trend and members.size >= 3
  trend = Trend.of(table, found.scores)
  guide = Guide.of(table, found)
  var cluster = Cluster { members, mix_of, table, chain, trend, has_trend, guide }

  // Unless a relation turns it, a chain starts at the end whose name sorts first.
  if ends.0 > ends.1 { cluster.reverse() }
  cluster
}
