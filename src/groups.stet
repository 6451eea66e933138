// Splits a survey into the groups that can be ordered. Shared styles or known relations link the
// graves of a *group*. Shared styles alone link those of a *cluster*, which has one matrix.
import graph { UnionFind }
import ./contradictions
import ./precedence { Precedence }
import ./ranking
import ./survey { Find, Grave, Relation, says_earlier }
import ./twins { Twins }

// `precedence` and `clusters` know a grave by its position in `graves`, which holds its number in
// the survey. The clusters are largest first. A grave that shares no style is in none of them.
pub data Group { graves: List<Size>, precedence: Precedence, clusters: List<List<Size>> }

// Whether the group has all the graves that are linked to its own, and no others.
pub spec fn Group.is_whole(self, graves: [Grave], relations: [Relation]) -> Bool {
  every a in @graves {
    a < graves.size
      and every b in 0..graves.size { @graves.has(b) == are_linked(graves, relations, a, b) }
  }
}

// Whether the group's precedence has each grave once, with all of its relations and no others.
pub spec fn Group.has_relations(self, relations: [Relation]) -> Bool {
  @precedence.earlier.size == @graves.size
    and @graves.all_distinct(grave => grave)
    and (every relation in relations {
      @graves.has(relation.earlier) == @graves.has(relation.later)
    })
    and every i, a in @graves {
      every j, b in @graves {
        @precedence.earlier[j].has(i) == says_earlier(relations, a, b)
      }
    }
}

// Whether `sequence` has just the group's graves that aren't unplaced, and honors every chain of
// relations, even one that runs through a grave that is.
pub spec fn Group.is_ordered_as(self, sequence: [Size], is_unplaced: [Bool]) -> Bool {
  (every grave: Size {
    sequence.has(grave) == (@graves.has(grave) and is_unplaced.get(grave) == false)
  })
    and every relations: [Relation] {
      if @has_relations(relations) { survey.honors(sequence, relations) }
    }
}

// An order of the group's graves, less those that `is_unplaced` marks by their survey numbers.
pub fn Group.without(self, order: [Size], is_unplaced: [Bool]) -> List<Size> {
  require order.size == @graves.size
  proved require @precedence.is_honored_by(order)
  claim every member in result { member < @graves.size }
  claim @is_ordered_as(result.map(member => @graves[member]), is_unplaced)

  kept = order.filter(member => not is_unplaced[@graves[member]])
  spec sequence = kept.map(member => @graves[member])
  prove every member, grave in @graves {
    if is_unplaced.get(grave) == false { kept.has(member) and sequence.has(grave) }
  }

  prove every relations: [Relation] {
    if @has_relations(relations) { survey.honors(sequence, relations) }
  } by {
    honors_all_chains(self, order, is_unplaced.size, relations)
  }

  kept
}

// The clusters that some of the group's graves form without the others' finds, largest first.
pub fn Group.clusters_among(self, graves: [Grave], members: [Size]) -> List<List<Size>> {
  labels = linked_labels(members.map(member => graves[@graves[member]]), [])
  clusters_of(labels).map(cluster => cluster.map(at => members[at]))
}

// For each of the group's graves, its position if no relation between twins were known. Relations
// decide the positions, and those settle whatever the finds leave to chance.
pub fn Group.positions_without_twins(self, twins: Twins) -> List<Size> {
  members = List.filled_by(@graves.size, member => Size(member))
  kept = @precedence.pairs.filter(((a, b)) => not twins.are_twins(a, b))
  if kept.size == @precedence.pairs.size { return members }

  by_name = members.sorted_by(member => @graves[member])
  var positions = copy members
  for position, member in by_name { positions[member] = position }
  relations = kept.map(((a, b)) => Relation { earlier: positions[a], later: positions[b], line: 0 })
  for position, at in contradictions.earliest_first(members.size, relations) {
    positions[by_name[at]] = position
  }

  positions
}

// A chain in a group's precedence is a chain of the survey's relations.
pub proof fn chains_are_real(group: Group, relations: [Relation], a: Size, b: Size) {
  require group.has_relations(relations), a < group.graves.size, b < group.graves.size
  require group.precedence.leads(a, b)
  claim survey.implies(relations, group.graves[a], group.graves[b])

  prove every dates: [Size] {
    if survey.allows(relations, dates) {
      survey.date_of(dates, group.graves[a]) <= survey.date_of(dates, group.graves[b])
    }
  } by {
    prove group.precedence.allows(group.graves.map(grave => Size(survey.date_of(dates, grave))))
  }
}

proof fn honors_all_chains(group: Group, order: [Size], count: Size, relations: [Relation]) {
  require count <= 1 << 48, every grave in group.graves { grave < count }
  require group.has_relations(relations), group.precedence.is_honored_by(order)
  claim survey.honors(order.map(member => group.graves[member]), relations)

  // The graves' positions are dates that the relations allow, and no two in the group tie.
  sequence = order.map(member => group.graves[member])
  dates =
    range_list(0, count).map(grave => Size(sequence.find_where(other => other == grave) else 0))
  prove sequence.all_distinct(grave => grave)
  prove every grave in group.graves { sequence.has(grave) }

  prove survey.allows(relations, dates)
}

// The groups, largest first. A grave that nothing links to another is a group by itself.
pub fn split(graves: [Grave], sound: [Relation]) -> List<Group> {
  claim every grave in 0..graves.size { result.sum(group => group.graves.count_of(grave)) == 1 }
  claim every group in result { group.is_whole(graves, sound) and group.has_relations(sound) }

  group_of = linked_labels(graves, sound)
  cluster_of = linked_labels(graves, [])
  earlier = earlier_graves(graves.size, sound)
  order = contradictions.earliest_first(graves.size, sound)
  lists = largest_first(grouped(order, group_of))
  prove every grave in 0..graves.size { lists.sum(list => list.count_of(grave)) == 1 }
  groups = lists.map(members => {
    Group {
      graves: members,
      precedence: precedence_among(members, earlier),
      clusters: clusters_of(members.map(grave => cluster_of[grave])),
    }
  })

  prove groups.map(group => group.graves) == lists
  groups
}

// The positions of each label that comes more than once, largest first.
fn clusters_of(labels: [Size]) -> List<List<Size>> {
  positions = List.filled_by(labels.size, position => Size(position))
  largest_first(grouped(positions, labels).filter(cluster => cluster.size > 1))
}

// The numbers of each label together, in the order that they had.
fn grouped(order: [Size], labels: [Size]) -> List<List<Size>> {
  proved require ranking.has_each_once(order, labels.size)
  claim every number in 0..labels.size { result.sum(list => list.count_of(number)) == 1 }
  claim every list in result {
    list.all_distinct(number => number) and every a in list {
      a < labels.size and every b in 0..labels.size { list.has(b) == (labels[a] == labels[b]) }
    }
  }

  var by_label = Map<Size, List<Size>>()
  for at, number in order {
    invariant every other: Size {
      by_label.values().sum(list => list.count_of(other)) == order[..at].count_of(other)
    }

    invariant every done in order[..at] { by_label.has(labels[done]) }
    invariant every label, list in by_label {
      list.all_distinct(other => other) and every other: Size {
        list.has(other) == (order[..at].has(other) and labels.get(other) == label)
      }
    }

    prove not order[..at].has(number)
    by_label.get_or_insert(labels[number], []).push(number)
  }

  prove every number in 0..labels.size { order.count_of(number) == 1 }
  by_label.values()
}

// For each grave, those that a relation puts before it.
fn earlier_graves(grave_count: Size, relations: [Relation]) -> List<List<Size>> {
  claim result.size == grave_count
  claim every b, others in result {
    every a: Size { others.has(a) == says_earlier(relations, a, b) }
  }

  var earlier = List.filled(grave_count, List<Size>())
  for relation in relations { earlier[relation.later].push(relation.earlier) }
  earlier
}

fn precedence_among(members: [Size], earlier: [List<Size>]) -> Precedence {
  proved require members.all_distinct(grave => grave)
    and every grave in members { grave < earlier.size }
  claim result.earlier.size == members.size
  claim every i, a in members {
    every j, b in members { result.earlier[j].has(i) == earlier[b].has(a) }
  }

  var positions = Map<Size, Size>()
  for position, grave in members {
    invariant every a, i in positions { i < position and members[i] == a }

    positions[grave] = position
  }

  Precedence(members.map(grave => {
    earlier[grave].map(other => positions.get(other) else panic("related graves share a group"))
  }))
}

fn largest_first(take lists: List<List<Size>>) -> List<List<Size>> {
  claim is_permutation(result, old lists)
  claim every number: Size {
    result.sum(list => list.count_of(number)) == (old lists).sum(list => list.count_of(number))
  }

  lists.sorted_by(list => -list.size)
}

// Whether `side` divides the graves so that no style is on both sides, and no relation crosses.
spec fn is_clean_division(graves: [Grave], relations: [Relation], side: [Bool]) -> Bool {
  side.size == graves.size
    and (every relation in relations { side.get(relation.earlier) == side.get(relation.later) })
    and every a in 0..graves.size {
      every b in 0..graves.size {
        every find in graves[a].finds {
          if holds_style(graves[b], find.style) { side[a] == side[b] }
        }
      }
    }
}

pub spec fn share_style(a: Grave, b: Grave) -> Bool {
  any find in a.finds { holds_style(b, find.style) }
}

spec fn holds_style(grave: Grave, style: Int) -> Bool {
  any find in grave.finds { find.style == style }
}

// Whether a chain of shared styles and relations leads from one grave to another.
pub spec fn are_linked(graves: [Grave], relations: [Relation], a: Int, b: Int) -> Bool {
  every side: [Bool] {
    if is_clean_division(graves, relations, side) { side.get(a) == side.get(b) }
  }
}

// Labels each grave with the first grave that shared styles and these relations link it to.
fn linked_labels(graves: [Grave], relations: [Relation]) -> List<Size> {
  require every relation in relations {
    relation.earlier < graves.size and relation.later < graves.size
  }

  claim result.size == graves.size
  claim every relation in relations { result[relation.earlier] == result[relation.later] }

  claim every a in 0..graves.size {
    every b in 0..graves.size {
      if share_style(graves[a], graves[b]) { result[a] == result[b] }
    }
  }

  // Graves share a label just if something links them.
  claim every a in 0..graves.size {
    every b in 0..graves.size {
      (result[a] == result[b]) == are_linked(graves, relations, a, b)
    }
  }

  var sets = UnionFind(), first_holder = Map<Size, Size>()
  for number, grave in graves {
    invariant joins_only_linked(sets, graves, relations)
    invariant are_holders(first_holder, graves)

    for at, find in grave.finds {
      invariant joins_only_linked(sets, graves, relations)
      invariant every done in 0..number {
        joins_holders(sets, first_holder, done, graves[done].finds)
      }

      invariant joins_holders(sets, first_holder, number, grave.finds[..at])

      _ = sets.union(first_holder.get_or_insert(find.style, number), number)
    }
  }

  for at, relation in relations {
    invariant joins_only_linked(sets, graves, relations)
    invariant every done in 0..graves.size {
      joins_holders(sets, first_holder, done, graves[done].finds)
    }

    invariant every done in relations[..at] {
      sets.smallest_in_set(done.earlier) == sets.smallest_in_set(done.later)
    }

    _ = sets.union(relation.earlier, relation.later)
  }

  labels = sets.labels(graves.size)

  prove every a in 0..graves.size {
    every b in 0..graves.size {
      if are_linked(graves, relations, a, b) { labels[a] == labels[b] }
    }
  } by {
    prove is_clean_division(graves, relations, labels.map(label => label == labels[a]))
  }

  labels
}

// Whether a grave is in one set with the first holder of each of these finds' styles.
spec fn joins_holders(
  sets: UnionFind,
  holders: Map<Size, Size>,
  grave: Int,
  finds: [Find],
) -> Bool {
  every find in finds {
    holders.get(find.style) is some(holder)
      and sets.smallest_in_set(holder) == sets.smallest_in_set(grave)
  }
}

spec fn are_holders(holders: Map<Size, Size>, graves: [Grave]) -> Bool {
  every style, holder in holders { holder < graves.size and holds_style(graves[holder], style) }
}

spec fn joins_only_linked(sets: UnionFind, graves: [Grave], relations: [Relation]) -> Bool {
  every side: [Bool] {
    if is_clean_division(graves, relations, side) {
      every grave in 0..graves.size { side.get(sets.smallest_in_set(grave)) == side[grave] }
    }
  }
}
