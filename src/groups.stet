// Splits a survey into the groups that can be ordered. Shared styles or known relations link the
// graves of a *group*. Shared styles alone link those of a *cluster*, which has one matrix.
import graph { UnionFind }
import ./contradictions
import ./precedence { Precedence }
import ./survey { Find, Grave, Relation }

// `precedence` and `clusters` know a grave by its position in `graves`, which holds its number in
// the survey. The clusters are largest first. A grave that shares no style is in none of them.
pub data Group { graves: List<Size>, precedence: Precedence, clusters: List<List<Size>> }

// The groups, largest first. A grave that nothing links to another is a group by itself.
pub fn split(graves: [Grave], sound: [Relation]) -> List<Group> {
  group_of = linked_labels(graves, sound)
  cluster_of = linked_labels(graves, [])

  var members = Map<Size, List<Size>>(), position_of: List<Size> = List.filled(graves.size, 0)
  for grave in contradictions.earliest_first(graves.size, sound) {
    edit group = members.get_or_insert(group_of[grave], [])
    position_of[grave] = group.size
    group.push(grave)
  }

  var earlier = List.filled(graves.size, List<Size>())
  for relation in sound { earlier[relation.later].push(position_of[relation.earlier]) }

  largest_first(members.values()).map(group => {
    var clusters = Map<Size, List<Size>>()
    for position, grave in group { clusters.get_or_insert(cluster_of[grave], []).push(position) }
    Group {
      graves: group,
      precedence: Precedence(group.map(grave => earlier[grave])),
      clusters: largest_first(clusters.values().filter(cluster => cluster.size > 1)),
    }
  })
}

fn largest_first(take lists: List<List<Size>>) -> List<List<Size>> {
  lists.sorted_by(list => -list.size)
}

// Whether `side` divides the graves so that no style is on both sides, and no relation crosses.
spec fn is_clean_division(graves: [Grave], relations: [Relation], side: [Bool]) -> Bool {
  side.size == graves.size
    and (every relation in relations { side.get(relation.earlier) == side.get(relation.later) })
    and every a in 0..graves.size {
      every b in 0..graves.size {
        every find in graves[a].finds {
          if holds_style(graves[b], find.style) { side[a] == side[b] }
        }
      }
    }
}

pub spec fn share_style(a: Grave, b: Grave) -> Bool {
  any find in a.finds { holds_style(b, find.style) }
}

spec fn holds_style(grave: Grave, style: Int) -> Bool {
  any find in grave.finds { find.style == style }
}

// Whether a chain of shared styles and relations leads from one grave to another.
pub spec fn are_linked(graves: [Grave], relations: [Relation], a: Int, b: Int) -> Bool {
  every side: [Bool] {
    if is_clean_division(graves, relations, side) { side.get(a) == side.get(b) }
  }
}

// Labels each grave with the first grave that shared styles and these relations link it to.
fn linked_labels(graves: [Grave], relations: [Relation]) -> List<Size> {
  require every relation in relations {
    relation.earlier < graves.size and relation.later < graves.size
  }

  claim result.size == graves.size
  claim every relation in relations { result[relation.earlier] == result[relation.later] }

  claim every a in 0..graves.size {
    every b in 0..graves.size {
      if share_style(graves[a], graves[b]) { result[a] == result[b] }
    }
  }

  // Graves share a label just if something links them.
  claim every a in 0..graves.size {
    every b in 0..graves.size {
      (result[a] == result[b]) == are_linked(graves, relations, a, b)
    }
  }

  var sets = UnionFind(), first_holder = Map<Size, Size>()
  for number, grave in graves {
    invariant joins_only_linked(sets, graves, relations)
    invariant are_holders(first_holder, graves)

    for at, find in grave.finds {
      invariant joins_only_linked(sets, graves, relations)
      invariant every done in 0..number {
        joins_holders(sets, first_holder, done, graves[done].finds)
      }

      invariant joins_holders(sets, first_holder, number, grave.finds[..at])

      _ = sets.union(first_holder.get_or_insert(find.style, number), number)
    }
  }

  for at, relation in relations {
    invariant joins_only_linked(sets, graves, relations)
    invariant every done in 0..graves.size {
      joins_holders(sets, first_holder, done, graves[done].finds)
    }

    invariant every done in relations[..at] {
      sets.smallest_in_set(done.earlier) == sets.smallest_in_set(done.later)
    }

    _ = sets.union(relation.earlier, relation.later)
  }

  labels = sets.labels(graves.size)

  prove every a in 0..graves.size {
    every b in 0..graves.size {
      if are_linked(graves, relations, a, b) { labels[a] == labels[b] }
    }
  } by {
    prove is_clean_division(graves, relations, labels.map(label => label == labels[a]))
  }

  labels
}

// Whether a grave is in one set with the first holder of each of these finds' styles.
spec fn joins_holders(
  sets: UnionFind,
  holders: Map<Size, Size>,
  grave: Int,
  finds: [Find],
) -> Bool {
  every find in finds {
    holders.get(find.style) is some(holder)
      and sets.smallest_in_set(holder) == sets.smallest_in_set(grave)
  }
}

spec fn are_holders(holders: Map<Size, Size>, graves: [Grave]) -> Bool {
  every style, holder in holders { holder < graves.size and holds_style(graves[holder], style) }
}

spec fn joins_only_linked(sets: UnionFind, graves: [Grave], relations: [Relation]) -> Bool {
  every side: [Bool] {
    if is_clean_division(graves, relations, side) {
      every grave in 0..graves.size { side.get(sets.smallest_in_set(grave)) == side[grave] }
    }
  }
}
