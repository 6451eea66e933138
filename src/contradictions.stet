// Separates the relations that can all be true from those that run in a circle.
import graph { Graph }
import ./circles
import ./ranking
import ./survey { Relation, is_contradicted }

pub data Sifted {
  sound: List<Relation>,

  // Each holds the relations among a set of graves that are all said to be earlier than each other.
  circles: List<List<Relation>>,

  // For each grave, whether it's on a circle.
  is_disputed: List<Bool>,
}

// Whether the circles have all the relations that the others contradict, and nothing else.
pub spec fn blames_rightly(found: [List<Relation>], relations: [Relation]) -> Bool {
  (every relation in relations {
    if is_contradicted(relations, relation) {
      any circle in found { circle.has(relation) }
    }
  })
    and every circle in found {
      every relation in circle {
        relations.has(relation) and is_contradicted(relations, relation)
      }
    }
}

// Whether a grave is in a relation that the others contradict.
pub spec fn is_on_circle(relations: [Relation], grave: Int) -> Bool {
  any relation in relations {
    (relation.earlier == grave or relation.later == grave) and is_contradicted(relations, relation)
  }
}

pub spec fn uncontradicted(relations: [Relation]) -> [Relation] {
  relations.filter(relation => not is_contradicted(relations, relation))
}

pub fn sift(grave_count: Size, relations: [Relation]) -> Sifted {
  claim blames_rightly(result.circles, relations)
  claim result.sound == uncontradicted(relations)
  claim result.is_disputed.size == grave_count
  claim every grave, is_disputed in result.is_disputed {
    is_disputed == is_on_circle(relations, grave)
  }

  labels = circles.labels(graph_to_earlier(grave_count, relations), relations)
  sound = relations.filter(relation => labels[relation.earlier] != labels[relation.later])
  blamed = relations.filter(relation => labels[relation.earlier] == labels[relation.later])

  var is_disputed = List.filled(grave_count, false)
  for at, relation in blamed {
    invariant is_disputed.size == grave_count
    invariant every grave in 0..grave_count {
      is_disputed[grave]
        == any done in blamed[..at] { done.earlier == grave or done.later == grave }
    }

    is_disputed[relation.earlier] = true
    is_disputed[relation.later] = true
  }

  by_label = blamed.group_by(relation => labels[relation.earlier])
  prove every relation in blamed {
    by_label.get(labels[relation.earlier]) is some(circle)
      and circle.has(relation)
      and by_label.values().has(circle)
  }

  Sifted { sound, circles: by_label.values(), is_disputed }
}

// All the graves, in an order that honors the sound relations.
pub fn earliest_first(grave_count: Size, sound: [Relation]) -> List<Size> {
  claim ranking.has_each_once(result, grave_count)

  found = graph_to_earlier(grave_count, sound).reverse_toposort() catch _ {
    panic("sound relations have no circle")
  }

  order = found.map(grave => Size(grave))
  prove every grave in 0..grave_count { order.has(grave) }
  proof pigeonhole(range_list(0, grave_count), grave => grave, order.map(grave => Int(grave)))
  order
}

// The edges are sorted so that the order of a file's rows can't sway the result.
fn graph_to_earlier(grave_count: Size, relations: [Relation]) -> Graph {
  edges = relations.map(relation => (Int(relation.later), Int(relation.earlier)))
  Graph.from_edges(grave_count, edges.sorted()) else panic("relations name the survey's graves")
}
