// Separates the relations that can all be true from those that run in a circle.
import graph { Graph }
import ./survey { Relation }

pub data Sifted {
  sound: List<Relation>,

  // Each holds the relations among a set of graves that are all said to be earlier than each other.
  circles: List<List<Relation>>,

  // For each grave, whether it's on a circle.
  is_disputed: List<Bool>,
}

pub fn sift(grave_count: Size, relations: [Relation]) -> Sifted {
  circle_of = graph_to_earlier(grave_count, relations).cycles()
  var sound = List<Relation>(), circles = Map<Int, List<Relation>>()
  for relation in relations {
    if circle_of[relation.earlier] is some(circle) and circle_of[relation.later] == circle {
      circles.get_or_insert(circle, []).push(relation)
    } else {
      sound.push(relation)
    }
  }

  Sifted {
    sound,
    circles: circles.values(),
    is_disputed: circle_of.map(circle => circle is not none),
  }
}

// All the graves, in an order that honors the sound relations.
pub fn earliest_first(grave_count: Size, sound: [Relation]) -> List<u32> {
  graph_to_earlier(grave_count, sound).reverse_toposort() catch _ {
    panic("sound relations have no circle")
  }
}

// The edges are sorted so that the order of a file's rows can't sway the result.
fn graph_to_earlier(grave_count: Size, relations: [Relation]) -> Graph {
  edges = relations.map(relation => (Int(relation.later), Int(relation.earlier)))
  Graph.from_edges(grave_count, edges.sorted()) else panic("relations name the survey's graves")
}
