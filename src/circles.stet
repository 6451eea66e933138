// Finds which relations run in a circle. The graph library's search for them isn't proved, so its
// answer has to pass a check that is.
import graph { Graph }
import ./survey { Relation, implies, is_contradicted }

// Gives a relation's two graves the same label just if the relation is on a circle.
pub fn labels(to_earlier: Graph, relations: [Relation]) -> List<Size> {
  claim marks_circles(result, relations)

  found = to_earlier.strongly_connected_components().labels.map(label => Size(label))
  if not is_right(found, relations) { panic("the circles of relations were found wrongly") }
  found
}

pub spec fn marks_circles(labels: [Size], relations: [Relation]) -> Bool {
  every relation in relations {
    relation.earlier < labels.size
      and relation.later < labels.size
      and (labels[relation.earlier] == labels[relation.later])
        == is_contradicted(relations, relation)
  }
}

// If labels never fall along a relation, no circle has two of them. And graves of one label are on
// a circle if relations lead from one of them to all the others, and back.
fn is_right(labels: [Size], relations: [Relation]) -> Bool {
  claim if result { marks_circles(labels, relations) }

  if relations.any(relation => labels[relation.earlier] > labels[relation.later]) { return false }

  var heads: List<Size> = List.filled(labels.size, 0)
  for grave, label in labels { heads[label] = grave }
  head_of = labels.map(label => heads[label])
  heads_lead_to_all(head_of, relations, is_forward: true)
    and heads_lead_to_all(head_of, relations, is_forward: false)
}

// Whether relations lead from each grave's head to it, going toward later graves or earlier ones.
fn heads_lead_to_all(head_of: [Size], relations: [Relation], is_forward: Bool) -> Bool {
  claim if result {
    every grave, head in head_of { leads(relations, head, grave, is_forward) }
  }

  var steps = List.filled(head_of.size, List<Size>())
  for relation in relations {
    invariant steps.size == head_of.size
    invariant every from, others in steps {
      every to in others { leads(relations, from, to, is_forward) }
    }

    if is_forward {
      steps[relation.earlier].push(relation.later)
    } else {
      steps[relation.later].push(relation.earlier)
    }
  }

  var is_reached = List.filled_by(head_of.size, grave => head_of[grave] == grave)
  var waiting =
    List.filled_by(head_of.size, grave => Size(grave)).filter(grave => is_reached[grave])
  while waiting.pop() is some(from) {
    invariant is_reached.size == head_of.size
    invariant every grave in waiting { grave < head_of.size and is_reached[grave] }
    invariant every grave, head in head_of {
      if is_reached[grave] { leads(relations, head, grave, is_forward) }
    }

    for to in steps[from] {
      invariant is_reached.size == head_of.size
      invariant every grave in waiting { grave < head_of.size and is_reached[grave] }
      invariant every grave, head in head_of {
        if is_reached[grave] { leads(relations, head, grave, is_forward) }
      }

      if is_reached[to] or head_of[to] != head_of[from] { continue }
      is_reached[to] = true
      waiting.push(to)
    }
  }

  not is_reached.has(false)
}

spec fn leads(relations: [Relation], from: Int, to: Int, is_forward: Bool) -> Bool {
  if is_forward { implies(relations, from, to) } else { implies(relations, to, from) }
}
