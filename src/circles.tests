import ./samples

fn passes(labels: [Size], relations: Str) -> Bool {
  is_right(labels, samples.sketch("A: B: C: D:", relations).relations)
}

test "the check takes a circle's own label, and no other" {
  relations = "A<B B<C C<B C<D"
  expect passes([0, 1, 1, 2], relations)
  expect not passes([0, 1, 2, 3], relations)
  expect not passes([1, 1, 1, 2], relations)
  expect not passes([0, 1, 1, 1], relations)
}

// The check is proved never to pass a wrong answer, but not to pass the right one.
test "any relations' labels pass the check" (sample: samples.Sample) {
  relations = sample.survey().relations
  edges = relations.map(relation => (Int(relation.later), Int(relation.earlier)))
  found = labels(Graph.from_edges(9, edges) else panic("a sample has nine graves"), relations)
  implied = samples.closure(9, (a, b) => a == b or samples.says_earlier(relations, a, b))
  for a in 0..9 {
    for b in 0..9 {
      expect (found[a] == found[b]) == (implied[a][b] and implied[b][a])
    }
  }
}
