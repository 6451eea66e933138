import ./samples { Sample }

test "a relation joins clusters into a group" {
  found = samples.sketch("A:x B:x C:y D:yz E:z F: G:w", "E<A F<B")
  groups = split(found.graves, found.relations)
  expect groups.map(group => group.graves.sorted()) == [[0, 1, 2, 3, 4, 5], [6]]
  expect groups[0].clusters.map(cluster => cluster.map(at => groups[0].graves[at]).sorted())
    == [[2, 3, 4], [0, 1]]
}

test "groups and clusters hold just the graves that are linked" (sample: Sample) {
  found = sample.survey()
  size = found.graves.size
  sound = samples.uncontradicted(found)
  by_style = samples.closure(
    size,
    (a, b) => a != b and samples.share_style(found.graves[a], found.graves[b]),
  )
  linked = samples.closure(size, (a, b) => {
    a == b
      or by_style[a][b]
      or samples.says_earlier(sound, a, b)
      or samples.says_earlier(sound, b, a)
  })

  groups = split(found.graves, sound)
  expect groups.flat_map(group => group.graves).sorted()
    == List.filled_by(size, grave => Size(grave))
  for group in groups {
    for i, a in group.graves {
      for b in 0..size { expect group.graves.has(b) == linked[a][b] }
      for j, b in group.graves {
        expect group.clusters.any(cluster => cluster.has(i) and cluster.has(j)) == by_style[a][b]
        expect group.precedence.earlier[j].has(i) == samples.says_earlier(sound, a, b)
      }
    }
  }
}
