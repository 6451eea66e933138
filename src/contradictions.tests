import ./samples { Sample }

fn blamed_lines(relations: Str) -> List<List<Size>> {
  found = samples.sketch("A: B: C: D: E:", relations)
  sift(5, found.relations).circles.map(circle => circle.map(relation => relation.line))
}

test "repeated and redundant relations don't contradict each other" {
  expect blamed_lines("A<B A<B B<C A<C") == []
}

test "a grave can't be earlier than itself" { expect blamed_lines("A<B B<B") == [[3]] }

test "two circles are reported apart, without the relation between them" {
  expect blamed_lines("A<B B<A B<C C<D D<E E<C") == [[2, 3], [5, 6, 7]]
}

test "just the relations whose opposite is implied are blamed" (sample: Sample) {
  found = sample.survey()
  sifted = sift(found.graves.size, found.relations)
  sound = samples.uncontradicted(found)
  blamed = found.relations.filter(relation => not sound.has(relation))
  expect sifted.sound == sound
  expect sifted.circles.flat_map(circle => circle).sorted_by(relation => relation.line) == blamed
  for grave, is_disputed in sifted.is_disputed {
    expect is_disputed == blamed.any(relation => relation.earlier == grave)
  }
}
