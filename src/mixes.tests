import ./samples { Sample }

fn labels_of(graves: [Grave]) -> List<Size> {
  labels(graves, List.filled_by(graves.size, grave => Size(grave)), List.filled(graves.size, none))
}

test "a mix takes no account of richness, or of a style that only one grave has" {
  expect labels_of(samples.sketch("A:abb B:aab C:aabbbb D:abbz E:a").graves) == [0, 1, 0, 0, 4]
}

test "graves get one label just if their shared styles are in proportion" (sample: Sample) {
  // With such small counts, graves are often in proportion.
  finds = sample.finds.map(((grave, style, count)) => (grave, style, count % 3))
  graves = Sample { ..sample, finds }.survey().graves
  found = labels_of(graves)
  for a, first in graves {
    for b, second in graves {
      expect (found[a] == found[b]) == samples.have_same_mix(graves, first, second)
    }
  }
}

test "a style isn't shared between an offshoot and the rest, and nor is a mix" {
  graves = samples.sketch("A:a B:ax X:xy Y:y V:a W:a").graves
  expect labels(graves, [0, 1, 2, 3, 4, 5], [none, none, 0, 0, 1, 1]) == [0, 0, 2, 2, 4, 4]
}
