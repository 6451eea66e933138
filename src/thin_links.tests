import ./samples { Sample }

fn count_of(graves: [Grave], style: Int) -> Int {
  graves.flat_map(grave => grave.finds).filter(find => find.style == style).sum(find => find.count)
}

test "the running count of ties matches a fresh count at each gap" (sample: Sample) {
  found = sample.survey()
  for at, ties in ties_across(found.graves) {
    pairs = List.filled_by(found.styles.size, style => {
      min(count_of(found.graves[..at + 1], style), count_of(found.graves[at + 1..], style))
    })

    expect ties == pairs.sum()
  }
}
