import ./samples { Sample, count_in }

test "the running count of ties matches a fresh count at each gap" (sample: Sample) {
  found = sample.survey()
  for at, ties in ties_across(found.graves) {
    pairs = List.filled_by(found.styles.size, style => {
      min(count_in(found.graves[..at + 1], style), count_in(found.graves[at + 1..], style))
    })

    expect ties == pairs.sum()
  }
}
