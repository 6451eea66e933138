import ./groups
import ./proposal
import ./samples
import ./survey { Survey }

// The bounds and the neighbors' counts for a survey's largest group.
fn tallied(found: Survey, is_guided: Bool) -> (List<(Size, Size)>, List<Size>) {
  group = groups.split(found.graves, [])[0]
  var proposed = proposal.propose(found.graves, group)
  expect proposed.clusters[0].guide is not none
  if not is_guided { proposed.clusters[0].guide = none }
  outcome = run(group.precedence, proposed, proposed.order, 0, Resampling { count: 12, seed: 1 })
  (outcome.tally.bounds(), outcome.tally.kept)
}

// These are a clear sequence, poor graves with many ties, and noise that a guide is no help with.
test "a guide doesn't change what the trials find" {
  (styles, span, most_finds) = each((20, 6, 25), (5, 3, 2), (1, 60, 12))
  found = samples.regional(120, styles, span, most_finds, 1)
  expect tallied(found, true) == tallied(found, false)
}
