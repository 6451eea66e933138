import ./groups
import ./input
import ./proposal
import ./samples
import ./spans { Span }
import ./survey { Survey }

// The bounds and the neighbors' counts for a survey's largest group.
fn tallied(found: Survey, is_guided: Bool) -> (List<Span>, List<Size>) {
  group = groups.split(found.graves, [])[0]
  var proposed = proposal.propose(found.graves, group)
  if not is_guided { proposed.clusters[0].guide = none }
  outcome = run(group.precedence, proposed, proposed.order, 0, Resampling { count: 12, seed: 1 })
  (outcome.tally.bounds(), outcome.tally.kept)
}

fn has_guide(found: Survey) -> Bool {
  proposal.propose(found.graves, groups.split(found.graves, [])[0]).clusters[0].guide is not none
}

// These are a clear sequence, poor graves with many ties, and noise with no strongest trend.
test "a guide doesn't change what the trials find" {
  (styles, span, most_finds, is_guided) =
    each((20, 6, 25, true), (5, 3, 2, true), (1, 60, 12, false))
  found = samples.regional(120, styles, span, most_finds, 1)
  expect has_guide(found) == is_guided
  expect tallied(found, true) == tallied(found, false)
}

test "nor does one that's no help, as in a bare chain" {
  var rows = "grave,style\n"
  for grave in 0..100 { rows.add("G{grave},s{grave}\nG{grave},s{grave + 1}\n") }
  found = input.read_finds(rows)
  expect has_guide(found)
  expect tallied(found, true) == tallied(found, false)
}

// Which trials a Scratch has run before depends on the cores and on timing. The clusters here are
// of different sizes, and some have a guide.
test "a resample's axis doesn't depend on what its scratch was last used for" (seed: u32) {
  var used = Scratch {}
  for (graves, styles, span) in [(200, 30, 8), (40, 9, 3), (110, 20, 6), (200, 25, 9), (12, 4, 2)] {
    found = samples.regional(graves, styles, span, 25, seed)
    cluster = proposal.propose(found.graves, groups.split(found.graves, [])[0]).clusters[0]
    bootstrap = Bootstrap(cluster.table)
    var fresh = Scratch {}, rng = random.new(seed), fresh_rng = random.new(seed)
    expect used.scores(bootstrap, cluster.guide, edit rng)
      == fresh.scores(bootstrap, cluster.guide, edit fresh_rng)
    expect rng.next() == fresh_rng.next()
  }
}
