// Checks that the finds of a left-out grave have no effect on what's printed of the sequences.
import random
import ./input
import ./printed { report_of }
import ./samples { Few, Sample, poor_sample, survey_of, too_few }
import ./survey { Survey }

// All that's printed of the sequences, with their phases and charts.
fn sequence_text(found: Survey, seed: Int) -> Text {
  sections = report_of(found, seed, 100, 3).cut_text("\nSequence 1").1 else return ""
  sections.cut_text("\nUnplaced").0.cut_text("\nrange  ").0
}

// The header, and the rows of the graves that stay.
fn staying_rows(found: Survey) -> Text {
  var rows = "grave,style,count\n"
  for number, grave in found.graves {
    if too_few(found, number) is not none { continue }
    for find in grave.finds {
      rows.add("{grave.name},{found.styles[find.style]},{find.count}\n")
    }
  }

  rows
}

test "with no relations, leaving graves out is like deleting their rows" (seed: u32, minimum: Few) {
  found = Survey { ..samples.regional(20, 12, 4, 9, seed), min_finds: 1 + minimum }
  expect sequence_text(found, seed) == sequence_text(input.read_finds(staying_rows(found)), seed)
}

// Reads the survey again with other styles in its left-out graves. Some are new, which changes the
// numbers of the rest.
fn expect_left_out_styles_ignored(found: Survey, seed: Int) {
  var rng = random.new(seed), rows = staying_rows(found)
  styles = found.styles + ["a new one", "s3 and a half"]
  for number, grave in found.graves {
    count = too_few(found, number) else continue
    rows.add("{grave.name},,\n")
    for _ in 0..count {
      rows.add("{grave.name},{styles[rng.below(styles.size)]},1\n")
    }
  }

  restyled = Survey {
    ..input.read_finds(rows),
    relations: found.relations,
    min_finds: found.min_finds,
  }

  expect sequence_text(restyled, seed) == sequence_text(found, seed)
}

test "a left-out grave's styles change no sequence" (sample: Sample, minimum: Few, seed: Int) {
  found = survey_of(poor_sample(sample, 5), each(false, true))
  expect_left_out_styles_ignored(Survey { ..found, min_finds: 1 + minimum }, seed)
}

// This leaves out the second cluster, and some of the odd groups' graves.
test "nor do they beside offshoots" (seed: u32) {
  expect_left_out_styles_ignored(Survey { ..samples.with_odd_groups(seed), min_finds: 700 }, seed)
}
