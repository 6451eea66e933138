// Checks on printed reports that each grave is where it should be, or is unplaced for the right
// reason.
import ./printed { Place, read_back, report_of }
import ./samples { Few, Sample, poor_sample, survey_of, too_few }
import ./survey { Survey }

fn expect_rules_kept(found: Survey) {
  report = report_of(found)
  places = read_back(report).places()
  size = found.graves.size
  expect places.map(place => place.grave).sorted() == List.filled_by(size, grave => grave)

  sound = samples.uncontradicted(found)
  for relation in found.relations {
    expect report.contains("line {relation.line} ") == not sound.has(relation)
  }

  implied = samples.stated_order(found)
  earlier = samples.known_order(found)
  stays = List.filled_by(size, grave => too_few(found, grave) is none)
  linked = samples.closure(size, (a, b) => {
    (stays[a] and stays[b] and samples.share_style(found.graves[a], found.graves[b]))
      or earlier[a][b]
      or earlier[b][a]
  })

  for at, below in places {
    for above in places[..at] {
      (a, b) = (above.grave, below.grave)
      are_together = above.sequence is not none and above.sequence == below.sequence
      expect are_together
        == (linked[a][b] and stays[a] and stays[b] and not implied[a][a] and not implied[b][b])
      expect not (are_together and earlier[b][a])
    }
  }

  for Place { grave, sequence } in places {
    if sequence is not none { continue }
    others =
      List.filled_by(size, other => other).filter(other => other != grave and linked[grave][other])
    reason = plain_reason(found, grave, others, other => implied[other][other])
    expect report.contains("\n  G{grave}  {reason}\n")
  }
}

// Why a grave is unplaced. `others` are the graves that it's linked to.
fn plain_reason(found: Survey, grave: Int, others: [Int], is_on_circle: fn(Int) -> Bool) -> Text {
  if too_few(found, grave) is some(count) {
    finds = match count {
      0 => "no finds"
      1 => "only 1 find"
      else => "only {count} finds"
    }

    return "{finds}, under the minimum of {found.min_finds}"
  }

  if is_on_circle(grave) { return "its known relations contradict each other" }
  if others.is_empty() {
    return match found.graves.count(other => samples.share_style(found.graves[grave], other)) {
      0 => "no finds, and no known relation"
      1 => "shares no style, and has no known relation"
      else => "shares styles only with graves that are left out"
    }
  }

  if others.all(other => is_on_circle(other)) {
    "linked only to graves whose relations contradict each other"
  } else if others.all(other => too_few(found, other) is not none) {
    "linked only to graves that are left out"
  } else {
    "linked only to graves that are left out or whose relations contradict each other"
  }
}

test "the printed report keeps the rules" (sample: Sample, is_consistent: Bool) {
  expect_rules_kept(survey_of(sample, is_consistent))
}

test "and so it does with graves left out" (sample: Sample, is_consistent: Bool, minimum: Few) {
  found = survey_of(poor_sample(sample, each(2, 5, 20)), is_consistent)
  expect_rules_kept(Survey { ..found, min_finds: 1 + minimum })
}

test "the seed doesn't change the sequences" (sample: Sample, seed: Int) {
  found = sample.survey()
  expect read_back(report_of(found, seed)).places() == read_back(report_of(found)).places()
}

test "the order of the files' rows changes only the line numbers" (sample: Sample) {
  turned = Sample { finds: sample.finds.reversed(), relations: sample.relations.reversed() }
  expect report_of(turned.survey()).lines().filter(line => not line.starts_with("  line "))
    == report_of(sample.survey()).lines().filter(line => not line.starts_with("  line "))
}
