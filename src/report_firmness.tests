// Checks that a report shows no range, gap or trend as firmer than the evidence makes it.
import ./findings { offshoot_numbers, set_apart, style_orders }
import ./input
import ./printed { Printed, read_back, report_of }
import ./samples { Few, Sample, poor_sample, survey_of, tangled_survey }
import ./survey { Survey }

// Small counts and few relations make for many graves that nothing tells apart.
test "the printed report shows no order as firmer than it is" (
  sample: Sample,
  relation_count: Few,
  is_consistent: Bool,
  seed: Int,
) {
  finds =
    sample.finds.map(((grave, style, count)) => (grave, samples.StyleNumber(style % 4), count % 3))
  found = survey_of(
    Sample { finds, relations: sample.relations.first_items(relation_count) },
    is_consistent,
  )
  earlier = samples.known_order(found)
  is_free = List.filled_by(9, a => not earlier[a].has(true) and not earlier.any(row => row[a]))
  (graves, offshoot_of) = (set_apart(found), offshoot_numbers(found))
  alike = List.filled_by(9, a => List.filled_by(9, b => {
    offshoot_of[a] == offshoot_of[b] and samples.have_same_mix(graves, graves[a], graves[b])
  }))

  count = each(1, 100)
  for sequence in read_back(report_of(found, seed, count)).sequences {
    rows = sequence.rows
    for at, row in rows {
      // A range has no position that relations rule out. It has each free twin's, if the grave
      // could move there with no relation broken.
      expect row.first > rows.count(other => earlier[other.grave][row.grave])
      expect row.last <= rows.size - rows.count(other => earlier[row.grave][other.grave])
      for other_at, other in rows {
        passed = rows[min(at, other_at)..max(at, other_at) + 1].map(on_way => on_way.grave)
        is_clear =
          passed.all(grave => not earlier[grave][row.grave] and not earlier[row.grave][grave])
        can_move = alike[row.grave][other.grave] and is_free[other.grave] and is_clear
        if can_move or other_at == at { expect row.first <= other_at + 1 <= row.last }
      }

      below = rows.get(at + 1) else continue
      expect (row.next == "known") == earlier[row.grave][below.grave]
      if row.next == "known" { continue }
      if alike[row.grave][below.grave] { expect row.next == "open" }

      percent = row.next.trim_suffix("%").to_int() else 0
      if percent < 75 or count < 100 { expect sequence.doubts_gap(at) }
    }
  }
}

// A grave could be anywhere between those that have to come before it and those that have to
// follow.
fn expect_full_ranges(found: Survey, seed: Int, count: Int) {
  (sound, offshoot_of) =
    (samples.uncontradicted(found), offshoot_numbers(found.without_left_out_finds()))
  for Printed { rows, .. } in read_back(report_of(found, seed, count)).sequences {
    styled = style_orders(found, rows[0].grave)
      .filter(order => offshoot_of[order[0]] == 0)
      .map(order => rows.map(row => row.grave).filter(grave => order.has(grave)))
    earlier = samples.closure(found.graves.size, (a, b) => {
      samples.says_earlier(sound, a, b)
        or styled.any(order => order.filter(grave => grave == a or grave == b) == [a, b])
    })

    for row in rows {
      if styled.any(order => order.has(row.grave)) { continue }
      expect row.first <= 1 + rows.count(other => earlier[other.grave][row.grave])
      expect row.last >= rows.size - rows.count(other => earlier[row.grave][other.grave])
    }
  }
}

test "a grave that styles don't place ranges as far as its relations allow" (seed: u32) {
  expect_full_ranges(tangled_survey(seed), seed, each(1, 40))
}

test "and so it does among few styles and many relations" (
  sample: Sample,
  minimum: Few,
  seed: Int,
) {
  found = survey_of(poor_sample(sample, each(3, 8)), each(false, true))
  expect_full_ranges(Survey { ..found, min_finds: minimum }, seed, 1)
}

// Any of the first three could come last.
test "a survey with no single trend is barely supported from end to end" {
  report = report_of(samples.sketch("A:a B:b C:c D:abc"), count: 500)
  expect report.contains("  1-4  resamples often find a different main trend\n")
}

// Once one branch's last two graves are set aside, the cluster is too small to lose another two.
test "so is what's left when one of several equal branches is set aside" {
  finds = "H:aaddgg A:aabb B:bc C:ccc D:ddee E:ef F:fff G:gghh I:hi J:iii"
  report = report_of(samples.sketch(finds, helping: 1), count: 300)
  expect report.contains("  another branch could as well have been set aside\n")
}

test "but not if all of them are" {
  found = samples.clear_with(12, "X:x=40,s6=1 Y:x=40 V:v=40,s6=1 W:v=40", helping: 40)
  expect not report_of(found).contains("another branch")
}

type Branches = Int where 3 <= it <= 5
type Steps = Int where 1 <= it <= 3
type Objects = Int where 1 <= it <= 200

// Equal branches lead away from G0, each with a grave for each pair of counts. Nothing can say
// which two are the ends. With `is_second`, relations put them after a longer chain, and turn them.
test "no branch is firmly ordered where any other could take its place" (
  branches: Branches,
  counts: [(Objects, Objects); 3],
  length: Steps,
  is_second: Bool,
) {
  var finds = "grave,style,count\n", relations = "earlier,later\n"
  for branch in 1..=branches {
    finds.add("G0,{branch}-0,{counts[0].1}\n")
    for step, (inner, outer) in counts[..length] {
      finds.add("G{branch}{step},{branch}-{step},{inner}\n")
      finds.add("G{branch}{step},{branch}-{step + 1},{outer}\n")
    }
  }

  if is_second {
    for grave in 100..120 { finds.add("G{grave},{grave},50\nG{grave},{grave + 1},50\n") }
    relations.add("G119,G0\nG0,G10\n")
  }

  var found = input.read_finds(finds)
  found.relations = input.read_relations(relations, found.graves)
  sequence = read_back(report_of(found, count: 300)).sequences[0]
  for at, row in sequence.rows[..sequence.rows.size - 1] {
    if row.grave >= 100 or row.next == "known" { continue }
    expect sequence.doubts_gap(at)
  }
}
