import random
import ./cuts { PhaseCount }
import ./input
import ./plain_phases
import ./findings { offshoot_numbers, set_apart, style_orders }
import ./printed {
  Doubt, Place, Printed, Report, against_styles, close_graves, read_back, report_of,
}
import ./samples { Sample }
import ./survey { Grave }
import ./thin_links { Span }
import ./trials { Resampling }

test "runs of weak gaps, thin gaps and a weak direction are listed" {
  weighed: List<Gap> = [:open, :styles(60), :known, :styles(99), :styles(99), :open]
  thin: List<Span> = [Span { first: 3, last: 4 }]
  sequence = Sequence { entries: [], gaps: weighed, thin, direction: :backed(74), trial_count: 100 }
  expect barely_supported(1, sequence, :not_asked) == [
    ("1-7", "the styles could run the other way"),
    ("1-3", "neighbors could easily change places"),
    ("6-7", "neighbors could easily change places"),
    ("4-5", "no more than one find ties the graves above to those below"),
  ]
}

test "too few resamples put a whole sequence in doubt, unless relations order all of it" {
  firm = Sequence {
    entries: [],
    gaps: [:known, :styles(100)],
    thin: [],
    direction: :backed(75),
    trial_count: 100,
  }

  expect barely_supported(1, firm, :not_asked) == []
  expect barely_supported(1, Sequence { ..firm, trial_count: 99 }, :not_asked)
    == [("1-3", "with under 100 resamples, the ranges and percentages may be chance")]
  expect barely_supported(
    1,
    Sequence { ..firm, gaps: [:known, :known], trial_count: 1 },
    :not_asked,
  ) == []
}

test "phases with few firm graves are listed after all but the offshoots" {
  sequence = Sequence {
    entries: [],
    gaps: List.filled(8, Gap.styles(100)),
    thin: [Span { first: 7, last: 8 }],
    offshoots: [support.Offshoot { first: 0, last: 0, tie: 1 }],
    direction: :unknown,
    trial_count: 100,
  }

  listed = [(0, 1, 0), (2, 4, 1), (5, 8, 1)].map(((first, last, firm)) => Phase {
    first: Size(first),
    last: Size(last),
    firm_count: Size(firm),
    marks: Map(),
  })

  expect barely_supported(2, sequence, :divided(phases.Division { phases: listed, standings: [] }))
    == [
      ("8-9", "no more than one find ties the graves above to those below"),
      ("1-2", "phase 2a has few firm graves"),
      ("6-9", "phase 2c has few firm graves"),
      ("1", "an offshoot, tied to the rest by only 1 find"),
    ]
}

test "a long sequence's bars are scaled down" {
  expect range_bar(Entry { grave: 0, first: 200, last: 239 }, 215, 240)
    == "|                    -o--|"
}

test "a report only says earliest first if relations say so" {
  (relations, heading) = each(("", "Direction unknown"), ("A<C", "Earliest first. Known"))
  expect report_of(samples.sketch("A:a B:ab C:b", relations)).lines()[3].starts_with(heading)
  expect report_of(samples.sketch("A:a B:a C:a")).lines()[3].starts_with("In no order")
  expect report_of(samples.sketch("A: B:", "A<B")).lines()[3]
    == "Earliest first, by known relations alone."
}

test "nor does it if all that they order is unplaced" {
  (finds, relations) = each(
    ("A:a B:a D:", "A<D D<D"),
    ("A: B: D:", "A<D B<D D<D"),
    ("A:a B:ab C:ab D:b", "A<D A<A D<D"),
  )

  expect report_of(samples.sketch(finds, relations)).contains("2 graves\nIn no order")
}

test "a report of two sequences says that they aren't in order" {
  warning = "their numbers say nothing about age"
  expect report_of(samples.sketch("A:a B:a X:x Y:x")).contains(warning)
  expect not report_of(samples.sketch("A:a B:a X:x")).contains(warning)
}

// `is_consistent` turns every relation one way, since most generated sets of them have a circle.
fn survey_of(sample: Sample, is_consistent: Bool) -> Survey {
  one_way =
    sample.relations.filter(((a, b)) => a != b).map(((a, b)) => if a > b { (a, b) } else { (b, a) })
  relations = if is_consistent { one_way } else { sample.relations }
  Sample { ..sample, relations }.survey()
}

// How many objects the grave has, if that's too few for it to stay.
fn too_few(found: Survey, grave: Int) -> Int? {
  var total = 0
  for find in found.graves[grave].finds { total += find.count }
  if total >= found.min_finds { none } else { total }
}

fn expect_rules_kept(found: Survey) {
  report = report_of(found)
  places = read_back(report).places()
  size = found.graves.size
  expect places.map(place => place.grave).sorted() == List.filled_by(size, grave => grave)

  sound = samples.uncontradicted(found)
  for relation in found.relations {
    expect report.contains("line {relation.line} ") == not sound.has(relation)
  }

  implied = samples.stated_order(found)
  earlier = samples.known_order(found)
  stays = List.filled_by(size, grave => too_few(found, grave) is none)
  linked = samples.closure(size, (a, b) => {
    (stays[a] and stays[b] and samples.share_style(found.graves[a], found.graves[b]))
      or earlier[a][b]
      or earlier[b][a]
  })

  for at, below in places {
    for above in places[..at] {
      (a, b) = (above.grave, below.grave)
      are_together = above.sequence is not none and above.sequence == below.sequence
      expect are_together
        == (linked[a][b] and stays[a] and stays[b] and not implied[a][a] and not implied[b][b])
      expect not (are_together and earlier[b][a])
    }
  }

  for Place { grave, sequence } in places {
    if sequence is not none { continue }
    others =
      List.filled_by(size, other => other).filter(other => other != grave and linked[grave][other])
    reason = plain_reason(found, grave, others, other => implied[other][other])
    expect report.contains("\n  G{grave}  {reason}\n")
  }
}

// Why a grave is unplaced. `others` are the graves that it's linked to.
fn plain_reason(found: Survey, grave: Int, others: [Int], is_on_circle: fn(Int) -> Bool) -> Text {
  if too_few(found, grave) is some(count) {
    finds = match count {
      0 => "no finds"
      1 => "only 1 find"
      else => "only {count} finds"
    }

    return "{finds}, under the minimum of {found.min_finds}"
  }

  if is_on_circle(grave) { return "its known relations contradict each other" }
  if others.is_empty() {
    return match found.graves.count(other => samples.share_style(found.graves[grave], other)) {
      0 => "no finds, and no known relation"
      1 => "shares no style, and has no known relation"
      else => "shares styles only with graves that are left out"
    }
  }

  if others.all(other => is_on_circle(other)) {
    "linked only to graves whose relations contradict each other"
  } else if others.all(other => too_few(found, other) is not none) {
    "linked only to graves that are left out"
  } else {
    "linked only to graves that are left out or whose relations contradict each other"
  }
}

test "the printed report keeps the rules" (sample: Sample, is_consistent: Bool) {
  expect_rules_kept(survey_of(sample, is_consistent))
}

// Small counts put many graves near a small minimum, and few relations leave some of them alone.
fn poor_sample(sample: Sample, relation_count: Size) -> Sample {
  Sample {
    finds: sample.finds.map(((grave, style, count)) => (grave, style, 1 + count % 3)),
    relations: sample.relations.first_items(relation_count),
  }
}

test "and so it does with graves left out" (sample: Sample, is_consistent: Bool, minimum: Few) {
  found = survey_of(poor_sample(sample, each(2, 5, 20)), is_consistent)
  expect_rules_kept(Survey { ..found, min_finds: 1 + minimum })
}

type Few = Int where 0 <= it <= 5

// Small counts and few relations make for many graves that nothing tells apart.
test "the printed report shows no order as firmer than it is" (
  sample: Sample,
  relation_count: Few,
  is_consistent: Bool,
  seed: Int,
) {
  finds =
    sample.finds.map(((grave, style, count)) => (grave, samples.StyleNumber(style % 4), count % 3))
  found = survey_of(
    Sample { finds, relations: sample.relations.first_items(relation_count) },
    is_consistent,
  )
  earlier = samples.known_order(found)
  is_free = List.filled_by(9, a => not earlier[a].has(true) and not earlier.any(row => row[a]))
  (graves, offshoot_of) = (set_apart(found), offshoot_numbers(found))
  alike = List.filled_by(9, a => List.filled_by(9, b => {
    offshoot_of[a] == offshoot_of[b] and samples.have_same_mix(graves, graves[a], graves[b])
  }))

  count = each(1, 100)
  for sequence in read_back(report_of(found, seed, count)).sequences {
    rows = sequence.rows
    for at, row in rows {
      // A range has no position that relations rule out. It has each free twin's, if the grave
      // could move there with no relation broken.
      expect row.first > rows.count(other => earlier[other.grave][row.grave])
      expect row.last <= rows.size - rows.count(other => earlier[row.grave][other.grave])
      for other_at, other in rows {
        passed = rows[min(at, other_at)..max(at, other_at) + 1].map(on_way => on_way.grave)
        is_clear =
          passed.all(grave => not earlier[grave][row.grave] and not earlier[row.grave][grave])
        can_move = alike[row.grave][other.grave] and is_free[other.grave] and is_clear
        if can_move or other_at == at { expect row.first <= other_at + 1 <= row.last }
      }

      below = rows.get(at + 1) else continue
      expect (row.next == "known") == earlier[row.grave][below.grave]
      if row.next == "known" { continue }
      if alike[row.grave][below.grave] { expect row.next == "open" }

      percent = row.next.trim_suffix("%").to_int() else 0
      if percent < 75 or count < 100 { expect sequence.doubts_gap(at) }
    }
  }
}

test "a heading says just what orders the graves below it" (
  sample: Sample,
  relation_count: Few,
  disputed: [samples.GraveNumber; 3],
) {
  finds = sample.finds.map(((grave, style, _)) => (grave, samples.StyleNumber(style % 4), u32(1)))
  relations =
    sample.relations.first_items(relation_count) + disputed[..].map(grave => (grave, grave))
  found = Sample { finds, relations }.survey()
  earlier = samples.known_order(found)
  graves = set_apart(found)
  linked = samples.closure(9, (a, b) => samples.share_style(graves[a], graves[b]))
  for Printed { heading, rows, .. } in read_back(report_of(found, count: 1)).sequences {
    pairs = rows.flat_map(a => rows.map(b => (a.grave, b.grave)))
    by_relations = pairs.any(((a, b)) => earlier[a][b])
    by_styles = pairs.any(((a, b)) => {
      linked[a][b]
        and linked[a].count(is_linked => is_linked) >= 3
        and not samples.have_same_mix(graves, graves[a], graves[b])
    })

    expect heading.starts_with("In no order") == not (by_relations or by_styles)
    if heading.contains("relations alone") {
      expect by_relations and not rows.any(row => row.next.ends_with("%"))
    } else if not heading.starts_with("In no order") {
      expect by_styles
    }
  }
}

// Two clusters, either of which may lead, with empty graves, graves of one mix and perhaps an
// offshoot. The relations pay no heed to styles, and some graves may be left out or on a circle.
fn tangled_survey(seed: Int) -> Survey {
  var rng = random.new(seed)
  (clear_count, others) = if rng.chance(0.3) {
    (12, "A: B: C:x=40,s6=1 D:x=40,y=40 E:y=40")
  } else {
    (rng.below(10), "A: B:")
  }

  var found = samples.periods(edit rng, 20, clear_count, others).survey
  size = found.graves.size
  for _ in 0..rng.between(1, 9) {
    (earlier, later) = (rng.below(size), rng.below(size))
    samples.relate(edit found, earlier, later)
  }

  for _ in 0..rng.below(3) {
    grave = rng.below(size)
    found.relations.push(Relation { earlier: grave, later: grave, line: found.relations.size + 2 })
  }

  if rng.chance(0.3) { found.min_finds = 50 }
  for number, edit grave in found.graves { grave.name = "G{number}" }
  found
}

test "a direction is doubted just if no relations order two mixes a quarter of its cluster apart" (
  seed: u32,
) {
  found = tangled_survey(seed)
  earlier = samples.known_order(found)
  graves = set_apart(found.without_left_out_finds())
  for Printed { heading, rows, doubts } in read_back(report_of(found, count: 4)).sequences {
    var is_doubted = heading.contains("%")
    if is_doubted {
      lead = style_orders(found, rows[0].grave)[0]
      own = rows.map(row => row.grave).filter(grave => lead.has(grave))
      for i, a in own {
        for j, b in own {
          is_far = F64(j - i) >= F64(own.size) / 4.0
          if is_far and earlier[a][b] and not samples.have_same_mix(graves, graves[a], graves[b]) {
            is_doubted = false
          }
        }
      }
    }

    // It comes after the lines on too few resamples and on the other way round.
    place = doubts.count(
      doubt => doubt.text.contains("under 100") or doubt.text.ends_with("the other way")
    )
    expected = Doubt { first: 1, last: rows.size, text: close_graves }
    expect doubts.find(expected) == if is_doubted { place } else { none }
  }
}

test "the last lines are just the relations that a cluster's styles have the other way round" (
  seed: u32,
) {
  found = tangled_survey(seed)
  graves = set_apart(found.without_left_out_finds())
  for Printed { rows, doubts, .. } in read_back(report_of(found, count: 1)).sequences {
    var expected = List<Doubt>()
    orders = style_orders(found, rows[0].grave)
    for i, a in rows.map(row => row.grave) {
      for j, b in rows.map(row => row.grave) {
        is_opposed = samples.says_earlier(found.relations, a, b)
          and not samples.have_same_mix(graves, graves[a], graves[b])
          and orders.any(order => order.filter(grave => grave == a or grave == b) == [b, a])
        if is_opposed {
          expected.push(Doubt {
            first: i + 1,
            last: j + 1,
            text: "{against_styles} G{b} before G{a}",
          })
        }
      }
    }

    expect doubts.last_items(expected.size) == expected
    expect doubts.count(doubt => doubt.text.contains(against_styles)) == expected.size
  }
}

// A grave could be anywhere between those that have to come before it and those that have to
// follow.
fn expect_full_ranges(found: Survey, seed: Int, count: Int) {
  (sound, offshoot_of) =
    (samples.uncontradicted(found), offshoot_numbers(found.without_left_out_finds()))
  for Printed { rows, .. } in read_back(report_of(found, seed, count)).sequences {
    styled = style_orders(found, rows[0].grave)
      .filter(order => offshoot_of[order[0]] == 0)
      .map(order => rows.map(row => row.grave).filter(grave => order.has(grave)))
    earlier = samples.closure(found.graves.size, (a, b) => {
      samples.says_earlier(sound, a, b)
        or styled.any(order => order.filter(grave => grave == a or grave == b) == [a, b])
    })

    for row in rows {
      if styled.any(order => order.has(row.grave)) { continue }
      expect row.first <= 1 + rows.count(other => earlier[other.grave][row.grave])
      expect row.last >= rows.size - rows.count(other => earlier[row.grave][other.grave])
    }
  }
}

test "a grave that styles don't place ranges as far as its relations allow" (seed: u32) {
  expect_full_ranges(tangled_survey(seed), seed, each(1, 40))
}

test "and so it does among few styles and many relations" (
  sample: Sample,
  minimum: Few,
  seed: Int,
) {
  found = survey_of(poor_sample(sample, each(3, 8)), each(false, true))
  expect_full_ranges(Survey { ..found, min_finds: minimum }, seed, 1)
}

// This goes by the true order, and not by the one that the program finds.
test "a clear order is never bent by relations without a word" (seed: u32, relation_count: Few) {
  var rng = random.new(seed), found = samples.clear_with(12, "", helping: 40)
  for _ in 0..=relation_count {
    (earlier, later) = (rng.below(12), rng.below(12))
    samples.relate(edit found, earlier, later)
  }

  Printed { rows, doubts, .. } = read_back(report_of(found, count: 1)).sequences[0]
  ages = rows.map(row => row.grave)
  is_bent = not ages.is_sorted() and not ages.reversed().is_sorted()
  expect doubts.any(doubt => doubt.text.contains(against_styles)) == is_bent
}

test "graves that only an offshoot's finds tell apart are in no order" {
  found = samples.sketch("A:aaaaa B:ab C:b D:b E:b", helping: 1)
  expect report_of(found).lines()[3].starts_with("In no order")
}

test "an offshoot gives the direction if no other styles have an order" {
  same = List.filled_by(12, number => "A{number}:a=500").join(" ")
  found = samples.clear_with(0, "{same} X:a=1,x=200 Y:x=200,y=200 Z:y=200", each("X<Z", "Z<X"))
  expect report_of(found).lines()[3].ends_with("favor this direction in 100% of resamples.")
}

// Any of the first three could come last.
test "a survey with no single trend is barely supported from end to end" {
  report = report_of(samples.sketch("A:a B:b C:c D:abc"), count: 500)
  expect report.contains("  1-4  resamples often find a different main trend\n")
}

// Once one branch's last two graves are set aside, the cluster is too small to lose another two.
test "so is what's left when one of several equal branches is set aside" {
  finds = "H:aaddgg A:aabb B:bc C:ccc D:ddee E:ef F:fff G:gghh I:hi J:iii"
  report = report_of(samples.sketch(finds, helping: 1), count: 300)
  expect report.contains("  another branch could as well have been set aside\n")
}

test "but not if all of them are" {
  found = samples.clear_with(12, "X:x=40,s6=1 Y:x=40 V:v=40,s6=1 W:v=40", helping: 40)
  expect not report_of(found).contains("another branch")
}

type Branches = Int where 3 <= it <= 5
type Steps = Int where 1 <= it <= 3
type Objects = Int where 1 <= it <= 200

// Equal branches lead away from G0, each with a grave for each pair of counts. Nothing can say
// which two are the ends. With `is_second`, relations put them after a longer chain, and turn them.
test "no branch is firmly ordered where any other could take its place" (
  branches: Branches,
  counts: [(Objects, Objects); 3],
  length: Steps,
  is_second: Bool,
) {
  var finds = "grave,style,count\n", relations = "earlier,later\n"
  for branch in 1..=branches {
    finds.add("G0,{branch}-0,{counts[0].1}\n")
    for step, (inner, outer) in counts[..length] {
      finds.add("G{branch}{step},{branch}-{step},{inner}\n")
      finds.add("G{branch}{step},{branch}-{step + 1},{outer}\n")
    }
  }

  if is_second {
    for grave in 100..120 { finds.add("G{grave},{grave},50\nG{grave},{grave + 1},50\n") }
    relations.add("G119,G0\nG0,G10\n")
  }

  var found = input.read_finds(finds)
  found.relations = input.read_relations(relations, found.graves)
  sequence = read_back(report_of(found, count: 300)).sequences[0]
  for at, row in sequence.rows[..sequence.rows.size - 1] {
    if row.grave >= 100 or row.next == "known" { continue }
    expect sequence.doubts_gap(at)
  }
}

test "the seed doesn't change the sequences" (sample: Sample, seed: Int) {
  found = sample.survey()
  expect read_back(report_of(found, seed)).places() == read_back(report_of(found)).places()
}

test "the order of the files' rows changes only the line numbers" (sample: Sample) {
  turned = Sample { finds: sample.finds.reversed(), relations: sample.relations.reversed() }
  expect report_of(turned.survey()).lines().filter(line => not line.starts_with("  line "))
    == report_of(sample.survey()).lines().filter(line => not line.starts_with("  line "))
}

// The plain version, which makes every cell of the chart and lays the whole table out at once.
fn plain_table(found: Survey, sequence: Sequence, styles: [Size]) -> Text {
  var counts: List<List<Int>> = [List.filled_by(styles.size, at => at + 1)]
  for entry in sequence.entries {
    finds = found.graves[entry.grave].finds
    counts.push(styles.map(style => finds.sum(find => if find.style == style {
      find.count
    } else {
      0
    })))
  }

  widths = List.filled_by(styles.size, at => counts.map(row => "{row[at]}".size).max() else 0)
  chart = counts.map(row => {
    List
      .filled_by(
        row.size,
        at => (if row[at] == 0 { "." } else { "{row[at]}" }).pad_start(widths[at]),
      )
      .join(" ")
  })

  var rows: List<List<Text>> = [["#", "grave", "range", "", "next", chart[0]]]
  for position, entry in sequence.entries {
    rows.push([
      "{position + 1}",
      found.graves[entry.grave].name,
      span(entry.first, entry.last),
      range_bar(entry, position, sequence.entries.size),
      sequence.gaps.get(position).map(gap => gap_text(gap)) else "",
      chart[position + 1],
    ])
  }

  unicode.format_table(rows, [:right, :left, :right, :left, :right])
}

fn expect_plain_tables(found: Survey) {
  for sequence in seriation.seriate(found, Resampling { count: 3, seed: 1 }).sequences {
    finds = Chart.of(found.graves, sequence.entries.map(entry => entry.grave))
    var table = List<u8>()
    write_table(found, sequence, [], finds, piece => table.extend(piece))
    expect table.utf8() == plain_table(found, sequence, finds.styles)
  }
}

test "any survey's tables are the plain version's" (sample: Sample, name: Text) {
  var found = sample.survey()
  found.graves[0].name.add(name)
  expect_plain_tables(found)
}

test "a table of several pieces is the plain version's" {
  expect_plain_tables(samples.regional(200, 150, 12, 9, 1))
}

test "a table with no chart is the plain version's" {
  expect_plain_tables(samples.sketch("A: B: C:", "A<B A<C"))
}

test "an offshoot is listed even if relations order all of it, or some of it is unplaced" {
  (relations, line) = each(
    ("G01<G12 G12<X X<Y", "  13-14  an offshoot"),
    ("X<X", "  1    an offshoot"),
    ("G01<G12 X<G02 G11<Y", "  1-13   an offshoot"),
  )

  found = samples.clear_with(12, "X:x=40,s6=1 Y:x=40,s7=1", relations, helping: 40)
  expect report_of(found, count: 100).contains("{line}, tied to the rest by only 2 finds\n")
}

test "a relation to an unplaced grave doesn't narrow an offshoot's range" {
  found = samples.clear_with(12, "X:x=40,s6=1 Y:x=40,s7=1", "G06<G06 G06<X G01<G12", helping: 40)
  expect report_of(found).contains("  X       1-13  ")
}

test "an offshoot is always listed, and only relations make its place look firm" (seed: u32) {
  var found = samples.with_odd_groups(seed)
  for number, edit grave in found.graves { grave.name = "G{number}" }
  earlier = samples.known_order(found)
  offshoot_of = offshoot_numbers(found)
  Printed { rows, doubts, .. } = read_back(report_of(found, count: 1)).sequences[0]

  var spans = List<(Int, Int)>()
  for number in 1..=(offshoot_of.max() else 0) {
    is_own = rows.map(row => offshoot_of[row.grave] == number)
    first = is_own.find(true) else continue
    spans.push((first + 1, (is_own.find_last_where(own => own) else first) + 1))
    for at, row in rows {
      if at > 0 and is_own[at - 1] != is_own[at] {
        is_known = earlier[rows[at - 1].grave][row.grave]
        expect rows[at - 1].next == if is_known { "known" } else { "open" }
      }

      if not is_own[at] { continue }

      // A range goes at least as far as the nearest grave that relations keep it from passing.
      above = rows.find_last_where(other => earlier[other.grave][row.grave]) else -1
      below = rows.find_where(other => earlier[row.grave][other.grave]) else rows.size
      expect rows.count(other => earlier[other.grave][row.grave]) < row.first <= above + 2
      expect below <= row.last <= rows.count(other => not earlier[row.grave][other.grave])
    }
  }

  listed = doubts.filter(doubt => not doubt.is_about_relations()).last_items(spans.size)
  expect listed.map(doubt => (doubt.first, doubt.last)) == spans.sorted()
}

// What phases add to a report: each grave's cell, and whole lines.
type PhaseParts { cells: List<Text> = [], lines: List<Text> = [] }

fn is_about_phases(line: Str) -> Bool {
  line.lower_ascii().contains("phase") or line.contains(" firm ")
}

// A phase's warning may be the only line under "Barely supported", so that heading is left out too.
fn other_lines(report: Report) -> List<Text> {
  report.lines.filter(line => not is_about_phases(line) and line != "Barely supported")
}

fn widens_phases(doubt: Doubt) -> Bool {
  ["under 100", "main trend", "another branch"].any(reason => doubt.text.contains(reason))
}

// Adds the cells and lines that a sequence should gain, going by how it's printed without phases.
fn add_plain_phases(
  found: Survey,
  number: Int,
  sequence: Printed,
  wanted: Int,
  edit parts: PhaseParts,
) {
  (rows, offshoot_of) = (sequence.rows, offshoot_numbers(found))
  counted = plain_phases.with_shared_styles(rows.map(row => {
    if offshoot_of[row.grave] > 0 { Grave { name: "" } } else { found.graves[row.grave] }
  }))

  starts = plain_phases.best_cuts(counted, rows.map(row => row.next == "open"), wanted)
  if starts.is_empty() {
    parts.lines.push("No phases: nothing divides this sequence.")
    return
  }

  edges = [Size(0)] + starts + [rows.size]
  letters = List.filled_by(rows.size, at => Char('a' + u8(starts.count(start => start <= at))))
  cells = List.filled_by(rows.size, at => {
    stretches =
      sequence.doubts.filter(doubt => widens_phases(doubt) and doubt.first <= at + 1 <= doubt.last)
    spans = stretches.map(doubt => (doubt.first, doubt.last)) + [(rows[at].first, rows[at].last)]
    reached = spans.flat_map(((first, last)) => copy letters[first - 1..last]).sorted()
    if reached.all(other => other == letters[at]) { return "{number}{letters[at]}" }
    "{number}{letters[at]} ({reached[0]}-{reached[reached.size - 1]})"
  })

  columns = Chart.of(found.graves, rows.map(row => Size(row.grave))).styles
  var warnings = List<Text>()
  parts.lines.push("Phases")
  for at in 0..=starts.size {
    (first, end) = (edges[at], edges[at + 1])
    (name, positions) = ("{number}{letters[first]}", "{first + 1}-{end}")
    firm = cells[first..end].count(cell => cell == name)
    marks = plain_phases.marks_text(counted[first..end], counted, columns, found.styles)
    parts.lines.push("{name} {positions} {firm} of {end - first} firm {marks}")
    if F64(firm) < F64(end - first) / 3.0 {
      warnings.push("{positions} phase {name} has few firm graves")
    }
  }

  parts.lines.append(warnings)
  parts.cells.append(cells)
}

// The model's cuts go by no range or percentage, so they're the same for any seed or count.
fn expect_plain_phases(take found: Survey, seed: Int, count: Int, wanted: PhaseCount) {
  for number, edit grave in found.graves { grave.name = "G{number}" }
  without = read_back(report_of(found, seed, count))
  var expected = PhaseParts {}
  for at, sequence in without.sequences {
    add_plain_phases(found, at + 1, sequence, wanted, edit expected)
  }

  if expected.cells.size > 0 {
    expected.lines.push("phase The grave's phase, and in brackets those that it could be in.")
  }

  divided = read_back(report_of(found, seed, count, wanted))
  expect divided.sequences.flat_map(sequence => sequence.rows.filter_map(row => row.phase))
    == expected.cells
  expect divided.lines.filter(line => is_about_phases(line)) == expected.lines
  expect other_lines(divided) == other_lines(without)
}

test "phases are the plain model's, and change nothing else in a report" (
  sample: Sample,
  relation_count: Few,
  seed: Int,
  wanted: PhaseCount,
) {
  found = Sample { ..sample, relations: sample.relations.first_items(relation_count) }.survey()
  expect_plain_phases(found, seed, each(1, 100), wanted)
}

test "and so they are among poor graves" (seed: u32, most_finds: Few) {
  expect_plain_phases(samples.regional(14, 9, 4, 2 + 3 * most_finds, seed), seed, 100, 4)
}

test "and with offshoots" (seed: u32) {
  expect_plain_phases(samples.with_odd_groups(seed), seed, 100, 3)
}

test "and where the main trend or a branch is in doubt" {
  (finds, helping) = each(
    ("A:a B:b C:c D:abc", 50),
    ("H:aaddgg A:aabb B:bc C:ccc D:ddee E:ef F:fff G:gghh I:hi J:iii", 1),
  )

  expect_plain_phases(samples.sketch(finds, helping: helping), 1, 300, 3)
}

// All that's printed of the sequences, with their phases and charts.
fn sequence_text(found: Survey, seed: Int) -> Text {
  sections = report_of(found, seed, 100, 3).cut_text("\nSequence 1").1 else return ""
  sections.cut_text("\nUnplaced").0.cut_text("\nrange  ").0
}

// The header, and the rows of the graves that stay.
fn staying_rows(found: Survey) -> Text {
  var rows = "grave,style,count\n"
  for number, grave in found.graves {
    if too_few(found, number) is not none { continue }
    for find in grave.finds {
      rows.add("{grave.name},{found.styles[find.style]},{find.count}\n")
    }
  }

  rows
}

test "with no relations, leaving graves out is like deleting their rows" (seed: u32, minimum: Few) {
  found = Survey { ..samples.regional(20, 12, 4, 9, seed), min_finds: 1 + minimum }
  expect sequence_text(found, seed) == sequence_text(input.read_finds(staying_rows(found)), seed)
}

// Reads the survey again with other styles in its left-out graves. Some are new, which changes the
// numbers of the rest.
fn expect_left_out_styles_ignored(found: Survey, seed: Int) {
  var rng = random.new(seed), rows = staying_rows(found)
  styles = found.styles + ["a new one", "s3 and a half"]
  for number, grave in found.graves {
    count = too_few(found, number) else continue
    rows.add("{grave.name},,\n")
    for _ in 0..count {
      rows.add("{grave.name},{styles[rng.below(styles.size)]},1\n")
    }
  }

  restyled = Survey {
    ..input.read_finds(rows),
    relations: found.relations,
    min_finds: found.min_finds,
  }

  expect sequence_text(restyled, seed) == sequence_text(found, seed)
}

test "a left-out grave's styles change no sequence" (sample: Sample, minimum: Few, seed: Int) {
  found = survey_of(poor_sample(sample, 5), each(false, true))
  expect_left_out_styles_ignored(Survey { ..found, min_finds: 1 + minimum }, seed)
}

// This leaves out the second cluster, and some of the odd groups' graves.
test "nor do they beside offshoots" (seed: u32) {
  expect_left_out_styles_ignored(Survey { ..samples.with_odd_groups(seed), min_finds: 700 }, seed)
}
